// What each group produces in a year, against what's eaten and fished from it. Detritus doesn't
// grow, so what the living groups supply to it stands as its production.
import ./bay { Bay }
import ./diet { whole }
import ./groups { Amount, Catch, Weight, least_amount, most_tons }

part proofs/budget

// Billionths of a ton a year. A weight, a rate and a share each count thousandths, so their product
// is a whole number of these, and nothing in a budget is ever rounded.
pub type Flow = i128

// No living group produces or eats more than this, which is the most tons at the highest rate.
const most_flow: Flow = 10_000_000_000_000_000_000_000
const flow_per_catch_unit = 1_000_000

pub data Budget { production: Flow, predation: Flow, caught: Flow }

pub fn tons(flow: Flow) -> F64 { F64(flow) / 1e9 }

pub fn eaten(bay: Bay, eater: Size, food: Size) -> Flow {
  require eater < bay.groups.size, food < bay.groups.size
  claim never panics
  claim result == meal(bay, eater, food) and 0 <= result <= most_flow

  group = bay.groups[eater]
  i128(group.weight.units) * group.appetite.units * bay.web.share(eater, food)
}

pub fn Budget.of(bay: Bay, group: Size) -> Budget {
  require group < bay.groups.size
  claim never panics
  claim result.production == production_of(bay, group)
  claim result.predation == predation_on(bay, group)
  claim result.caught == catch_of(bay, group)
  claim 0 <= result.production <= 80 * most_flow
    and 0 <= result.predation <= 40 * most_flow
    and 0 <= result.caught <= 40 * most_flow
  claim result.is_overdrawn()
    == (predation_on(bay, group) + catch_of(bay, group) > production_of(bay, group))

  Budget.against(
    if bay.groups[group].kind.is_detritus() { Supply.of(bay).total() } else { grown(bay, group) },
    bay,
    group,
  )
}

fn grown(bay: Bay, group: Size) -> Flow {
  require group < bay.groups.size
  claim never panics
  claim result == growth_of(bay, group) and 0 < result <= most_flow

  i128(bay.groups[group].weight.units) * bay.groups[group].growth.units * whole
}

// Sets what's taken from a group against this production.
fn Budget.against(production: Flow, bay: Bay, group: Size) -> Budget {
  require group < bay.groups.size
  claim never panics
  claim result.production == production
  claim result.predation == predation_on(bay, group) and 0 <= result.predation <= 40 * most_flow
  claim result.caught == catch_of(bay, group) and 0 <= result.caught <= 40 * most_flow

  var predation: Flow = 0, caught: Flow = 0
  for eater in 0..bay.groups.size {
    invariant 0 <= predation <= eater * most_flow

    predation += eaten(bay, eater, group)
  }

  for at, fleet in bay.fleets {
    invariant 0 <= caught <= at * most_flow

    caught += i128(fleet.tons(group).units) * flow_per_catch_unit
  }

  Budget { production, predation, caught }
}

// What one group, or the whole bay, gives to detritus in a year.
pub data Supply { left_overs: Flow, droppings: Flow }

pub fn Supply.total(self) -> Flow { @left_overs + @droppings }

pub fn Supply.of(bay: Bay) -> Supply {
  claim never panics
  claim result.left_overs + result.droppings == supply_of(bay)
  claim 0 <= result.left_overs <= 40 * most_flow and 0 <= result.droppings <= 40 * most_flow

  var left_overs: Flow = 0, droppings: Flow = 0
  for group in 0..bay.groups.size {
    invariant 0 <= left_overs <= group * most_flow and 0 <= droppings <= group * most_flow

    given = Supply.given_by(bay, group)
    left_overs += given.left_overs
    droppings += given.droppings
  }

  Supply { left_overs, droppings }
}

pub fn Supply.given_by(bay: Bay, group: Size) -> Supply {
  require group < bay.groups.size
  claim never panics
  claim result.left_overs == left_over_by(bay, group) and 0 <= result.left_overs <= most_flow
  claim result.droppings == dropped_by(bay, group) and 0 <= result.droppings <= most_flow

  giver = bay.groups[group]
  if giver.kind.is_detritus() { return Supply { left_overs: 0, droppings: 0 } }
  undigested = if giver.kind.is_animal() { giver.undigested.units } else { 0 }
  Supply {
    left_overs: max(Budget.against(grown(bay, group), bay, group).spare(), 0),
    droppings: i128(giver.weight.units) * giver.appetite.units * undigested,
  }
}

// What's left of the year's production. It's negative if the group is overdrawn.
pub fn Budget.spare(self) -> Flow { @production - @predation - @caught }

pub fn Budget.is_overdrawn(self) -> Bool { @spare() < 0 }

// The part of production that's taken, which ecologists call the ecotrophic efficiency. It's
// infinite for detritus that's eaten and has no supply.
pub fn Budget.used(self) -> F64 {
  taken = @predation + @caught
  if taken == 0 { 0.0 } else { F64(taken) / F64(@production) }
}

// It's rounded down, so that a catch of 100% is never more than is produced.
pub fn Budget.part_of_production(self, percent: Int) -> Catch {
  require @production >= 0, percent >= 0
  claim result.units * 1_000_000 * 100 <= @production * percent
  claim result == most_tons or (result.units + 1) * 1_000_000 * 100 > @production * percent

  min(Amount.units(Int(@production * percent / (100 * flow_per_catch_unit))), most_tons)
}

// Returns the least living weight at which the group isn't overdrawn, if there is one. More weight
// also means more cannibals, so only the growth that they leave counts.
pub fn weight_needed(bay: Bay, group: Size) -> Weight? {
  require group < bay.groups.size, not bay.groups[group].kind.is_detritus()
  claim never panics
  claim if result is some(weight) { spare_at_weight(bay, group, weight.units) >= 0 }
  claim every units in 1..(result?.units else most_tons.units + 1) {
    spare_at_weight(bay, group, units) < 0
  }

  budget = Budget.of(bay, group)
  own_kind = eaten(bay, group, group)
  left_by_each = (budget.production - own_kind) / bay.groups[group].weight.units
  wanted = budget.predation - own_kind + budget.caught
  prove left_by_each == left_by_each_unit(bay, group)
  proof own_meal_is_counted(bay, group)
  if left_by_each == 0 and wanted == 0 { return least_amount }
  if left_by_each <= 0 { return none }

  units = (wanted + left_by_each - 1) / left_by_each
  Weight.of(Amount.units(max(try Int.of(units), 1)))
}

// Returns the most that one fleet could catch without overdrawing the group. That's none if the
// group would be overdrawn even without this fleet.
pub fn catch_allowed(bay: Bay, fleet: Size, group: Size) -> Catch? {
  require fleet < bay.fleets.size, group < bay.groups.size, not bay.groups[group].kind.is_detritus()
  claim never panics
  claim (result is none) == (spare_at_catch(bay, fleet, group, 0) < 0)
  claim if result is some(allowed) {
    spare_at_catch(bay, fleet, group, allowed.units) >= 0
      and (allowed == most_tons or spare_at_catch(bay, fleet, group, allowed.units + 1) < 0)
  }

  room =
    Budget.of(bay, group).spare() + i128(bay.fleets[fleet].tons(group).units) * flow_per_catch_unit
  if room < 0 { return none }
  Amount.units(Int(min(room / flow_per_catch_unit, most_tons.units)))
}

spec fn production_of(bay: Bay, group: Size) -> Int {
  require group < bay.groups.size

  if bay.groups[group].kind == :detritus { supply_of(bay) } else { growth_of(bay, group) }
}

spec fn growth_of(bay: Bay, group: Size) -> Int {
  require group < bay.groups.size

  bay.groups[group].weight.units * bay.groups[group].growth.units * 1000
}

spec fn supply_of(bay: Bay) -> Int {
  range_list(0, bay.groups.size).sum(giver => given_by(bay, giver))
}

spec fn given_by(bay: Bay, giver: Int) -> Int {
  if giver < 0 or giver >= bay.groups.size { return 0 }
  left_over_by(bay, giver) + dropped_by(bay, giver)
}

// A living group's left-over production is nothing if it's overdrawn.
spec fn left_over_by(bay: Bay, group: Size) -> Int {
  require group < bay.groups.size

  taken = predation_on(bay, group) + catch_of(bay, group)
  if bay.groups[group].kind == :detritus or taken > growth_of(bay, group) { return 0 }
  growth_of(bay, group) - taken
}

// The undigested part of all that an animal eats, inside the bay or out.
spec fn dropped_by(bay: Bay, eater: Size) -> Int {
  require eater < bay.groups.size

  if bay.web.diets[eater] is none { return 0 }
  animal = bay.groups[eater]
  animal.weight.units * animal.appetite.units * animal.undigested.units
}

spec fn predation_on(bay: Bay, food: Size) -> Int {
  require food < bay.groups.size

  range_list(0, bay.groups.size).sum(eater => meal(bay, eater, food))
}

spec fn meal(bay: Bay, eater: Int, food: Size) -> Int {
  require food < bay.groups.size

  if eater < 0 or eater >= bay.groups.size { return 0 }
  diet = bay.web.diets[eater] else return 0
  bay.groups[eater].weight.units * bay.groups[eater].appetite.units * diet.shares[food]
}

spec fn catch_of(bay: Bay, group: Size) -> Int {
  require group < bay.groups.size

  bay.fleets.sum(fleet => (fleet.catches[group]?.units else 0) * 1_000_000)
}

// What would be left of the group's production if its living weight were this many kilograms.
spec fn spare_at_weight(bay: Bay, group: Size, units: Int) -> Int {
  require group < bay.groups.size

  units * left_by_each_unit(bay, group) - taken_by_others(bay, group)
}

spec fn left_by_each_unit(bay: Bay, group: Size) -> Int {
  require group < bay.groups.size

  own = bay.groups[group]
  own.growth.units * 1000 - own.appetite.units * (bay.web.diets[group]?.shares[group] else 0)
}

spec fn taken_by_others(bay: Bay, group: Size) -> Int {
  require group < bay.groups.size

  predation_on(bay, group) - meal(bay, group, group) + catch_of(bay, group)
}

// What would be left of the group's production if this fleet caught this many kilograms of it.
spec fn spare_at_catch(bay: Bay, fleet: Size, group: Size, units: Int) -> Int {
  require fleet < bay.fleets.size, group < bay.groups.size

  others = catch_of(bay, group) - (bay.fleets[fleet].catches[group]?.units else 0) * 1_000_000
  production_of(bay, group) - predation_on(bay, group) - others - units * 1_000_000
}

// Nobody is told that a group is overdrawn when nothing eats it or fishes it.
pub proof fn an_untouched_group_is_safe(bay: Bay, group: Size) {
  require group < bay.groups.size
  require every found in bay.web.diets {
    if found is some(diet) { diet.shares[group] == 0 }
  }

  require every fleet in bay.fleets { fleet.catches[group] is none }
  claim not Budget.of(bay, group).is_overdrawn()
}

// No group gives detritus more than it grows and eats, and an overdrawn one takes nothing from it.
// Detritus never supplies itself.
pub proof fn detritus_is_not_made_from_nothing(bay: Bay, group: Size) {
  require group < bay.groups.size

  spec giver = bay.groups[group]
  spec given = Supply.given_by(bay, group)
  claim 0 <= given.left_overs <= giver.weight.units * giver.growth.units * 1000
  claim 0 <= given.droppings <= giver.weight.units * giver.appetite.units * 1000
  claim if giver.kind == :detritus { given.total() == 0 }
}

// Whoever takes the weight that's suggested finds the budget balanced, and no less would do.
pub proof fn the_weight_needed_is_just_enough(bay: Bay, after: Bay, group: Size) {
  require group < bay.groups.size,
    not bay.groups[group].kind.is_detritus(),
    after.has_set_weight(bay, group)
  claim Budget.of(after, group).is_overdrawn()
    != (weight_needed(bay, group) is some(needed) and after.groups[group].weight >= needed)

  sum_differs_at(
    range_list(0, bay.groups.size),
    group,
    eater => meal(bay, eater, group),
    eater => meal(after, eater, group),
  )
  own_meal_is_counted(bay, group)
  prove Budget.of(after, group).spare()
    == spare_at_weight(bay, group, after.groups[group].weight.units)
}

// Likewise for the catch that's suggested, and no more would do.
pub proof fn the_catch_allowed_is_just_safe(bay: Bay, after: Bay, fleet: Size, group: Size) {
  require group < bay.groups.size, not bay.groups[group].kind.is_detritus()
  require after.has_set_catch(bay, fleet, group)
  claim Budget.of(after, group).is_overdrawn()
    != (catch_allowed(bay, fleet, group) is some(allowed)
      and after.fleets[fleet].tons(group) <= allowed)
}
