// What each group produces in a year, against what's eaten and fished from it.
import ./bay { Bay }
import ./diet { whole }
import ./groups { Amount, Catch, Weight, most_tons }

// Billionths of a ton a year. A weight, a rate and a share each count thousandths, so their product
// is a whole number of these, and nothing in a budget is ever rounded.
pub type Flow = i128

const flow_per_catch_unit = 1_000_000

pub data Budget { production: Flow, predation: Flow, caught: Flow }

pub fn tons(flow: Flow) -> F64 { F64(flow) / 1e9 }

pub fn eaten(bay: Bay, eater: Size, food: Size) -> Flow {
  group = bay.groups[eater]
  i128(group.weight.units) * group.appetite.units * bay.web.share(eater, food)
}

pub fn Budget.of(bay: Bay, group: Size) -> Budget {
  require group < bay.groups.size
  claim result.production == production_of(bay, group)
  claim result.predation == predation_on(bay, group)
  claim result.caught == catch_of(bay, group)
  claim result.is_overdrawn()
    == (predation_on(bay, group) + catch_of(bay, group) > production_of(bay, group))

  var predation: Flow = 0, caught: Flow = 0
  for eater in 0..bay.groups.size { predation += eaten(bay, eater, group) }
  for fleet in bay.fleets {
    caught += i128(fleet.tons(group).units) * flow_per_catch_unit
  }

  production = i128(bay.groups[group].weight.units) * bay.groups[group].growth.units * whole
  Budget { production, predation, caught }
}

// What's left of the year's production. It's negative if the group is overdrawn.
pub fn Budget.spare(self) -> Flow { @production - @predation - @caught }

pub fn Budget.is_overdrawn(self) -> Bool { @spare() < 0 }

// The part of production that's taken, which ecologists call the ecotrophic efficiency.
pub fn Budget.used(self) -> F64 { F64(@predation + @caught) / F64(@production) }

// It's rounded down, so that a catch of 100% is never more than is produced.
pub fn Budget.part_of_production(self, percent: Int) -> Catch {
  min(Amount.units(Int(@production * percent / (100 * flow_per_catch_unit))), most_tons)
}

// Returns the least living weight at which the group isn't overdrawn, if there is one. More weight
// also means more cannibals, so only the growth that they leave counts.
pub fn weight_needed(bay: Bay, group: Size) -> Weight? {
  budget = Budget.of(bay, group)
  own_kind = eaten(bay, group, group)
  left_by_each = (budget.production - own_kind) / bay.groups[group].weight.units
  if left_by_each <= 0 { return none }

  wanted = budget.predation - own_kind + budget.caught
  units = try Int.of((wanted + left_by_each - 1) / left_by_each)
  Weight.of(Amount.units(max(units, 1)))
}

// Returns the most that one fleet could catch without overdrawing the group. That's none if the
// group would be overdrawn even without this fleet.
pub fn catch_allowed(bay: Bay, fleet: Size, group: Size) -> Catch? {
  room =
    Budget.of(bay, group).spare() + i128(bay.fleets[fleet].tons(group).units) * flow_per_catch_unit
  if room < 0 { return none }
  Catch.of(Amount.units(try Int.of(room / flow_per_catch_unit)))
}

spec fn production_of(bay: Bay, group: Size) -> Int {
  require group < bay.groups.size

  bay.groups[group].weight.units * bay.groups[group].growth.units * 1000
}

spec fn predation_on(bay: Bay, food: Size) -> Int {
  require food < bay.groups.size

  range_list(0, bay.groups.size).sum(eater => meal(bay, eater, food))
}

spec fn meal(bay: Bay, eater: Int, food: Size) -> Int {
  require food < bay.groups.size

  if eater < 0 or eater >= bay.groups.size { return 0 }
  diet = bay.web.diets[eater] else return 0
  bay.groups[eater].weight.units * bay.groups[eater].appetite.units * diet.shares[food]
}

spec fn catch_of(bay: Bay, group: Size) -> Int {
  require group < bay.groups.size

  bay.fleets.sum(fleet => (fleet.catches[group]?.units else 0) * 1_000_000)
}

// Nobody is told that a group is overdrawn when nothing eats it or fishes it.
pub proof fn an_untouched_group_is_safe(bay: Bay, group: Size) {
  require group < bay.groups.size
  require every found in bay.web.diets {
    if found is some(diet) { diet.shares[group] == 0 }
  }

  require every fleet in bay.fleets { fleet.catches[group] is none }
  claim not Budget.of(bay, group).is_overdrawn()
}
