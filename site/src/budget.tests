// 10 t of fish produce 20 t a year. They eat 50 t, of which 10 t is their own kind. Two fleets
// catch 3 t and `second_catch`.
fn fishery(second_catch: Catch) -> Bay {
  var bay = Bay("Fishery")
  bay.add_group(:phytoplankton, none, 0)
  bay.add_group(:small_fish, 0, 0)
  bay.set_weight(1, 10)
  bay.set_growth(1, 2)
  bay.set_appetite(1, 5)
  bay.set_share(1, 1, 200)
  bay.add_fleet(0)
  bay.add_fleet(0)
  bay.set_catch(0, 1, 3)
  bay.set_catch(1, 1, second_catch)
  bay
}

test "a budget counts cannibals and every fleet" {
  fish = Budget.of(fishery(2), 1)
  expect (tons(fish.production), tons(fish.predation), tons(fish.caught)) == (20.0, 10.0, 5.0)
  expect fish.used() == 0.75
  expect tons(Budget.of(fishery(2), 0).predation) == 40.0
}

test "taking exactly what's produced isn't overdrawing, but a kilogram more is" {
  expect not Budget.of(fishery(7), 1).is_overdrawn()
  expect Budget.of(fishery(7.001), 1).is_overdrawn()
}

test "the weight that's needed just balances the budget" (second_catch: Catch) {
  var bay = fishery(second_catch)
  bay.set_growth(1, 4)
  needed = weight_needed(bay, 1) else panic("a third of the catch is within the limit")
  bay.set_weight(1, needed)
  expect not Budget.of(bay, 1).is_overdrawn()
  bay.set_weight(1, needed - 0.001)
  expect Budget.of(bay, 1).is_overdrawn()
}

test "no weight is enough if cannibals eat all the growth" {
  var bay = fishery(1)
  bay.set_growth(1, 1)
  expect weight_needed(bay, 1) is none
}

test "any weight is enough if cannibals eat just the growth, and nothing else takes any" {
  var bay = fishery(0)
  bay.set_catch(0, 1, none)
  bay.set_growth(1, 1)
  expect weight_needed(bay, 1) == 0.001
}

test "a fleet is allowed the largest catch that can be entered, if even more is spare" {
  var bay = fishery(0)
  bay.set_weight(0, 1_000_000_000)
  expect catch_allowed(bay, 0, 0) == 1_000_000_000
}

test "a fleet is allowed what the eaters and the other fleets leave" {
  expect catch_allowed(fishery(50), 1, 1) == 7
  expect catch_allowed(fishery(10), 0, 1) == 0
  expect catch_allowed(fishery(10.001), 0, 1) is none
}

test "the largest figures fit" {
  var bay = fishery(1_000_000_000)
  bay.set_weight(1, 1_000_000_000)
  bay.set_appetite(1, 10_000)
  expect tons(Budget.of(bay, 0).predation) == 8e12
}

test "a catch of all the production doesn't exceed it" {
  expect Budget { production: 1_900_000, predation: 0, caught: 0 }.part_of_production(100) == 0.001
}

test "detritus is supplied with left-overs, and with droppings from food inside the bay or out" {
  var bay = fishery(2)
  bay.add_group(:detritus, none, 0)
  bay.set_share(1, bay.web.outside(), 500)

  // The fish now eat 20 t of plankton and 5 t of their own kind, and a fifth of 50 t is undigested.
  given = bay.positions().map(group => Supply.given_by(bay, group))
  expect given.map(it => (tons(it.left_overs), tons(it.droppings)))
    == [(119_980.0, 0.0), (10.0, 10.0), (0.0, 0.0)]
  expect tons(Budget.of(bay, 2).production) == 120_000.0

  bay.set_catch(1, 1, 1000)
  expect tons(Budget.of(bay, 2).production) == 119_990.0
}

test "a billionth of a ton overdraws detritus" {
  var bay = Bay("Speck")
  bay.add_group(:detritus, none, 0)
  bay.add_group(:shellfish, 0, 0)
  bay.set_weight(1, 0.001)
  bay.set_appetite(1, 0.001)
  bay.set_growth(1, 0.001)
  bay.add_fleet(0)
  bay.set_catch(0, 1, 1)  // Nothing is left over, so the droppings are the whole supply.
  bay.set_undigested(1, 100)
  expect not Budget.of(bay, 0).is_overdrawn()
  bay.set_undigested(1, 99.9)
  expect Budget.of(bay, 0).is_overdrawn() and Budget.of(bay, 0).spare() == -1
}

test "the largest supply fits" {
  var bay = Bay("Glut")
  bay.add_group(:detritus, none, 0)
  for eater in 1..40 {
    bay.add_group(:krill, 0, 0)
    bay.set_weight(eater, 1_000_000_000)
    bay.set_growth(eater, 10_000)
    bay.set_appetite(eater, 10_000)
    bay.set_undigested(eater, 100)
  }

  expect Budget.of(bay, 0).production == 78 * most_flow and Budget.of(bay, 0).used() == 0.5
}
