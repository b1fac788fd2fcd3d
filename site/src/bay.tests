// Phytoplankton feed zooplankton, which feed small fish, which a fleet catches.
fn chain() -> Bay {
  var bay = Bay("Chain")
  bay.add_group(:phytoplankton, none, 0)
  bay.add_fleet(0)
  bay.add_group(:zooplankton, 0, 0)
  bay.add_group(:small_fish, 1, 0)
  bay.join(2, :fleet(0))
  bay
}

test "a new arrow takes a tenth of the diet, and drawing it again changes nothing" {
  var bay = chain()
  bay.join(0, :group(2))
  expect bay.web.levels() == [1.0, 2.0, 2.9]
  bay.set_share(2, 0, 400)
  bay.join(0, :group(2))
  expect bay.web.share(2, 0) == 400
}

test "changes that would break a rule are refused" {
  var bay = chain()
  expect bay.join(1, :group(0)) fails Refusal.plant_eats("Phytoplankton")
  expect bay.set_share(2, 1, 0) fails Refusal.needs_food("Small fish")
  expect bay.add_group(:seals, none, 0) fails Refusal.needs_food("Seals")
  expect bay.rename(:fleet(0), "Small fish") fails Refusal.name_taken("Small fish")
  expect bay == chain()

  bay.join(2, :group(2))
  expect bay.set_share(2, 1, 0) fails Refusal.no_plant("Small fish")
  expect bay.set_share(2, 2, 1000) fails Refusal.no_room
}

test "the first pin gives way when it has to" {
  var bay = chain()
  bay.join(0, :group(2))
  bay.join(2, :group(2))
  bay.set_share(2, 0, 500, pins: [Pin { food: 1, figure: 810 }, Pin { food: 2, figure: 100 }])
  expect bay.web.diets[2]?.shares == [500, 400, 100, 0]
}

test "a second group of a kind gets a name of its own" {
  var bay = chain()
  bay.add_group(:small_fish, 1, 0)
  expect bay.groups[3].name == "Small fish 2"
}

test "diets and catches stay with their groups when another is removed" {
  var bay = chain()
  bay.join(0, :group(2))
  bay.remove(:group(1))
  expect bay.names() == ["Phytoplankton", "Small fish", "Fishing fleet"]
  expect bay.web.diets[1]?.shares == [1000, 0, 0]
  expect bay.fleets[0].catches[0] is none and bay.fleets[0].tons(1) == 20
}

test "a group that would starve goes with its food" {
  var bay = chain()
  bay.remove(:group(1))
  expect bay.names() == ["Phytoplankton", "Fishing fleet"]
}

test "a box may keep its name, but can't take another's" {
  var bay = chain()
  bay.rename(:fleet(0), "Small fish 2")
  bay.rename(:fleet(0), "Small fish 2")
  expect bay.rename(:group(0), "Small fish 2") fails Refusal.name_taken("Small fish 2")
  bay.add_group(:small_fish, 1, 0)
  expect bay.names()[2..] == ["Small fish", "Small fish 3", "Small fish 2"]
}

test "a bay can't be put together from more than 40 boxes" {
  fleets = List.filled_by(41, at => Fleet { name: "Boat {at}", catches: [], across: 0 })
  expect Bay.of("Harbor", [], Web.empty(), fleets[..40]) is not none
  expect Bay.of("Harbor", [], Web.empty(), fleets) is none
}

test "food from outside the bay starts at a tenth, and stays outside as the bay grows" {
  var bay = chain()
  expect not bay.has_outside_food()
  bay.join(bay.web.outside(), :group(2))
  bay.add_group(:seals, 2, 0)
  expect bay.web.diets[2]?.shares == [0, 900, 0, 0, 100] and bay.has_outside_food()
  expect bay.web.levels() == [1.0, 2.0, 3.0, 4.0]
}

test "no animal can live on food from outside alone, or with its own kind" {
  var bay = chain()
  bay.join(bay.web.outside(), :group(2))
  expect bay.set_share(2, bay.web.outside(), 1000) fails Refusal.no_room
  if each(false, true) { bay.join(2, :group(2)) }
  expect bay.set_share(2, 1, 0) fails Refusal.no_plant("Small fish")
  bay.remove(:group(1))
  expect bay.names() == ["Phytoplankton", "Fishing fleet"]
}

test "the share from outside grows when a food is removed" {
  var bay = chain()
  bay.set_share(2, 0, 500)
  bay.set_share(2, bay.web.outside(), 200)
  bay.remove(:group(1))
  expect bay.web.diets[1]?.shares == [667, 0, 333]
}

test "a bay has one box of detritus, which doesn't eat and isn't caught" {
  var bay = chain()
  bay.add_group(:detritus, none, 0)
  before = copy bay
  expect bay.add_group(:detritus, none, 0) fails Refusal.second_detritus
  expect bay.join(1, :group(3)) fails Refusal.detritus_eats("Detritus")
  expect bay.join(3, :fleet(0)) fails Refusal.detritus_caught("Detritus")
  expect bay.set_catch(0, 3, 0) fails Refusal.detritus_caught("Detritus")
  expect bay == before and bay.foods_for(:fleet(0)) == [0, 1, 2]
}

test "animals can live on detritus alone, and starve without it" {
  var bay = chain()
  bay.add_group(:detritus, none, 0)
  bay.join(3, :group(1))
  bay.remove(:group(0))
  expect bay.web.levels() == [2.0, 3.0, 1.0]
  bay.remove(:group(2))
  expect bay.names() == ["Fishing fleet"]
}
