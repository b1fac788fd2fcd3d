// A bay as it's kept in the browser or in a file. Foods go by name, so that a person can read it.
import json { Json }
import ./bay { Bay, catches_detritus, has_second_detritus, max_boxes }
import ./diet { Diet, Percent }
import ./groups { Across, Catch, Fleet, Group, Kind, Name, Rate, Weight, usual_undigested }
import ./web { Web, lead_to_plants, levels_are_ranks }

pub data SavedBay { name: Name, groups: List<SavedGroup>, fleets: List<SavedFleet> }
pub SavedBay is Json

// A figure is left out if the group has none, or if it's the usual one for `undigested` or 0 for
// `outside`.
pub data SavedGroup {
  name: Name,
  kind: Kind,
  weight: Weight? = none,
  growth: Rate? = none,
  appetite: Rate? = none,
  undigested: Percent? = none,
  diet: Map<Text, Percent>? = none,
  outside: Percent? = none,
  across: Across,
}

pub data SavedFleet { name: Name, catches: Map<Text, Catch>, across: Across }

pub data BadFile { reason: Text }

pub fn SavedBay.of(bay: Bay) -> SavedBay {
  claim result.describes(bay)

  SavedBay {
    name: bay.name,
    groups: List.filled_by(bay.groups.size, at => save_group(bay, at)),
    fleets: bay.fleets.map(fleet => save_fleet(bay, fleet)),
  }
}

pub fn SavedBay.load(self) -> Bay {
  claim every bay: Bay {
    if @describes(bay) { succeeds and is_same_bay(result, bay) }
  }

  if @groups.size + @fleets.size > max_boxes {
    fail BadFile { reason: "It has more than {max_boxes} boxes." }
  }

  members = @groups.map(load_group)
  if has_second_detritus(members) {
    fail BadFile { reason: "It has more than one detritus box." }
  }

  diets = @groups.map(group => @load_diet(group))
  prove every bay: Bay {
    if @describes(bay) { diets == bay.web.diets and lead_to_plants(diets) }
  } by {
    levels_are_ranks(bay.web)
  }

  web = Web.of(diets)
    else fail BadFile { reason: "Some animal's food never leads back to plant life." }
  fleets = @fleets.map(fleet => @load_fleet(fleet))
  if fleets.any(fleet => catches_detritus(fleet, members)) {
    fail BadFile { reason: "It has a catch of detritus, which fleets can't catch." }
  }

  Bay.of(@name, members, web, fleets)
    else fail BadFile { reason: "Two of its boxes have the same name." }
}

// Whatever bay is saved can be loaded, and comes back the same.
pub proof fn a_saved_bay_comes_back(bay: Bay) { claim is_same_bay(SavedBay.of(bay).load(), bay) }

// Levels follow from the diets, so they aren't compared.
pub spec fn is_same_bay(loaded: Bay, bay: Bay) -> Bool {
  loaded.name == bay.name
    and loaded.web.diets == bay.web.diets
    and loaded.fleets == bay.fleets
    and loaded.groups.size == bay.groups.size
    and every at, group in bay.groups { is_same_group(loaded.groups[at], group) }
}

// The figures that count for nothing, such as a plant's appetite, aren't saved.
pub spec fn is_same_group(loaded: Group, group: Group) -> Bool {
  match group.kind.nature {
    :detritus => (loaded.name, loaded.kind, loaded.across) == (group.name, group.kind, group.across)
    :plant => loaded == Group { ..group, appetite: loaded.appetite, undigested: loaded.undigested }
    :animal => loaded == group
  }
}

pub spec fn SavedBay.describes(self, bay: Bay) -> Bool {
  opaque

  @name == bay.name
    and @groups.size == bay.groups.size
    and @fleets.size == bay.fleets.size
    and (every at, group in @groups { group.describes(bay, at) })
    and every at, fleet in @fleets { fleet.describes(bay, bay.fleets[at]) }
}

pub spec fn SavedGroup.describes(self, bay: Bay, at: Int) -> Bool {
  require 0 <= at < bay.groups.size

  group = bay.groups[at]
  (@name, @kind, @across) == (group.name, group.kind, group.across)
    and (group.kind.is_detritus() or (@weight == group.weight and @growth == group.growth))
    and match (@diet, bay.web.diets[at]) {
      (none, none) => @appetite is none and @outside is none
      (some(named), some(diet)) => @appetite == group.appetite
        and (@undigested else usual_undigested) == group.undigested
        and names_shares(named, bay, diet)
        and (@outside?.units else 0) == diet.shares[diet.outside()]
      else => false
    }
}

pub spec fn names_shares(named: Map<Text, Percent>, bay: Bay, diet: Diet) -> Bool {
  opaque

  diet.shares.size == bay.groups.size + 1
    and (every name, _ in named { bay.groups.any(group => group.name == name) })
    and every food, group in bay.groups {
      (named.get(group.name)?.units else 0) == diet.shares[food]
    }
}

pub spec fn SavedFleet.describes(self, bay: Bay, fleet: Fleet) -> Bool {
  opaque

  @name == fleet.name
    and @across == fleet.across
    and fleet.catches.size == bay.groups.size
    and (every name, _ in @catches { bay.groups.any(group => group.name == name) })
    and every at, group in bay.groups { @catches.get(group.name) == fleet.catches[at] }
}

pub fn to_text(bay: Bay) -> Text { json.pretty(json.encode(SavedBay.of(bay))) }

pub fn from_text(text: Str) -> Bay {
  found = json.decode<SavedBay>(text) catch error {
    fail BadFile { reason: "It isn't a saved bay ({error})." }
  }

  found.load()
}

fn save_group(bay: Bay, at: Size) -> SavedGroup {
  require at < bay.groups.size
  claim result.describes(bay, at)

  Group { name, kind, weight, growth, appetite, undigested, across } = bay.groups[at]
  if kind.is_detritus() { return SavedGroup { name, kind, across } }
  eats = bay.web.diets[at] else return SavedGroup { name, kind, weight, growth, across }

  var diet = Map<Text, Percent>(), outside: Percent? = none
  foods = eats.foods()
  for done, food in foods {
    invariant (outside?.units else 0)
      == if foods[..done].has(eats.outside()) { eats.shares[eats.outside()] } else { 0 }
    invariant every key, _ in diet { bay.groups.any(group => group.name == key) }
    invariant every other, group in bay.groups {
      (diet.get(group.name)?.units else 0)
        == if foods[..done].has(other) { eats.shares[other] } else { 0 }
    }

    percent = Percent.units(eats.shares[food])
    if food == eats.outside() { outside = percent } else { diet[bay.groups[food].name] = percent }
  }

  unusual: Percent? = if undigested == usual_undigested { none } else { undigested }
  SavedGroup { name, kind, weight, growth, appetite, undigested: unusual, diet, outside, across }
}

fn save_fleet(bay: Bay, fleet: Fleet) -> SavedFleet {
  require fleet.catches.size == bay.groups.size
  claim result.describes(bay, fleet)

  var catches = Map<Text, Catch>()
  for at, found in fleet.catches {
    invariant every other, group in bay.groups {
      catches.get(group.name) == if other < at { fleet.catches[other] } else { none }
    }

    if found is some(tons) { catches[bay.groups[at].name] = tons }
  }

  SavedFleet { name: fleet.name, catches, across: fleet.across }
}

fn load_group(group: SavedGroup) -> Group {
  SavedGroup { name, kind, weight, growth, appetite, undigested, diet, outside, across } = group
  if not kind.is_animal() and (diet is not none or (outside else 0) > 0) {
    matter = if kind.is_detritus() { "dead matter" } else { "plant life" }
    fail BadFile { reason: "{name} is {matter}, but has a diet." }
  }

  if not kind.is_detritus() and (weight is none or growth is none) {
    fail BadFile { reason: "{name} needs a weight and a growth rate." }
  }

  if kind.is_animal() and (diet is none or appetite is none) {
    fail BadFile { reason: "{name} needs an appetite and a diet." }
  }

  Group {
    name,
    kind,
    weight: weight else kind.weight,
    growth: growth else kind.growth,
    appetite: appetite else kind.appetite,
    undigested: undigested else usual_undigested,
    across,
  }
}

fn SavedBay.load_diet(self, group: SavedGroup) -> Diet? {
  claim every bay: Bay {
    every at in 0..bay.groups.size {
      if @has_names_of(bay) and group.describes(bay, at) {
        succeeds and result == bay.web.diets[at]
      }
    }
  }

  claim if succeeds and result is some(diet) { diet.shares.size == @groups.size + 1 }

  named = try group.diet
  var shares = List.filled(@groups.size, 0)
  for food, percent in named {
    invariant shares.size == @groups.size
    invariant if @groups.all_distinct(it => it.name) {
      every at, it in @groups {
        shares[at] == if _rest.has(it.name) { 0 } else { named.get(it.name)?.units else 0 }
      }
    }

    shares[@position_of(food)] = percent.units
  }

  shares.push(group.outside?.units else 0)
  prove every bay: Bay {
    every at in 0..bay.groups.size {
      if @has_names_of(bay) and group.describes(bay, at) and bay.web.diets[at] is some(diet) {
        shares == diet.shares
      }
    }
  }

  some(Diet.of(shares) else fail BadFile { reason: "The diet of {group.name} doesn't total 100%." })
}

fn SavedBay.load_fleet(self, fleet: SavedFleet) -> Fleet {
  claim every bay: Bay {
    every original in bay.fleets {
      if @has_names_of(bay) and fleet.describes(bay, original) { succeeds and result == original }
    }
  }

  claim if succeeds { result.catches.size == @groups.size }

  var catches = List<Catch?>.filled(@groups.size, none)
  for name, tons in fleet.catches {
    invariant if @groups.all_distinct(it => it.name) {
      every at, it in @groups {
        catches[at] == if _rest.has(it.name) { none } else { fleet.catches.get(it.name) }
      }
    }

    catches[@position_of(name)] = tons
  }

  Fleet { name: fleet.name, catches, across: fleet.across }
}

spec fn SavedBay.has_names_of(self, bay: Bay) -> Bool {
  @groups.size == bay.groups.size
    and every at, group in @groups { group.name == bay.groups[at].name }
}

fn SavedBay.position_of(self, name: Str) -> Size {
  @groups.find_where(group => group.name == name)
    else fail BadFile { reason: "It has no group called {name}." }
}
