// A bay as it's kept in the browser or in a file. Foods go by name, so that a person can read it.
import json { Json }
import ./bay { Bay, max_boxes }
import ./diet { Diet, Percent }
import ./groups { Across, Catch, Fleet, Group, Kind, Name, Rate, Weight }
import ./web { Web }

pub data SavedBay { name: Name, groups: List<SavedGroup>, fleets: List<SavedFleet> }
pub SavedBay is Json

pub data SavedGroup {
  name: Name,
  kind: Kind,
  weight: Weight,
  growth: Rate,
  appetite: Rate? = none,
  diet: Map<Text, Percent>? = none,
  across: Across,
}

pub data SavedFleet { name: Name, catches: Map<Text, Catch>, across: Across }

pub data BadFile { reason: Text }

pub fn SavedBay.of(bay: Bay) -> SavedBay {
  SavedBay {
    name: bay.name,
    groups: List.filled_by(bay.groups.size, at => save_group(bay, at)),
    fleets: bay.fleets.map(fleet => save_fleet(bay, fleet)),
  }
}

pub fn SavedBay.load(self) -> Bay {
  if @groups.size + @fleets.size > max_boxes {
    fail BadFile { reason: "It has more than {max_boxes} boxes." }
  }

  members = @groups.map(load_group)
  web = Web.of(@groups.map(group => @load_diet(group)))
    else fail BadFile { reason: "Some animal's food never leads back to plant life." }
  Bay.of(@name, members, web, @fleets.map(fleet => @load_fleet(fleet)))
    else fail BadFile { reason: "Two of its boxes have the same name." }
}

pub fn to_text(bay: Bay) -> Text { json.pretty(json.encode(SavedBay.of(bay))) }

pub fn from_text(text: Str) -> Bay {
  found = json.decode<SavedBay>(text) catch error {
    fail BadFile { reason: "It isn't a saved bay ({error})." }
  }

  found.load()
}

fn save_group(bay: Bay, at: Size) -> SavedGroup {
  Group { name, kind, weight, growth, appetite, across } = bay.groups[at]
  eats = bay.web.diets[at] else return SavedGroup { name, kind, weight, growth, across }

  var diet = Map<Text, Percent>()
  for food in eats.foods() {
    diet[bay.groups[food].name] = Percent.units(eats.shares[food])
  }

  SavedGroup { name, kind, weight, growth, appetite, diet, across }
}

fn save_fleet(bay: Bay, fleet: Fleet) -> SavedFleet {
  var catches = Map<Text, Catch>()
  for at, found in fleet.catches {
    if found is some(tons) { catches[bay.groups[at].name] = tons }
  }

  SavedFleet { name: fleet.name, catches, across: fleet.across }
}

fn load_group(group: SavedGroup) -> Group {
  SavedGroup { name, kind, weight, growth, appetite, diet, across } = group
  if kind.is_plant() and diet is not none {
    fail BadFile { reason: "{name} is plant life, but has a diet." }
  }

  if not kind.is_plant() and (diet is none or appetite is none) {
    fail BadFile { reason: "{name} needs an appetite and a diet." }
  }

  Group { name, kind, weight, growth, appetite: appetite else kind.appetite, across }
}

fn SavedBay.load_diet(self, group: SavedGroup) -> Diet? {
  var shares = List.filled(@groups.size, 0)
  for food, percent in try group.diet { shares[@position_of(food)] = percent.units }

  some(Diet.of(shares) else fail BadFile { reason: "The diet of {group.name} doesn't total 100%." })
}

fn SavedBay.load_fleet(self, fleet: SavedFleet) -> Fleet {
  var catches = List<Catch?>.filled(@groups.size, none)
  for name, tons in fleet.catches { catches[@position_of(name)] = tons }

  Fleet { name: fleet.name, catches, across: fleet.across }
}

fn SavedBay.position_of(self, name: Str) -> Size {
  @groups.find_where(group => group.name == name)
    else fail BadFile { reason: "It has no group called {name}." }
}
