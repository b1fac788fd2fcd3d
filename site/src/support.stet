// How much has to grow lower in the web for a ton to be taken from higher up. Ecologists call the
// plants' part of this the primary production required.
import ./bay { Bay }
import ./diet { whole }
import ./figures { rounded }
import ./groups { Fleet, Kind, to_float }
import ./meals { Meals }

// The foods at which tracing stops. Each is the production of one kind of group, but for the food
// from outside. A group's own panel gives them all, and only some are given for catches.
pub table Source | title: Str     | words: Str       | kind: Kind?    | is_given_for_catches: Bool {
  plankton       | "Plankton"     | "plant plankton" | :phytoplankton | true
  seaweed        | "Seaweed"      | "seaweed"        | :seaweed       | false
  detritus       | "Detritus"     | "detritus"       | :detritus      | true
  outside        | "Outside food" | "outside food"   | none           | true
}

// The sources that are given for this bay's catches, and in its budgets. Plankton is given even
// where there's none.
pub fn sources_in(bay: Bay) -> List<Source> {
  Source.all.filter(source => {
    source.is_given_for_catches and (source == :plankton or source.is_in(bay))
  })
}

fn Source.is_in(self, bay: Bay) -> Bool {
  kind = @kind else return bay.has_outside_food()
  bay.groups.any(group => group.kind == kind)
}

// Adds up this source's part of `tons`, which has each group's and then any from outside.
fn Source.part_of(self, bay: Bay, tons: [F64]) -> F64 {
  kind = @kind else return tons[bay.groups.size..].sum()
  var total = 0.0
  for at, group in bay.groups {
    if group.kind == kind { total += tons[at] }
  }

  total
}

// What lies behind one ton. `tons` has each group's production, and `totals` has each source's. A
// figure that's too large for a float is infinite.
pub type Support { pub readonly tons: List<F64>, totals: List<F64> }

pub fn Support.tons_from(self, source: Source) -> F64 { @totals[Int(source)] }

// Writes one source's part, as in "3 t of seaweed".
pub fn Support.describe(self, source: Source) -> Text {
  "{rounded(@tons_from(source))} t of {source.words}"
}

// Writes the part of each of these sources that has one, apart from plankton.
pub fn Support.describe_others(self, sources: [Source]) -> List<Text> {
  sources
    .filter(source => source != :plankton and @tons_from(source) > 0.0)
    .map(source => @describe(source))
}

// What's written where there's no support.
pub const never_enough = "No amount is enough"

// Returns each group's support. That's none if a loop beneath the group eats at least as much as it
// grows, since then no amount of any food would be enough.
pub fn Support.of_each(bay: Bay) -> List<Support?> {
  // Food from outside is followed as one more plant, in a bay that has any.
  size = bay.groups.size
  foods = if bay.has_outside_food() { size + 1 } else { size }
  meals.follow(List.filled_by(foods, at => meals_of(bay, at, foods)))[..size].map(found => {
    tons = try found
    Support { tons: tons[..size], totals: Source.all.map(source => source.part_of(bay, tons)) }
  })
}

// Returns the tons from one source behind a fleet's whole catch, given each group's support.
pub fn behind_catch(fleet: Fleet, supports: [Support?], source: Source) -> F64? {
  var total = 0.0
  for group, support in supports {
    if fleet.tons(group) > 0 {
      total += to_float(fleet.tons(group)) * (try support).tons_from(source)
    }
  }

  total
}

// Returns none if the fleet lands nothing.
pub fn mean_level(fleet: Fleet, levels: [F64]) -> F64? {
  if fleet.total() == 0 { return none }
  List.filled_by(levels.size, group => to_float(fleet.tons(group)) * levels[group]).sum()
    / to_float(fleet.total())
}

fn meals_of(bay: Bay, eater: Size, foods: Size) -> Meals {
  if eater == bay.web.outside() { return Meals { grown: 1, eaten: List.filled(foods, 0) } }
  group = bay.groups[eater]
  Meals {
    grown: group.growth.units * whole,
    eaten: List.filled_by(foods, food => group.appetite.units * bay.web.share(eater, food)),
  }
}
