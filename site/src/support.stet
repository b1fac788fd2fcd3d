// How much has to grow lower in the web for a ton to be taken from higher up. Ecologists call the
// plants' part of this the primary production required.
import ./bay { Bay }
import ./diet { whole }
import ./groups { Fleet, Kind, to_float }
import ./meals { Meals }

// What lies behind one ton. `tons` has each group's production, and the others add up each kind of
// food at which tracing stops. A figure that's too large for a float is infinite.
pub data Support { tons: List<F64>, plankton: F64, seaweed: F64, detritus: F64, outside: F64 }

// The figures that are given for a catch.
pub table Source | title: Str {
  plankton       | "Plankton"
  detritus       | "Detritus"
  outside        | "Outside food"
}

// Plankton is given even where there's none.
pub fn sources_in(bay: Bay) -> List<Source> {
  Source.all.filter(source => match source {
    :plankton => true
    :detritus => bay.has_detritus()
    :outside => bay.has_outside_food()
  })
}

pub fn Support.tons_from(self, source: Source) -> F64 {
  match source {
    :plankton => @plankton
    :detritus => @detritus
    :outside => @outside
  }
}

// The detritus and the outside food, each with what it's called.
pub fn Support.other_foods(self) -> List<(F64, Text)> {
  [(@detritus, "detritus"), (@outside, "outside food")]
}

// Returns each group's support. That's none if a loop beneath the group eats at least as much as it
// grows, since then no amount of any food would be enough.
pub fn Support.of_each(bay: Bay) -> List<Support?> {
  // Food from outside is followed as one more plant, in a bay that has any.
  size = bay.groups.size
  foods = if bay.has_outside_food() { size + 1 } else { size }
  meals.follow(List.filled_by(foods, at => meals_of(bay, at, foods)))[..size].map(found => {
    tons = try found
    Support {
      tons: tons[..size],
      plankton: tons_of(bay, tons, :phytoplankton),
      seaweed: tons_of(bay, tons, :seaweed),
      detritus: tons_of(bay, tons, :detritus),
      outside: tons[size..].sum(),
    }
  })
}

// Returns the tons from one source behind a fleet's whole catch, given each group's support.
pub fn behind_catch(fleet: Fleet, supports: [Support?], source: Source) -> F64? {
  var total = 0.0
  for group, support in supports {
    if fleet.tons(group) > 0 {
      total += to_float(fleet.tons(group)) * (try support).tons_from(source)
    }
  }

  total
}

// Returns none if the fleet lands nothing.
pub fn mean_level(fleet: Fleet, levels: [F64]) -> F64? {
  if fleet.total() == 0 { return none }
  List.filled_by(levels.size, group => to_float(fleet.tons(group)) * levels[group]).sum()
    / to_float(fleet.total())
}

// Adds up the tons that belong to one kind of group.
fn tons_of(bay: Bay, tons: [F64], kind: Kind) -> F64 {
  var total = 0.0
  for at, group in bay.groups {
    if group.kind == kind { total += tons[at] }
  }

  total
}

fn meals_of(bay: Bay, eater: Size, foods: Size) -> Meals {
  if eater == bay.web.outside() { return Meals { grown: 1, eaten: List.filled(foods, 0) } }
  group = bay.groups[eater]
  Meals {
    grown: group.growth.units * whole,
    eaten: List.filled_by(foods, food => group.appetite.units * bay.web.share(eater, food)),
  }
}
