// How much has to grow lower in the web for a ton to be taken from higher up. Ecologists call the
// plants' part of this the primary production required.
import ./bay { Bay }
import ./diet { whole }
import ./groups { Fleet, Kind, to_float }
import ./meals { Meals }

// What lies behind one ton. `tons` has each group's production, and the others add up the plants'.
// A figure that's too large for a float is infinite.
pub data Support { tons: List<F64>, plankton: F64, seaweed: F64 }

// Returns each group's support. That's none if a loop beneath the group eats at least as much as it
// grows, since then no amount of plankton would be enough.
pub fn Support.of_each(bay: Bay) -> List<Support?> {
  meals.follow(bay.positions().map(group => meals_of(bay, group))).map(found => {
    tons = try found
    Support {
      tons,
      plankton: tons_of(bay, tons, :phytoplankton),
      seaweed: tons_of(bay, tons, :seaweed),
    }
  })
}

// Returns the plankton behind a fleet's whole catch, given each group's support.
pub fn plankton_for(fleet: Fleet, supports: [Support?]) -> F64? {
  var total = 0.0
  for group, support in supports {
    if fleet.tons(group) > 0 {
      total += to_float(fleet.tons(group)) * (try support).plankton
    }
  }

  total
}

// Returns none if the fleet lands nothing.
pub fn mean_level(fleet: Fleet, levels: [F64]) -> F64? {
  if fleet.total() == 0 { return none }
  List.filled_by(levels.size, group => to_float(fleet.tons(group)) * levels[group]).sum()
    / to_float(fleet.total())
}

// Adds up the tons that belong to one kind of group.
fn tons_of(bay: Bay, tons: [F64], kind: Kind) -> F64 {
  var total = 0.0
  for at, group in bay.groups {
    if group.kind == kind { total += tons[at] }
  }

  total
}

fn meals_of(bay: Bay, eater: Size) -> Meals {
  group = bay.groups[eater]
  Meals {
    grown: group.growth.units * whole,
    eaten: bay.positions().map(food => group.appetite.units * bay.web.share(eater, food)),
  }
}
