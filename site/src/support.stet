// How much has to grow lower in the web for a ton to be taken from higher up. Ecologists call the
// plants' part of this the primary production required.
import graph
import ./bay { Bay }
import ./diet { whole }
import ./groups { Fleet, Kind, to_float }

// A loop that gives back less than this part of what it takes is treated as giving back nothing.
const least_yield = 1e-12

// What lies behind one ton. `tons` has each group's production, and the others add up the plants'.
pub data Support { tons: List<F64>, plankton: F64, seaweed: F64 }

// Returns none if a loop beneath the group eats as much as it grows, since then no amount of
// plankton would be enough.
pub fn Support.of(bay: Bay, group: Size) -> Support? {
  tons = try behind_a_ton(bay, group)
  Support {
    tons,
    plankton: tons_of(bay, tons, :phytoplankton),
    seaweed: tons_of(bay, tons, :seaweed),
  }
}

// Returns the plankton behind a fleet's whole catch, given each group's support.
pub fn plankton_for(fleet: Fleet, supports: [Support?]) -> F64? {
  var total = 0.0
  for group, support in supports {
    if fleet.tons(group) > 0 {
      total += to_float(fleet.tons(group)) * (try support).plankton
    }
  }

  total
}

// Returns none if the fleet lands nothing.
pub fn mean_level(fleet: Fleet, levels: [F64]) -> F64? {
  if fleet.total() == 0 { return none }
  List.filled_by(levels.size, group => to_float(fleet.tons(group)) * levels[group]).sum()
    / to_float(fleet.total())
}

fn behind_a_ton(bay: Bay, group: Size) -> List<F64>? {
  beneath = graph.reachable([group], eater => bay.web.diets[eater]?.foods() else [])

  // Each group produces what's taken from it, plus what its eaters need for their own production.
  size = bay.groups.size
  rows = List.filled_by(size, food => {
    var row = List.filled(size + 1, 0.0)
    row[food] = 1.0
    for eater in beneath { row[eater] -= food_per_ton(bay, eater, food) }
    if food == group { row[size] = 1.0 }
    row
  })

  solve(rows)
}

// Adds up the tons that belong to one kind of group.
fn tons_of(bay: Bay, tons: [F64], kind: Kind) -> F64 {
  var total = 0.0
  for at, group in bay.groups {
    if group.kind == kind { total += tons[at] }
  }

  total
}

// The tons of this food that are eaten for each ton that the eater produces.
fn food_per_ton(bay: Bay, eater: Size, food: Size) -> F64 {
  group = bay.groups[eater]
  F64(group.appetite.units * bay.web.share(eater, food)) / F64(group.growth.units * whole)
}

// Gauss-Jordan elimination, where each row ends with its total. This runs for every catch as a
// slider moves, which is too often for the exact solver.
fn solve(take rows: List<List<F64>>) -> List<F64>? {
  size = rows.size
  for at in 0..size {
    divisor = rows[at][at]
    if divisor < least_yield { return none }

    pivot = rows[at].map(number => number / divisor)
    for edit row in rows {
      factor = row[at]
      if factor == 0.0 { continue }
      for column in at..=size { row[column] -= factor * pivot[column] }
    }

    rows[at] = pivot
  }

  answer = rows.map(row => row[size])
  if answer.all(tons => tons.is_finite()) { answer } else { none }
}
