// Lemmas about one taker's part of a budget.
part of budget

proof fn own_meal_is_counted(bay: Bay, group: Size) {
  require group < bay.groups.size
  claim taken_by_others(bay, group) >= 0

  eaters = range_list(0, bay.groups.size)
  sum_differs_at(
    eaters,
    group,
    eater => meal(bay, eater, group),
    eater => if eater == group { 0 } else { meal(bay, eater, group) },
  )
}

proof fn other_catches_stay(bay: Bay, after: Bay, fleet: Size, group: Size, count: Int) {
  require group < bay.groups.size,
    after.has_set_catch(bay, fleet, group),
    0 <= count <= bay.fleets.size
  decreases count
  claim after.fleets[..count].sum(boats => (boats.catches[group]?.units else 0) * 1_000_000)
      - bay.fleets[..count].sum(boats => (boats.catches[group]?.units else 0) * 1_000_000)
    == if fleet < count {
      (after.fleets[fleet].tons(group).units - bay.fleets[fleet].tons(group).units) * 1_000_000
    } else {
      0
    }

  if count > 0 { other_catches_stay(bay, after, fleet, group, count - 1) }
}
