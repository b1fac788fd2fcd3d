// Lemmas about one taker's part of a budget.
part of budget

proof fn own_meal_is_counted(bay: Bay, group: Size) {
  require group < bay.groups.size
  claim taken_by_others(bay, group) >= 0

  eaters = range_list(0, bay.groups.size)
  sum_differs_at(
    eaters,
    group,
    eater => meal(bay, eater, group),
    eater => if eater == group { 0 } else { meal(bay, eater, group) },
  )
}
