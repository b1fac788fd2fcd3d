import ./examples { Example }

test "each column of Budgets has a field to sort by, and each source's holds its tons" {
  (bay, seals) = (Example.mudflat_estuary.load(), 7)
  support = Support.of_each(bay)[seals] else panic("the estuary has no loop")
  row = Row.of(seals, bay.groups[seals], 4.0, Budget.of(bay, seals), support)
  values = Map.of(fields.values(row), field => (copy field.name, copy field.value))
  expect Column.all.all(column => values.has(column.name))
  for source in Source.all.filter(it => it.is_given_for_catches) {
    expect values.get(field_of(source)) == fields.Value.float(support.tons_from(source))
  }
}
