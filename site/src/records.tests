import ./rules/treatments { packed_and_cooled, soak }

test "the accounts that are shown add up to what's in the chisel" {
  chisel = packed_and_cooled(:water, 2)
  rows = accounts(chisel)
  expect rows.map(row => row.name) == ["New bar", "Charcoal", "Water"]
  expect rows.sum(row => row.heat_in - row.heat_out) == chisel.heat.total()
  expect rows.sum(row => row.carbon_in - row.carbon_out) == chisel.carbon.total()
}

test "each gain and loss is in its own row and column" {
  var chisel = packed_and_cooled(:forge, 5)
  soak(edit chisel, :oil, 1)
  has_entries = accounts(chisel).map(
    row => (row.name, row.heat_in > 0, row.heat_out > 0, row.carbon_in > 0, row.carbon_out > 0)
  )
  expect has_entries == [
    ("New bar", true, false, true, false),
    ("Charcoal", true, false, true, false),
    ("Forge", true, false, false, true),
    ("Oil", false, true, false, false),
  ]
}

test "the diary keeps only the last minute" {
  hot = packed_and_cooled(:air, 0)
  var diary = Diary()
  for _ in 0..400 { diary.note(Steel()) }
  diary.note(hot)
  expect diary.of(shape.edge) == List.filled(299, 20) + [hot.degrees(shape.edge)]
}
