import ./rules/clashes

test "the sample has one clash of each kind" {
  expect clashes.find(week.cars).map(clash => clash.id())
    == ["booth 2 3", "soft 4", "late 5", "paint 6"]
}
