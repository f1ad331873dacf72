import ./helpers { Siting, block, piece }

test "a way that only grazes a corner or a side isn't clear, on any map" (siting: Siting) {
  grazed = each(piece("a", [(50, 0), (60, 9), (40, 9)]), block("a", (40, 0), (60, 9)))
  shore = Shore.of([siting.piece(grazed)])
  expect not shore.is_clear(siting.place(0.0, 0.0), siting.place(90.0, 0.0))
  expect shore.is_clear(siting.place(0.0, -0.001), siting.place(90.0, -0.001))
  expect shore.is_clear(siting.place(0.0, 0.0), siting.place(39.0, 0.0))
}
