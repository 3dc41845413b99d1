test "a table has the best time of each cell, and a gap where there's none" {
  var times = Table(label_width: 6, cell_width: 7)
  for spent in [5us, 3us, 4us] { times.record("exp", "rough", 2000, spent) }
  times.record("exp", "best", 1000, 2us)
  times.record("step", "best", 1000, 1us)
  times.record("ln", "rough", 1000, 12us)
  expect "{times}".lines()
    == ["        rough   best", "exp      1.50   2.00", "step            1.00", "ln      12.00"]
}
