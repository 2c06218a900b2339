fn clears_at(times: [Int]) -> Clears {
  var clears = Clears()
  for ms in times { clears.add(ms) }
  clears
}

test "a wipe comes at the first multiple of 20 ms that's at or after the press" {
  expect clears_at([each(981, 1000)]).next_wipe(0) == 50
  expect clears_at([each(1001, 1020)]).next_wipe(0) == 51

  clears = clears_at([1000])
  expect clears.wipe_between(49, 50) and clears.wipe_between(0, 99)
  expect not clears.wipe_between(0, 49) and not clears.wipe_between(50, 99)
}

test "presses before one frame make one wipe, and are all counted" {
  clears = clears_at([0, 21, 21, 40, 41])
  expect clears.count() == 5
  expect [0, 1, 2, 3].map(frame => clears.next_wipe(frame)) == [some(2), some(2), some(3), none]
}
