fn frames_of(from: Int?, to: Int?, frames: Int) -> (Int, Int) {
  reel = Reel(from, to, is_slow: false, frames)
  (reel.first, reel.last)
}

test "a film runs between the frames that hold its times, which default to the script's" {
  expect frames_of(none, none, 6) == (0, 5)
  expect frames_of(39, none, 6) == (1, 5) and frames_of(none, 40, 6) == (0, 2)
  expect frames_of(119, 119, 6) == (5, 5)
}

test "its times have to be in frames, and in order" {
  expect frames_of(120, none, 6) fails :no_frame(120, 6)
  expect frames_of(-1, none, 6) fails :no_frame(-1, 6)
  expect frames_of(none, 120, 6) fails :no_frame(120, 6)
  expect frames_of(none, none, 0) fails :no_frame(0, 0)
  expect frames_of(each(15, 45), 5, 6) fails :backward
}

test "it can have 3,000 pictures, and no more" {
  expect Reel(20, none, is_slow: false, 3001).pictures() == 3000
  expect frames_of(19, none, 3001) fails :too_long(3001)
  expect Reel(119, 3080, is_slow: true, 155).pictures() == 3000
  expect Reel(99, none, is_slow: true, 155) fails :too_long(3020)
}
