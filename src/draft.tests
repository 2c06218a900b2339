import ./script { Script }

test "once a circle has been drawn, the cabinet hardly has to play the frames that go over it" {
  var script = Script(), cabinet = Cabinet(300), draft = Draft(), played = List<Int>()
  for line in ["wait 100", "move 160 60 500", "down", "wait 3300"] { script.add_line(line) }
  for _ in 0..4 { script.add_line("arc 160 120 360 4000") }
  for first in 0..script.hand.frames() by 200 {
    draft.play(cabinet, script.hand, first, 200)
    played.push(draft.correct(edit cabinet))
  }

  // Until it's calibrated, and while the ink is new, it has to play or draw nearly all of them.
  expect played[0] == 200 and played[1] > 190 and played[4] < 60
}

test "a draft that was played on ink doesn't fit the cabinet once that's wiped" {
  var script = Script(), cabinet = Cabinet(300), draft = Draft()
  for line in ["wait 100", "down", "wait 600"] { script.add_line(line) }
  draft.play(cabinet, script.hand, 0, 20)
  _ = draft.correct(edit cabinet)

  draft.play(cabinet, script.hand, 20, 20)
  expect draft.fits(cabinet)
  cabinet.wipe()
  expect not draft.fits(cabinet)
}
