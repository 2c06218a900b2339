import ./script { script_of }

test "once a circle has been drawn, the cabinet hardly has to play the frames that go over it" {
  var cabinet = Cabinet(300), draft = Draft(), played = List<Int>()
  circles = "arc 160 120 360 4000\n".repeat(4)
  hand = script_of("wait 100\nmove 160 60 500\ndown\nwait 3300\n{circles}").finish()
  for first in 0..hand.frames() by 200 {
    draft.play(cabinet, hand, first, 200)
    played.push(draft.correct(edit cabinet))
  }

  // Until it's calibrated, and while the ink is new, it has to play or draw nearly all of them.
  expect played[0] == 200 and played[1] > 190 and played[4] < 60
}

test "a draft that was played on ink doesn't fit the cabinet once that's wiped" {
  var cabinet = Cabinet(300), draft = Draft()
  hand = script_of("wait 100\ndown\nwait 600").finish()
  draft.play(cabinet, hand, 0, 20)
  _ = draft.correct(edit cabinet)

  draft.play(cabinet, hand, 20, 20)
  expect draft.fits(cabinet)
  cabinet.wipe()
  expect not draft.fits(cabinet)
}
