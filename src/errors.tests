import random
import ./artwork { Mark }
import ./frame { Frame }
import ./raster { Point }
import ./sheet { here, sheet_of, tracked }

test "a summary, worked by hand" {
  var tally = Tally()
  tally.add(sheet_of(0, none))
  tally.add(sheet_of(1, tracked(10, 20), :dot(here)))
  tally.add(sheet_of(2, :lost))
  tally.add(sheet_of(3, :found(Point { x: 0, y: 0 })))
  tally.add(sheet_of(4, tracked(13, 24), :dot(here)))
  tally.add(sheet_of(5, tracked(11, 20), :line(here, here)))
  tally.add(sheet_of(6, :lost))
  expect tally.summary(clears: 0) == """
    Frames   7 in 0.14 s: 1 calibrating, 3 on the cross, 3 searching
    Error    2.00 pixels on average, and 5.00 at worst, at 0.08 s
    Ink      2 strokes, and 4 frames pressed without ink
    Lost     2 times
             at 0.04 s near (10, 20), and tracked again 0.04 s later at (13, 24)
             at 0.12 s near (10, 20), and not tracked again

    """
}

test "a line that cuts a corner has ink, though both of its ends are outside" {
  (from, to) = (Pixel { x: -1, y: 2 }, Pixel { x: 2, y: -1 })
  var tally = Tally()
  tally.add(sheet_of(0, tracked(from.x, from.y), :dot(from)))
  tally.add(sheet_of(1, tracked(to.x, to.y), :line(from, to)))
  tally.add(sheet_of(2, tracked(to.x, to.y), :line(to, to)))
  expect tally.summary(clears: 0).contains("1 stroke, and 2 frames pressed without ink")
}

test "only the first ten losses are listed" {
  var tally = Tally()
  for number in 0..26 {
    tally.add(sheet_of(number, if number % 2 == 0 { :lost } else { tracked(10, 20) }))
  }

  expect tally.summary(clears: 0).contains("Lost     13 times")
  expect tally.summary(clears: 0).ends_with(
    "0.36 s near (10, 20), and tracked again 0.02 s later at (10, 20)\n         and 3 more\n"
  )
}

test "a long sheet is tallied as its frames would be one at a time" (seed: Int) {
  var rng = random.new(seed), sheet = Sheet(), together = Tally(), apart = Tally()
  sheet.start(0, 300)
  for number in 0..300 {
    miss = [2, 2, 2, 20][rng.below(4)]
    seen = Point { x: 80 + rng.between(-miss, miss), y: 160 + rng.between(-miss, miss) }
    marks: List<Mark?> = [none, :dot(here), :line(here, here), :line(here, here)]
    frame = Frame {
      overlay: :cross(here),
      is_tip_held: rng.chance(0.7),
      contact: if rng.chance(0.1) { :lost } else { :tracked(seen) },
      mark: marks[rng.below(4)],
    }

    var alone = Sheet()
    alone.start(number, 1)
    alone.set(0, frame, _ => here.center())
    apart.add(alone)
    sheet.set(number, frame, _ => here.center())
  }

  together.add(sheet)
  expect together == apart
}
