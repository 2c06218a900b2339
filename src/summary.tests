import ./bench { right_lag }
import ./raster { Pixel, Point }
import ./sheet { here, sheet_of, tracked }

pub fn summary_of(tally: Tally) -> Text { summarize(tally, right_lag(300), 300, clears: 0) }

test "a summary, worked by hand" {
  var tally = Tally()
  tally.add(sheet_of(0, none))
  tally.add(sheet_of(1, tracked(10, 20), :dot(here)))
  tally.add(sheet_of(2, :lost))
  tally.add(sheet_of(3, :found(Point { x: 0, y: 0 })))
  tally.add(sheet_of(4, tracked(13, 24), :dot(here)))
  tally.add(sheet_of(5, tracked(11, 20), :line(here, here)))
  tally.add(sheet_of(6, :lost))
  expect summary_of(tally) == """
    Lag      304.5 dots learned, for a delay of 300
    Frames   7 in 0.14 s: 1 calibrating, 3 on the cross, 3 searching
    Error    2.00 pixels on average, and 5.00 at worst, at 0.08 s
    Ink      2 strokes, and 4 frames pressed without ink
    Lost     2 times
             at 0.04 s near (10, 20), and tracked again 0.04 s later at (13, 24)
             at 0.12 s near (10, 20), and not tracked again

    """
}

test "a line that cuts a corner has ink, though both of its ends are outside" {
  (from, to) = (Pixel { x: -1, y: 2 }, Pixel { x: 2, y: -1 })
  var tally = Tally()
  tally.add(sheet_of(0, tracked(from.x, from.y), :dot(from)))
  tally.add(sheet_of(1, tracked(to.x, to.y), :line(from, to)))
  tally.add(sheet_of(2, tracked(to.x, to.y), :line(to, to)))
  expect summary_of(tally).contains("1 stroke, and 2 frames pressed without ink")
}

test "only the first ten losses are listed" {
  var tally = Tally()
  for number in 0..26 {
    tally.add(sheet_of(number, if number % 2 == 0 { :lost } else { tracked(10, 20) }))
  }

  expect summary_of(tally).contains("Lost     13 times")
  expect summary_of(tally).ends_with(
    "0.36 s near (10, 20), and tracked again 0.02 s later at (10, 20)\n         and 3 more\n"
  )
}
