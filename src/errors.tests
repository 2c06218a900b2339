import ./artwork { Mark }
import ./tracker { Contact }

const here = Pixel { x: 10, y: 20 }

// The pen is always at `here`.
fn sample(number: Int, contact: Contact?, mark: Mark? = none) -> Sample {
  frame = Frame { overlay: :cross(here), is_tip_held: true, contact, mark }
  Sample(number, frame, _ => here.center())
}

fn tracked(x: Int, y: Int) -> Contact { :tracked(Pixel { x, y }.center()) }

test "a sighting is compared with where the pen was as the beam passed it" {
  frame = Frame { overlay: :dark, is_tip_held: false, contact: tracked(0, 100), mark: none }
  expect Sample(0, frame, ms => Point { x: ms, y: 0 }).pen.x == 7
  expect Sample(0, Frame { ..frame, contact: :lost }, ms => Point { x: ms, y: 0 }).pen.x == 19
}

test "rows of the table" {
  expect sample(3, :tracked(Point { x: 84, y: 160 }), :dot(here)).table_row()
    == "60,cross,tracked,10,20,10.5,20,0.50,1,dot\n"
  expect sample(4, :lost).table_row() == "80,cross,lost,10,20,,,,1,\n"
}

test "a summary, worked by hand" {
  var tally = Tally()
  tally.add(sample(0, none))
  tally.add(sample(1, tracked(10, 20), :dot(here)))
  tally.add(sample(2, :lost))
  tally.add(sample(3, :found(Point { x: 0, y: 0 })))
  tally.add(sample(4, tracked(13, 24), :dot(here)))
  tally.add(sample(5, tracked(11, 20), :line(here, here)))
  tally.add(sample(6, :lost))
  expect tally.summary() == """
    Frames   7 in 0.14 s: 1 calibrating, 3 on the cross, 3 searching
    Error    2.00 pixels on average, and 5.00 at worst, at 0.08 s
    Ink      2 strokes, and 4 frames pressed without ink
    Lost     2 times
             at 0.04 s near (10, 20), and tracked again 0.04 s later at (13, 24)
             at 0.12 s near (10, 20), and not tracked again

    """
}

test "only the first ten losses are listed" {
  var tally = Tally()
  for number in 0..26 {
    tally.add(sample(number, if number % 2 == 0 { :lost } else { tracked(10, 20) }))
  }

  expect tally.summary().contains("Lost     13 times")
  expect tally.summary().ends_with(
    "0.36 s near (10, 20), and tracked again 0.02 s later at (10, 20)\n         and 3 more\n"
  )
}
