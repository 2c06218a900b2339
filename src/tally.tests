import random
import ./artwork { Mark }
import ./frame { Frame }
import ./raster { Point }
import ./sheet { here }

test "a long sheet is tallied as its frames would be one at a time" (seed: Int) {
  var rng = random.new(seed), sheet = Sheet(), together = Tally(), apart = Tally()
  sheet.start(0, 300)
  for number in 0..300 {
    miss = [2, 2, 2, 20][rng.below(4)]
    seen = Point { x: 80 + rng.between(-miss, miss), y: 160 + rng.between(-miss, miss) }
    marks: List<Mark?> = [none, :dot(here), :line(here, here), :line(here, here)]
    frame = Frame {
      overlay: :cross(here),
      is_tip_held: rng.chance(0.7),
      contact: if rng.chance(0.1) { :lost } else { :tracked(seen) },
      mark: marks[rng.below(4)],
    }

    var alone = Sheet()
    alone.start(number, 1)
    alone.set(0, frame, _ => here.center())
    apart.add(alone)
    sheet.set(number, frame, _ => here.center())
  }

  together.add(sheet)
  expect together == apart
}
