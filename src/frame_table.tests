import random
import ./artwork { Mark }
import ./frame { Frame }
import ./overlay { Overlay }
import ./plain
import ./raster { Point, tube }
import ./sheet { here, sheet_of }
import ./tracker { Contact }

fn text_of(sheet: Sheet) -> Text {
  var rows = Rows()
  rows.add(sheet)
  rows.bytes().utf8_lossy()
}

test "rows of the table" {
  expect text_of(sheet_of(3, :tracked(Point { x: 84, y: 160 }), :dot(here)))
    == "60,cross,tracked,10,20,10.5,20,0.50,1,dot\n"
  expect text_of(sheet_of(54, :lost)) == "1080,cross,lost,10,20,,,,1,\n"
}

test "rows are the plain ones, in the tables or out of them" (seed: Int) {
  var rng = random.new(seed), sheet = Sheet(), expected = ""
  first = rng.below([60, 1_000_000, 1 << 55][rng.below(3)])
  sheet.start(first, 200)
  for index in 0..200 {
    seen = Point { x: rng.between(-900, 5500), y: rng.between(-128, 2400) }
    miss = [3, 3, 30, 6000, 1 << 34][rng.below(5)]
    pen = Point { x: seen.x + rng.between(-miss, miss), y: seen.y + rng.between(-miss, miss) }
    overlays: List<Overlay> = [:dark, :dash(here), :cross(here), :flash(tube)]
    contacts: List<Contact?> = [none, :lost, :found(seen), :tracked(seen)]
    marks: List<Mark?> = [none, :dot(here), :line(here, here)]
    frame = Frame {
      overlay: overlays[rng.below(4)],
      is_tip_held: rng.chance(0.5),
      contact: contacts[rng.below(4)],
      mark: marks[rng.below(3)],
    }

    sheet.set(index, frame, _ => pen)
    expected += plain.table_row(first + index, frame, pen)
  }

  expect text_of(sheet) == expected
}
