import ./artwork { Mark }
import ./raster { Pixel }
import ./tracker { Contact }

pub const here = Pixel { x: 10, y: 20 }

// Returns a sheet of one frame, with the pen at `here`.
pub fn sheet_of(number: Int, contact: Contact?, mark: Mark? = none) -> Sheet {
  var sheet = Sheet()
  sheet.start(number, 1)
  sheet.set(
    0,
    Frame { overlay: :cross(here), is_tip_held: true, contact, mark },
    _ => here.center(),
  )
  sheet
}

pub fn tracked(x: Int, y: Int) -> Contact { :tracked(Pixel { x, y }.center()) }

test "a sighting is compared with where the pen was as the beam passed it, however far away" {
  frame = Frame { overlay: :dark, is_tip_held: false, contact: tracked(0, 100), mark: none }
  y = each(0, 32_000, -(1 << 34))
  var sheet = Sheet()
  sheet.start(0, 2)
  sheet.set(0, frame, ms => Point { x: ms, y })
  sheet.set(1, Frame { ..frame, contact: :lost }, ms => Point { x: ms, y })
  expect sheet.pen(0) == Point { x: 7, y } and sheet.pen(1) == Point { x: 19, y }
}
