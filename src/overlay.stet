// The bright shapes that the controller shows to find the pen. They're mixed into the video signal
// as the beam goes by, and are never stored in the artwork.
import ./raster { Pixel, Rectangle, tube }

// How far each arm of the cross reaches from its center. It's over twice the radius of the pen's
// view, so a pen that sees the center never sees the end of an arm.
pub const arm_length = 22

// The sensor is too slow to notice a single dot, so the upright arm is three wide, and the dash
// seven.
const upright_reach = 1
const dash_reach = 3

pub type Overlay =
  | dark
  | dash(center: Pixel)   // The calibration target.
  | cross(center: Pixel)  // The tracking cross.
  | flash(Rectangle)      // A search pattern.

// The pixels of one row from `left` to `right`, including both.
pub data Run { left: Int, right: Int }

// Returns a square flash that reaches this far from its center.
pub fn flash_around(center: Pixel, reach: Int) -> Overlay {
  :flash(Rectangle {
    left: center.x - reach,
    top: center.y - reach,
    right: center.x + reach,
    bottom: center.y + reach,
  })
}

// Returns the part of row y that's lit. No overlay has two runs in a row.
pub fn Overlay.run(self, y: Int) -> Run? {
  run = match self {
    :dash(center) if y == center.y => run_around(center.x, dash_reach)
    :cross(center) if y == center.y => run_around(center.x, arm_length)
    :cross(center) if (y - center.y).abs() <= arm_length => run_around(center.x, upright_reach)
    :flash(area) if area.top <= y <= area.bottom => Run { left: area.left, right: area.right }
    :dark | :dash(_) | :cross(_) | :flash(_) => return none
  }

  // The beam is blanked outside the tube.
  visible = Run { left: max(run.left, tube.left), right: min(run.right, tube.right) }
  if tube.top <= y <= tube.bottom and visible.left <= visible.right { visible } else { none }
}

fn run_around(x: Int, reach: Int) -> Run { Run { left: x - reach, right: x + reach } }

test "the cross has a flat arm one row high, and an upright one three wide" {
  cross = Overlay.cross(Pixel { x: 100, y: 50 })
  expect cross.run(50) == Run { left: 78, right: 122 }
  expect cross.run(each(28, 49, 51, 72)) == Run { left: 99, right: 101 }
  expect cross.run(each(27, 73)) is none
}

test "nothing is lit outside the tube" {
  flash = flash_around(Pixel { x: 0, y: 0 }, 1000)
  expect flash.run(each(-16, 255)) == Run { left: -16, right: 335 }
  expect flash.run(each(-17, 256)) is none
  expect Overlay.dash(Pixel { x: -20, y: 0 }).run(0) is none
}
