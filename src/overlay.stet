// The bright shapes that the controller shows to find the pen. They're mixed into the video signal
// as the beam goes by, and are never stored in the artwork.
import ./raster { Pixel, Rectangle, tube }

// How far each arm of the cross reaches from its center. It's over twice the radius of the pen's
// view, so a pen that sees the center never sees the end of an arm.
pub const arm_length = 22

// The sensor is too slow to notice a single dot, so the upright arm is three wide, and the dash
// seven.
pub const upright_reach = 1
const dash_reach = 3

pub type Overlay =
  | dark
  | dash(center: Pixel)   // The calibration target.
  | cross(center: Pixel)  // The tracking cross.
  | flash(Rectangle)      // A search pattern.

// Returns a square flash that reaches this far from its center.
pub inline fn flash_around(center: Pixel, reach: Int) -> Overlay {
  :flash(center.around(reach, reach))
}

const nothing = Rectangle { left: 0, top: 0, right: -1, bottom: -1 }

// Returns the pixels that are lit, as two rectangles that may be empty. Together they have at most
// one run in each row. The beam is blanked outside the tube.
pub inline fn Overlay.parts(self) -> [Rectangle; 2] {
  (first, second) = match self {
    :dark => (nothing, nothing)
    :dash(center) => (center.around(dash_reach, 0), nothing)
    :cross(center) => (center.around(arm_length, 0), center.around(upright_reach, arm_length))
    :flash(area) => (area, nothing)
  }

  [first.overlap(tube), second.overlap(tube)]
}

test "the cross has a flat arm one row high, and an upright one three wide" {
  expect Overlay.cross(Pixel { x: 100, y: 50 }).parts() == [
    Rectangle { left: 78, top: 50, right: 122, bottom: 50 },
    Rectangle { left: 99, top: 28, right: 101, bottom: 72 },
  ]
}

test "nothing is lit outside the tube" {
  expect flash_around(Pixel { x: 0, y: 0 }, 1000).parts() == [tube, nothing]
  expect Overlay.dash(Pixel { x: -20, y: 0 }).parts().all(part => part.is_empty())
}
