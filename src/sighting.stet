// Works out where the pen is from the times of a frame's pulses.
//
// The pen's view is round, so the middle of any chord of it is level with its center. A flat chord
// is one pulse, whose middle gives x. An upright chord is a pulse on each of several lines, whose
// middle gives y.
import ./latch { Pulse }
import ./pen { view_radius, view_reach }
import ./raster { Pixel, Point, dots_per_line, fine, first_x, first_y, tube }

// How long after the beam passes the middle of a light the latch has the middle of its pulse. It
// includes the fading of the screen and the slowness of the photocell.
pub data Lag { half_dots: Int }

// A chord ends at the view's soft rim, which makes its pulse half a dot later than the dash's.
const rim_half_dots = 1

// How far from the rim of the pen's view the ends of a chord may seem to be, in pixels.
const rim_tolerance = 1.5

// The dash is one row high, and the controller knows when the beam drew it. So its pulse gives the
// lag, wherever the pen is, as long as it sees the whole dash.
pub fn lag_of_dash(pulses: [Pulse], center: Pixel) -> Lag? {
  [pulse] = pulses else return none
  Lag { half_dots: pulse.middle() - 2 * center.dot() + rim_half_dots }
}

// Returns the middle of what the pen saw of a flash. That's off center if the pen is over the
// flash's edge, so it's only good for placing the cross.
pub fn in_flash(pulses: [Pulse], lag: Lag) -> Point? {
  top = source(try pulses.first(), lag)
  bottom = source(try pulses.last(), lag)
  widest = source(try pulses.max_by(pulse => pulse.length()), lag)
  Point { x: widest.x, y: (top.y + bottom.y) / 2 }
}

// Returns the pen's center, or none unless it had a clear view of both arms of the cross.
pub fn on_cross(pulses: [Pulse], lag: Lag, center: Pixel) -> Point? {
  top = source(try pulses.first(), lag)
  bottom = source(try pulses.last(), lag)
  cross = center.center()
  has_every_line = bottom.y - top.y == (pulses.size - 1) * fine
  if not has_every_line or not (top.y < cross.y < bottom.y) { return none }

  flat_arm = source(pulses[(cross.y - top.y) / fine], lag)
  point = Point { x: flat_arm.x, y: (top.y + bottom.y) / 2 }
  if not is_view_on_tube(point.nearest_pixel()) { return none }

  // The upright chord has to reach the rim. It doesn't if the pen was covered or jerked away while
  // the beam was passing, and then its middle means nothing.
  to_end = point.distance_to(Point { x: cross.x, y: top.y - fine / 2 })
  if (to_end - F64(view_radius)).abs() <= rim_tolerance { point } else { none }
}

// Near the tube's edge, a chord can end there and not at the rim of the view.
fn is_view_on_tube(pen: Pixel) -> Bool {
  tube.has(Pixel { x: pen.x - view_reach, y: pen.y - view_reach })
    and tube.has(Pixel { x: pen.x + view_reach, y: pen.y + view_reach })
}

// Returns where the beam was at the middle of the light that made this pulse.
fn source(pulse: Pulse, lag: Lag) -> Point {
  half_dots = pulse.middle() - lag.half_dots
  Point {
    x: first_x * fine + half_dots.floor_mod(2 * dots_per_line) * (fine / 2),
    y: (first_y + half_dots.floor_div(2 * dots_per_line)) * fine,
  }
}
