// Works out where the pen is from the times of a frame's pulses.
//
// The pen's view is round, so the middle of any chord of it is level with its center. A flat chord
// is one pulse, whose middle gives x. An upright chord is a pulse on each of several lines, whose
// middle gives y.
import ./latch { Lag, Pulse, Pulses }
import ./pen { view_radius, view_reach }
import ./raster { Pixel, Point, dots_per_line, fine, first_x, tube }

// A chord ends at the view's soft rim, which makes its pulse half a dot later than the dash's.
const rim_half_dots = 1

// How far from the rim of the pen's view the ends of a chord may seem to be: a pixel and a half.
const rim_tolerance = 3 * fine / 2

// The pulse lasts this many dots if the pen sees the whole dash. Less light can only make it start
// later or end sooner, so any pulse of this length has its middle in the right place.
const whole_dash_dots = 12

// A lag that isn't exact may be a few dots out.
pub data Timing { lag: Lag, is_exact: Bool }

// The dash is one row high, and the controller knows when the beam drew it. So its pulse gives the
// lag, wherever the pen is.
pub fn time_dash(pulses: Pulses, center: Pixel) -> Timing? {
  if pulses.count != 1 { return none }
  pulse = try pulses.timed
  Timing {
    lag: Lag { half_dots: pulse.middle() - 2 * center.dot() + rim_half_dots },
    is_exact: pulse.length() == whole_dash_dots,
  }
}

// Returns the middle of what the pen saw of a flash. That's off center if the pen is over the
// flash's edge, so it's only good for placing the cross.
pub fn in_flash(pulses: Pulses, lag: Lag) -> Point? {
  Point { x: column(try pulses.timed, lag), y: middle_y(pulses) }
}

// Returns the beam's x at the pulse's middle, less the lag, in a Point's steps.
pub inline fn column(pulse: Pulse, lag: Lag) -> Int {
  x_after((pulse.middle() - lag.half_dots).floor_mod(2 * dots_per_line))
}

// Returns the pen's center, or none unless it had a clear view of both arms of the cross. The pulse
// that was timed has to be the flat arm's.
pub inline fn on_cross(pulses: Pulses, lag: Lag, center: Pixel) -> Point? {
  has_every_line = pulses.last_line - pulses.first_line == pulses.count - 1
  if not has_every_line or not (pulses.first_line < center.y < pulses.last_line) { return none }

  line_start = Pixel { x: first_x, y: center.y }.dot()
  x = x_after((try pulses.timed).middle() - lag.half_dots - 2 * line_start)
  point = Point { x, y: middle_y(pulses) }
  if not is_view_on_tube(point.nearest_pixel()) { return none }

  // The upright chord has to reach the rim. It doesn't if the pen was covered or jerked away while
  // the beam was passing, and then its middle means nothing.
  end = Point { x: center.x * fine, y: pulses.first_line * fine - fine / 2 }
  (nearest, farthest) = (view_radius * fine - rim_tolerance, view_radius * fine + rim_tolerance)
  if nearest * nearest <= point.squared_distance_to(end) <= farthest * farthest {
    point
  } else {
    none
  }
}

// Near the tube's edge, a chord can end there and not at the rim of the view.
inline fn is_view_on_tube(pen: Pixel) -> Bool {
  tube.left + view_reach <= pen.x <= tube.right - view_reach
    and tube.top + view_reach <= pen.y <= tube.bottom - view_reach
}

// Returns the x that's this far along a line.
inline fn x_after(half_dots: Int) -> Int { first_x * fine + half_dots * (fine / 2) }

// Returns the y that's level with the middle of the lines.
inline fn middle_y(pulses: Pulses) -> Int { (pulses.first_line + pulses.last_line) * (fine / 2) }
