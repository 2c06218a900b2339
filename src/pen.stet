// Where the pen is, and what its lens can see from there.
import ./raster { Point, fine, ms_per_frame }

pub data Pose {
  point: Point,
  is_pressed: Bool = false,
  is_covered: Bool = false,  // No light reaches the sensor.
}

// The pen's pose in each millisecond of a frame.
pub type Poses = [Pose; ms_per_frame]

// The pen sees a round patch of the glass. Its rim is soft, and is half as sensitive at this many
// pixels from the center.
pub const view_radius = 10

// The pen sees nothing that's more than this many rows or columns from its nearest pixel.
pub const view_reach = 11

pub const full_sensitivity = 16

// Returns the sensitivity to a pixel at this squared distance, which is in a Point's steps.
pub inline fn sensitivity(squared_distance: i32) -> i32 {
  require squared_distance >= 0

  inside_rim = (i32(view_radius * fine * view_radius * fine) - squared_distance) >> 7
  (full_sensitivity / 2 + inside_rim).clamp(0, full_sensitivity)
}

expect sensitivity(0) == 16 and sensitivity(72 * 72) == 16
expect sensitivity(80 * 80) == 8

// This is the closest that a pixel beyond the view's reach can be.
expect sensitivity(i32(((view_reach + 1) * fine - fine / 2).pow(2))) == 0
