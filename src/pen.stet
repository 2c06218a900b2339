// Where the pen is, and what its lens can see from there.
import ./raster { Pixel, Point, Rectangle, fine, first_y, lines_per_ms, ms_per_frame, tube }

pub data Pose {
  point: Point,
  is_pressed: Bool = false,
  is_covered: Bool = false,  // No light reaches the sensor.
}

// A Point in less room. A coordinate beyond `far`, which is well out of sight, is kept as `far`.
pub data Spot { x: i16, y: i16 }

pub const far = 32_000

// Where a covered pen might as well be.
pub const nowhere = Spot { x: far, y: far }

pub inline fn Spot.of(point: Point) -> Spot {
  Spot { x: i16(point.x.clamp(-far, far)), y: i16(point.y.clamp(-far, far)) }
}

pub inline fn Spot.point(self) -> Point { Point { x: @x, y: @y } }

pub inline fn Spot.is_exact(self) -> Bool { (-far < @x < far) & (-far < @y < far) }

// The pen in one frame. It has a spot for each millisecond from `first_ms` on. Before those, the
// pen sees no light, and after them, it sees no pixel being struck.
pub data Passage { first_ms: Size, spots: [Spot], pressed_ms: Int }

// The tip counts as held only if it's pressed for the whole frame.
pub inline fn Passage.is_tip_held(self) -> Bool {
  claim result == @is_pressed()

  @pressed_ms == ms_per_frame
}

// The same for claims, which mustn't rest on the code that they check.
pub spec fn Passage.is_pressed(self) -> Bool { @pressed_ms == ms_per_frame }

// Whether the pen is covered, or 12 pixels or more beyond the tube's edge, at all of its spots.
pub spec fn Passage.is_blind(self) -> Bool {
  every spot in @spots { spot.is_off_tube() }
}

pub spec fn Spot.is_off_tube(self) -> Bool {
  not ((tube.left - 12) * fine < @x < (tube.right + 12) * fine
    and (tube.top - 12) * fine < @y < (tube.bottom + 12) * fine)
}

// Returns the line that the beam starts on, while the pen is at one of the spots.
pub inline fn Passage.first_line(self, index: Int) -> Int {
  first_y + (@first_ms + index) * lines_per_ms
}

// Most passages have this many spots.
pub const near_ms = 3

// The pen sees a round patch of the glass. Its rim is soft, and is half as sensitive at this many
// pixels from the center.
pub const view_radius = 10

// The pen sees nothing that's more than this many rows or columns from its nearest pixel.
pub const view_reach = 11
pub const view_size = 2 * view_reach + 1

// Nor does it see a pixel that's more than this many of a Point's steps away.
pub const sight = 85

pub const full_sensitivity = 16

pub type Sensitivity = i16 where 0 <= it <= full_sensitivity

// A pixel that's this many of a Point's steps away is as unseen as any that's farther.
pub const out_of_sight = 127

// The square of a distance across or down, of up to `out_of_sight`. Two of them fit in 16 bits.
pub type Square = i16 where 0 <= it <= out_of_sight * out_of_sight

// Returns the squares of the distances from a pen's x to the 32 columns from its view's first, or
// from its y to as many rows.
pub inline fn squares_from(place: i16) -> [Square; 32] {
  squares[(Int(place) + fine / 2) & (fine - 1)]
}

const squares: List<[Square; 32]> = List.filled_by(fine, step => {
  var row: [Square; 32] = [0; 32]
  for index in 0..32 {
    row[index] = i16(min((index - view_reach) * fine + fine / 2 - step, out_of_sight).pow(2))
  }

  row
})

// Returns the sensitivity to a pixel at this squared distance, which is in a Point's steps.
pub inline fn sensitivity(squared_distance: i16) -> Sensitivity {
  require squared_distance >= 0

  outer_rim = i16(view_radius * fine * view_radius * fine + full_sensitivity / 2 * 128)
  ((outer_rim - squared_distance) >> 7).clamp(0, full_sensitivity)
}

// Returns the pixels that the pen can see from here, and a few that it can't.
pub inline fn Spot.view(self) -> Rectangle {
  @point().nearest_pixel().around(view_reach, view_reach)
}

// The pixel has to be in the view, or next to it.
pub inline fn Spot.sensitivity_to(self, pixel: Pixel) -> i16 {
  (across, down) = (pixel.x * fine - @x, pixel.y * fine - @y)
  sensitivity(i16(across * across + down * down))
}

expect sensitivity(0) == 16 and sensitivity(72 * 72) == 16
expect sensitivity(80 * 80) == 8
expect sensitivity(sight * sight) == 1 and sensitivity((sight + 1) * (sight + 1)) == 0

// This is the closest that a pixel beyond the view's reach can be.
expect sensitivity(i16(((view_reach + 1) * fine - fine / 2).pow(2))) == 0
