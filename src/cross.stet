// Scans a frame in which the pen is close to the cross. Tables settle most of its lines, and light
// is worked out only for those where the ink could tip the balance.
import masks
import ./artwork { Artwork }
import ./cross_tables { Upright, flat_reach, reach, rows_above }
import ./latch { Burst, Pulse }
import ./line { Light }
import ./overlay { upright_reach }
import ./pen { Passage, Spot, near_ms, sight }
import ./raster { Pixel, Point, fine, lines_per_ms, tube }
import ./solid { Solid }

// Shifting by these divides and rounds down, a little more quickly than `floor_div` does.
const fine_shift = 3
const lines_per_ms_shift = 4

expect fine == 1 << fine_shift and lines_per_ms == 1 << lines_per_ms_shift

// The pen's first and last spots can be this many steps from its middle one, each way. From there
// it sees nothing that's outside the square which `Solid` has for the middle one.
const drift = 22

expect (drift + fine / 2 + sight) / fine == solid.reach

// The rows of all three spots are counted from this far above the middle one's.
const origin_rows = rows_above + drift.ceil_div(fine)

// A passage's first line is at most this far above the origin.
const farthest_top = 48

// The rows that are in each millisecond, by where the passage's first line is.
const bands: List<[Upright; near_ms]> = List.filled_by(farthest_top + 32, index => {
  top = index - farthest_top
  [
    Upright.in_rows(top, lines_per_ms),
    Upright.in_rows(top + lines_per_ms, lines_per_ms),
    Upright.in_rows(top + 2 * lines_per_ms, lines_per_ms),
  ]
})

// Returns when the sensor fires, with the times of the flat arm's pulse. It's none if the frame
// needs a full scan, which includes any frame in which the pen doesn't see that arm.
pub inline fn scan(
  artwork: Artwork,
  solid: Solid,
  center: Pixel,
  passage: Passage,
  edit is_settled: Bool,
) -> Burst? {
  claim if passage.is_blind() { result is none }

  [first, middle, last] = passage.spots else return none
  top = passage.first_line(0)
  is_in_reach = 0 <= center.y - top < near_ms * lines_per_ms
    and top + near_ms * lines_per_ms <= tube.bottom + 1
    and tube.left + upright_reach <= center.x <= tube.right - upright_reach
    and is_within(middle.point(), center.center(), reach - drift)
    and is_within(first.point(), middle.point(), drift)
    and is_within(last.point(), middle.point(), drift)
  if not is_in_reach { return none }

  is_solid = solid.is_around(middle.point().nearest_pixel())
  origin = (middle.y >> fine_shift) - origin_rows
  [first_band, middle_band, last_band] = bands[top - origin + farthest_top]
  rows = seen_from(first, center, origin, is_solid)
    .within(first_band)
    .joined(seen_from(middle, center, origin, is_solid).within(middle_band))
    .joined(seen_from(last, center, origin, is_solid).within(last_band))

  flat_bit = u32(1) << (center.y - origin)
  var pulsing = rows.sure() | flat_bit
  if rows.doubtful() & ~flat_bit != 0 {
    (more, is_final) =
      try settle_rows(artwork, center, passage, origin, rows.doubtful() & ~flat_bit)
    pulsing |= more
    is_settled &= is_final
  }

  spot = passage.spots[(center.y - top) >> lines_per_ms_shift]
  flat = try flat_pulse(artwork, center, spot, is_solid, edit is_settled)
  start = Pixel { x: spot.view().left, y: center.y }.dot()
  Burst {
    top: origin,
    lines: pulsing,
    timed: Pulse { rise: start + flat.rise, fall: start + flat.fall },
  }
}

inline fn is_within(point: Point, other: Point, steps: Int) -> Bool {
  -steps <= point.x - other.x <= steps and -steps <= point.y - other.y <= steps
}

inline fn seen_from(spot: Spot, center: Pixel, origin: Int, is_solid: Bool) -> Upright {
  lowered_by = (spot.y >> fine_shift) - rows_above - origin
  cross_tables.upright(spot.x - center.x * fine, spot.y, is_solid, lowered_by)
}

// Returns which of these rows make a pulse, and whether no more would with further ink.
simd fn settle_rows(
  artwork: Artwork,
  center: Pixel,
  passage: Passage,
  origin: Int,
  rows: u32,
) -> (u32, Bool)? {
  var left = u64(rows), pulsing = u32(0), is_final = true
  while left != 0 {
    row = masks.first_set_bit(left)
    left = masks.clear_first_set_bit(left)
    spot = passage.spots[(origin + row - passage.first_line(0)) / lines_per_ms]
    light = Light.under_cross(artwork, center, spot, origin + row)
    has_pulse = try light.has_pulse(center.x - spot.view().left)
    pulsing |= u32(has_pulse) << row
    is_final &= has_pulse | (not light.has_blank)
  }

  (pulsing, is_final)
}

inline fn flat_pulse(
  artwork: Artwork,
  center: Pixel,
  spot: Spot,
  is_solid: Bool,
  edit is_settled: Bool,
) -> Pulse? {
  (across, down) = (spot.x - center.x * fine, spot.y - center.y * fine)
  flat = cross_tables.flat(across, down, is_solid)
  if flat.is_sure and is_in_table(across, spot, is_solid) { return flat.longest() }

  (rise, fall, is_final) = try time_flat_arm(artwork, center, spot)
  is_settled &= is_final
  Pulse { rise, fall }
}

inline fn is_in_table(across: Int, spot: Spot, is_solid: Bool) -> Bool {
  -flat_reach <= across <= flat_reach
    and (is_solid or sees_whole_arm(spot) and spot.view().top >= tube.top)
}

inline fn sees_whole_arm(spot: Spot) -> Bool {
  spot.view().left >= tube.left and spot.view().right <= tube.right
}

// Returns the pulse's ends, and whether they'd be the same with further ink.
simd fn time_flat_arm(artwork: Artwork, center: Pixel, spot: Spot) -> (u8, u8, Bool)? {
  (across, down) = (spot.x - center.x * fine, spot.y - center.y * fine)
  light = Light.under_cross(artwork, center, spot, center.y)
  known = if light.is_level_known() and sees_whole_arm(spot) {
    cross_tables.flat_in(light.glow, across, down)
  } else {
    none
  }

  pulse = known else try light.pulse()
  is_longest = sees_whole_arm(spot) and pulse == cross_tables.flat(across, down, false).longest()
  (u8(pulse.rise), u8(pulse.fall), is_longest | (not light.has_blank))
}
