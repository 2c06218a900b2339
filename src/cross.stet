// Scans the usual frame, in which the pen is close to the cross. Tables settle most of its lines,
// and light is worked out only for those where the ink could tip the balance.
import masks
import ./artwork { Artwork }
import ./cross_tables { flat_reach, reach, rows_above }
import ./latch { Pulse, Pulses, Setting }
import ./line
import ./overlay { upright_reach }
import ./pen { Passage, Spot, near_ms, view_reach }
import ./raster { Pixel, fine, lines_per_ms, tube }
import ./sensor { Delay }
import ./solid { Solid }

// If the lag is within this many dots of the delay, the latch puts each pulse on the line that made
// it. The beam is blanked for longer than that between lines.
const lag_tolerance = 16

// Returns none if the frame needs a full scan. That includes any frame in which the pen doesn't see
// the flat arm.
pub inline fn scan(
  artwork: Artwork,
  solid: Solid,
  center: Pixel,
  passage: Passage,
  delay: Delay,
  setting: Setting,
  edit is_settled: Bool,
) -> Pulses? {
  if passage.spots.size != near_ms or setting.timed_line != center.y { return none }
  top = passage.first_line(0)
  flat_row = center.y - top
  is_usual = (0 <= flat_row < near_ms * lines_per_ms)
    & (top + near_ms * lines_per_ms <= tube.bottom + 1)
    & (tube.left + upright_reach <= center.x <= tube.right - upright_reach)
    & ((setting.lag.half_dots - 2 * delay).abs() <= 2 * lag_tolerance)
  if not is_usual { return none }

  // These have a bit for each line of the passage.
  var pulsing = u64(0), doubtful = u64(0)
  for index in 0..near_ms {
    spot = passage.spots[index]
    (across, down) = (spot.x - center.x * fine, spot.y - center.y * fine)
    if not (-reach <= across <= reach and -reach <= down <= reach) { return none }

    rows = cross_tables.upright(across, down, solid.has(spot))
    skipped = (passage.first_line(index) - (spot.y >> 3) + rows_above + 32).clamp(0, 63)
    pulsing |= (((u64(rows.sure) << 32) >> skipped) & 0xffff) << (index * lines_per_ms)
    doubtful |= (((u64(rows.doubtful) << 32) >> skipped) & 0xffff) << (index * lines_per_ms)
  }

  flat_bit = u64(1) << flat_row
  pulsing |= flat_bit
  doubtful &= ~flat_bit
  while doubtful != 0 {
    row = masks.first_set_bit(doubtful)
    doubtful = masks.clear_first_set_bit(doubtful)
    match line.under_cross(artwork, center, passage.spots[row / lines_per_ms], top + row) {
      (:pulse(_), _) => pulsing |= u64(1) << row
      (:dark, has_blank) => is_settled &= not has_blank
      (:unknown, _) => return none
    }
  }

  spot = passage.spots[flat_row / lines_per_ms]
  flat = try flat_pulse(artwork, solid, center, spot, edit is_settled)
  start = Pixel { x: spot.view().left, y: center.y }.dot() + delay
  Pulses {
    count: pulsing.count_ones(),
    first_line: top + pulsing.trailing_zeros(),
    last_line: top + pulsing.bit_width() - 1,
    timed: Pulse { rise: start + flat.rise, fall: start + flat.fall },
  }
}

inline fn flat_pulse(
  artwork: Artwork,
  solid: Solid,
  center: Pixel,
  spot: Spot,
  edit is_settled: Bool,
) -> Pulse? {
  (across, down) = (spot.x - center.x * fine, spot.y - center.y * fine)
  flat = cross_tables.flat(across, down, solid.has(spot))
  view = spot.view()
  is_in_table = (-flat_reach <= across <= flat_reach)
    & (view.left >= tube.left)
    & (view.right <= tube.right)
    & (view.top >= tube.top)
  longest = Pulse { rise: flat.rise, fall: flat.fall }
  if is_in_table & flat.is_sure { return longest }

  (:pulse(pulse), has_blank) = line.under_cross(artwork, center, spot, center.y) else return none
  is_settled &= (not has_blank) | (is_in_table & (pulse == longest))
  pulse
}
