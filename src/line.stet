// Runs the sensor through a single line of the pen's view.
import masks
import ./artwork { Artwork }
import ./latch { Pulse }
import ./pen { Spot }
import ./phosphor { afterglow, flash_dots }
import ./raster { Pixel, fine, lines_per_ms, tube }
import ./overlay { arm_length, upright_reach }
import ./sensor { light_shift, trigger_level }

// Counting from the view's first column, every pulse has ended by this dot.
pub const dots = 32

// How hard each column of the view is struck, times the pen's sensitivity to it.
pub type Strikes = [i16; dots]

// Returns the line's pulse, in dots from the view's first column. `glow` is the light from the rows
// above, before `light_shift`, and `level` is the photocell's as the beam arrives.
pub inline fn time_pulse(strikes: Strikes, glow: Int, level: Int) -> Pulse? {
  var levels = [i16(0); dots], now = level, flashing = 0, steady = glow
  for dot in 0..dots {
    faded = if dot >= flash_dots { Int(strikes[dot - flash_dots]) * afterglow[0] } else { 0 }

    // Every flashing pixel halves with each dot, so their sum does too.
    flashing = (flashing >> 1) +% Int(strikes[dot]) * phosphor.peak -% faded
    steady +%= faded
    now = (3 *% now +% ((steady +% flashing) >> light_shift)) >> 2
    levels[dot] = i16.wrap(now)
  }

  rise = masks.bitmask_x32(dot => levels[dot] >= trigger_level(false)).trailing_zeros()
  if rise == dots { return none }
  is_low = masks.bitmask_x32(dot => levels[dot] < trigger_level(true))
  Pulse { rise, fall: rise + (is_low >> rise).trailing_zeros() }
}

// What the pen makes of one line of a cross.
pub type Outcome =
  | dark
  | pulse(Pulse)  // In dots from the view's first column.
  | unknown       // It depends on the level that the lines before left the photocell at.

// The upright has to be on the tube, and the pen so near that it can't see the end of an arm.
// Also returns whether more ink could reach the sensor on this line.
pub simd fn under_cross(artwork: Artwork, center: Pixel, spot: Spot, y: Int) -> (Outcome, Bool) {
  view = spot.view()
  top = y - (lines_per_ms - 1)
  var inked = [u32(0); lines_per_ms]
  has_blank = artwork.copy_ink(view, top, edit inked)
  upright = view.bits_of(center.around(upright_reach, 0))
  flat_arm = view.bits_of(center.around(arm_length, 0).overlap(tube))

  var across_squared = [i16(0); dots]
  left_across = i16(view.left * fine - spot.x)
  for column in 0..dots {
    across = min(left_across +% i16(column * fine), 128)
    across_squared[column] = across *% across
  }

  var strikes = [i16(0); dots], glows = [i16(0); dots]
  for row in max(max(top, view.top), tube.top)..=y {
    bright = if row == center.y { flat_arm } else { upright }
    down = i16(row * fine - spot.y)
    strikes = strike(across_squared, down *% down, inked[row - top], bright)
    weight = if row < y { i16(afterglow[y - row]) } else { 0 }
    for column in 0..dots { glows[column] +%= strikes[column] *% weight }
  }

  var glow = i32(0)
  for column in 0..dots { glow +%= i32(glows[column]) }
  level = glow >> light_shift
  pulse = time_pulse(strikes, glow, level)

  // The level is exactly the glow if the pen saw the upright on the line before, from this spot.
  is_level_known =
    y % lines_per_ms != 0 and spot.sensitivity_to(Pixel { x: center.x, y: y - 1 }) > 0
  lowest = max(sensor.settled(0, level), 0)
  if not is_level_known and lowest < level and time_pulse(strikes, glow, lowest) != pulse {
    return (:unknown, has_blank)
  }

  (if pulse is some(timed) { :pulse(timed) } else { :dark }, has_blank)
}

inline fn strike(
  across_squared: [i16; dots],
  down_squared: i16,
  inked: u32,
  bright: u32,
) -> Strikes {
  var strikes = [i16(0); dots]
  for half in 0..2 {
    (ink_half, bright_half) = (u16.wrap(inked >> (16 * half)), u16.wrap(bright >> (16 * half)))
    for lane in 0..16 {
      bit = u16(1) << lane
      sensitivity = pen.sensitivity(across_squared[16 * half + lane] +% down_squared)
      strikes[16 * half + lane] =
        phosphor.driven(sensitivity, ink_half & bit != 0, bright_half & bit != 0)
    }
  }

  strikes
}
