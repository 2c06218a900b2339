// Runs the sensor through a single line of the pen's view.
import ./artwork { Artwork, Strip }
import ./latch { Pulse }
import ./pen { Spot, Square }
import ./phosphor { Strength, afterglow, flash_dots }
import ./raster { Pixel, lines_per_ms, tube }
import ./overlay { upright_reach }
import ./sensor { light_shift, trigger_level }

// Counting from the view's first column, every pulse has ended by this dot.
pub const dots = 32

// How hard each column of the view is struck, times the pen's sensitivity to it.
pub type Strikes = [Strength; dots]

type Level = Int where -(1 << 16) <= it <= 1 << 16
type Flashing = Int where -(1 << 24) <= it <= 1 << 24

// Passes the photocell's level on each of the first dots to `visit`. `glow` is the light from the
// rows above, before `light_shift`, and `level` is the photocell's as the beam arrives.
inline fn run(strikes: Strikes, glow: Int, level: Int, end: Int, visit: fn(Int, Int)) {
  require end <= dots, 0 <= glow < 1 << 24, 0 <= level < 1 << 16

  // Every flashing pixel halves with each dot, so their sum does too.
  var now: Level = level, flashing: Flashing = 0, steady = glow
  for dot in 0..flash_dots {
    flashing = (flashing >> 1) + Int(strikes[dot]) * phosphor.peak
    now = (3 * now + ((steady + flashing) >> light_shift)) >> 2
    visit(dot, now)
  }

  for dot in flash_dots..end {
    faded = Int(strikes[dot - flash_dots]) * afterglow[0]
    flashing = (flashing >> 1) + (Int(strikes[dot]) * phosphor.peak - faded)
    steady += faded
    now = (3 * now + ((steady + flashing) >> light_shift)) >> 2
    visit(dot, now)
  }
}

// Returns the line's pulse, in dots from the view's first column.
pub fn time_pulse(strikes: Strikes, glow: Int, level: Int) -> Pulse? {
  var rise = dots, length = 0, is_on = false
  run(strikes, glow, level, dots, (dot, now) => {
    is_on = now >= trigger_level(is_on)
    if is_on { (rise, length) = (min(rise, dot), length + 1) }
  })

  if length > 0 { Pulse { rise, fall: rise + length } } else { none }
}

// Whether the trigger turns on before this dot.
inline fn turns_on(strikes: Strikes, glow: Int, level: Int, end: Int) -> Bool {
  var highest = 0
  run(strikes, glow, level, end, (_, now) => { highest = max(highest, now) })
  highest >= trigger_level(false)
}

// The light that one line of a cross gives the pen.
pub data Light {
  strikes: Strikes,
  glow: Int,
  lowest_level: Int,  // As the beam arrives, the level is from this up to the glow's.
  has_blank: Bool,    // Whether more ink could add to it.
}

// The weight of a row in the glow, by how far above the line it is.
const weights: List<i16> =
  List.filled_by(lines_per_ms, above => if above == 0 { 0 } else { i16(afterglow[above]) })

// The upright has to be on the tube, and the pen so near that it can't see the end of an arm.
pub inline fn Light.under_cross(artwork: Artwork, center: Pixel, spot: Spot, y: Int) -> Light {
  require tube.has(center), tube.top <= y <= tube.bottom

  view = spot.view()
  strip = Strip.of(view)
  upright = view.bits_of(center.around(upright_reach, 0))
  flat_arm = view.bits_of(tube)

  (across_squared, down_squared) = (pen.squares_from(spot.x), pen.squares_from(spot.y))
  var strikes: Strikes = [0; dots], glows = [i16(0); dots], blanks = u32(0)
  for above in reverse 0..min(y + 1 - max(view.top, tube.top), lines_per_ms) {
    row = y - above
    inked = artwork.ink_in(strip, row, edit blanks)
    strikes = strike(
      across_squared,
      down_squared[row - view.top],
      inked,
      if row == center.y { flat_arm } else { upright },
    )
    for column in 0..dots { glows[column] += strikes[column] * weights[above] }
  }

  var glow = i32(0)
  for column in 0..dots { glow += i32(glows[column]) }
  level = Int(glow >> light_shift)

  // The level is exactly the glow if the pen saw the upright on the line before, from this spot.
  is_level_known =
    y % lines_per_ms != 0 and spot.sensitivity_to(Pixel { x: center.x, y: y - 1 }) > 0
  lowest_level = if is_level_known { level } else { max(sensor.settled(0, level), 0) }
  Light { strikes, glow, lowest_level, has_blank: blanks != 0 }
}

pub inline fn Light.is_level_known(self) -> Bool { @lowest_level == @glow >> light_shift }

// Returns none if there's no pulse, or if it depends on what the level is.
pub inline fn Light.pulse(self) -> Pulse? {
  pulse = time_pulse(@strikes, @glow, @glow >> light_shift)
  if @is_level_known() or time_pulse(@strikes, @glow, @lowest_level) == pulse {
    pulse
  } else {
    none
  }
}

// Whether a line whose upright is in this column makes a pulse, or none if that depends on the
// level. From three dots after the upright, the light is too dim to start one.
pub inline fn Light.has_pulse(self, column: Int) -> Bool? {
  end = column + upright_reach + 3
  if turns_on(@strikes, @glow, @lowest_level, end) { return true }
  if @is_level_known() or not turns_on(@strikes, @glow, @glow >> light_shift, end) {
    false
  } else {
    none
  }
}

inline fn strike(
  across_squared: [Square; dots],
  down_squared: Square,
  inked: u32,
  bright: u32,
) -> Strikes {
  var strikes: Strikes = [0; dots]
  for half in 0..2 {
    (ink_half, bright_half) = (u16.wrap(inked >> (16 * half)), u16.wrap(bright >> (16 * half)))
    for lane in 0..16 {
      bit = u16(1) << lane
      sensitivity = pen.sensitivity(across_squared[16 * half + lane] + down_squared)
      strikes[16 * half + lane] =
        phosphor.driven(sensitivity, ink_half & bit != 0, bright_half & bit != 0)
    }
  }

  strikes
}
