// Runs the beam through the sixteen lines of one millisecond, side by side, with a line in each
// lane. Light is calculated only in the 23 by 23 pixels around the pen, which hold all that it
// sees.
//
// Lines depend on each other in two ways. One is the afterglow of the rows above, which is added up
// first. The other is the photocell's level, which has settled long before the beam reaches the
// pen.
import masks
import ./artwork { Artwork, Strip }
import ./latch { Pulse }
import ./line { dots }
import ./overlay { Overlay }
import ./pen { Spot, Square, out_of_sight, view_size }
import ./phosphor { Strength, afterglow, flash_dots }
import ./raster { Pixel, Rectangle, fine, lines_per_ms, tube }
import ./sensor { light_shift }

const lines = lines_per_ms

// The band's lines, after as many above them, which may still be glowing.
const rows = 2 * lines

// How hard each column of the view is struck on each line, times the pen's sensitivity to it.
type Strikes = [[Strength; lines]; view_size]

// The ranges of what's in the lanes, none of which can overflow 16 bits on the way to another.
type Flash = i16 where -128 <= it <= 4096
type Glow = i16 where 0 <= it < 1 << 14
type Level = i16 where -256 <= it <= 8192

// Whether the overlay strikes the view on these lines. Nothing else can make a pulse.
pub inline fn is_bright(overlay: Overlay, view: Rectangle, first_line: Int) -> Bool {
  swept = view.rows(first_line, first_line + lines - 1)
  overlay.parts().any(part => not part.overlap(swept).is_empty())
}

// Passes each pulse to `visit`, and takes the photocell's level to the end of the band. Clears
// `is_settled` if the pen can see a blank pixel that the overlay doesn't hide.
pub inline fn sweep(
  artwork: Artwork,
  overlay: Overlay,
  spot: Spot,
  first_line: Int,
  edit level: Int,
  edit is_settled: Bool,
  visit: fn(Pulse),
) {
  view = spot.view()
  if view.rows(first_line - lines + 1, first_line + lines - 1).is_empty() {
    level = 0
    return
  }

  var strikes: Strikes = [[0; lines]; view_size], totals = [i16(0); rows]
  var inked = [u32(0); rows], blanks = u32(0)
  if overlay.parts()[0].overlap(view) != view.overlap(tube) {
    (strip, top) = (Strip.of(view), first_line - lines)
    for row in max(view.top - top, 0)..min(view.bottom + 1 - top, rows) {
      inked[row] = artwork.ink_in(strip, top + row, edit blanks)
    }
  }

  is_settled &= blanks == 0
  strike(inked, overlay, spot, first_line - lines, edit strikes, edit totals)

  var glow: [Glow; lines] = [0; lines], levels: [Level; lines] = [0; lines]
  settle(totals, edit level, edit glow, edit levels)
  if not is_bright(overlay, view, first_line) { return }

  (rises, falls) = time_pulses(strikes, glow, levels)
  var pulsing = u64(masks.bitmask_x16(line => falls[line] > 0))
  while pulsing != 0 {
    line = masks.first_set_bit(pulsing)
    pulsing = masks.clear_first_set_bit(pulsing)
    start = Pixel { x: view.left, y: first_line + line }.dot()
    visit(Pulse { rise: start + rises[line], fall: start + falls[line] })
  }
}

inline fn strike(
  inked: [u32; rows],
  overlay: Overlay,
  spot: Spot,
  top: Int,
  edit strikes: Strikes,
  edit totals: [i16; rows],
) {
  view = spot.view()
  var bright = [u32(0); rows]
  for part in overlay.parts() {
    seen = part.overlap(view)
    if seen.is_empty() { continue }
    bits = view.bits_of(seen)
    (first, last) = (i32(seen.top - top), i32(seen.bottom - top))
    for row in 0..rows {
      bright[row] |= if first <= i32(row) <= last { bits } else { 0 }
    }
  }

  // A lane has room for only sixteen columns' bits.
  var ink_halves = [[u16(0); rows]; 2], bright_halves = [[u16(0); rows]; 2]
  for half in 0..2 {
    for row in 0..rows {
      ink_halves[half][row] = u16.wrap(inked[row] >> (16 * half))
      bright_halves[half][row] = u16.wrap(bright[row] >> (16 * half))
    }
  }

  var down_squared: [Square; rows] = [0; rows]
  top_down = i16(top * fine - spot.y)
  for row in 0..rows {
    down = (top_down + i16(row * fine)).clamp(-out_of_sight, out_of_sight)
    down_squared[row] = down * down
  }

  across_squared = pen.squares_from(spot.x)
  for column in 0..view_size {
    bit = u16(1) << (column % 16)
    var strengths: [Strength; rows] = [0; rows]
    for row in 0..rows {
      sensitivity = pen.sensitivity(across_squared[column] + down_squared[row])
      is_inked = ink_halves[column / 16][row] & bit != 0
      strengths[row] =
        phosphor.driven(sensitivity, is_inked, bright_halves[column / 16][row] & bit != 0)
      totals[row] += strengths[row]
    }

    for line in 0..lines { strikes[column][line] = strengths[lines + line] }
  }
}

// Finds the afterglow on each line, in 64ths, and the photocell's level as the beam reaches the
// view.
inline fn settle(
  totals: [i16; rows],
  edit level: Int,
  edit glow: [Glow; lines],
  edit levels: [Level; lines],
) {
  var sums = [i32(0); lines]
  for above in 1..lines {
    for line in 0..lines {
      sums[line] += i32(totals[lines + line - above]) * i32(afterglow[above])
    }
  }

  for line in 0..lines { glow[line] = i16(sums[line] >> (light_shift - 6)) }

  // The glow only fades from line to line, and a row that's struck leaves the level above it. So
  // the level is exactly the glow, unless it was low as the band began and nothing has been struck
  // since.
  start = i16(sensor.settled(level, glow[0] >> 6))
  first_struck = masks.bitmask_x16(line => totals[lines + line] > 0).trailing_zeros()
  for line in 0..lines {
    levels[line] = if line <= first_struck { min(start, glow[line] >> 6) } else { glow[line] >> 6 }
  }

  last_glow = (Int(glow[lines - 1]) + totals[rows - 1]) >> 6
  level = if first_struck < lines { last_glow } else { min(start, last_glow) }
}

// Returns the dots on which each line's pulse starts and ends. It ends on 0 if there's none. A line
// has at most one, since the overlay has one run in it, and ink can't keep the trigger on.
//
// A pixel's light is its strength times 16, 8, 4, 2 and 1 on five dots, a 32nd of those on the next
// five, and then a 64th. Adding those up separately keeps every number within sixteen bits.
inline fn time_pulses(
  strikes: Strikes,
  start_glow: [Glow; lines],
  start_levels: [Level; lines],
) -> ([i16; lines], [i16; lines]) {
  var flashes: [[Flash; lines]; dots] = [[0; lines]; dots], flash: [Flash; lines] = [0; lines]
  var glow: [Glow; lines] = start_glow, levels: [Level; lines] = start_levels
  var is_on = [i16(0); lines]
  var rises = [i16(0); lines], falls = [i16(0); lines]
  for dot in 0..dots {
    for line in 0..lines {
      struck = if dot < view_size { strikes[dot][line] } else { 0 }
      dimmed = if 5 <= dot < view_size + 5 { strikes[dot - 5][line] } else { 0 }
      dim_flash = if dot >= 5 { flashes[dot - 5][line] } else { 0 }
      glow[line] += if dot >= flash_dots { strikes[dot - flash_dots][line] } else { 0 }
      flash[line] = ((flash[line] - dimmed) >> 1) + 16 * struck
      flashes[dot][line] = flash[line]

      light = flash[line] + ((2 * dim_flash + glow[line]) >> 6)
      levels[line] += (light - levels[line]) >> 2
      is_on[line] = if levels[line] >= sensor.trigger_level(is_on[line] != 0) { -1 } else { 0 }
      rises[line] = if falls[line] == 0 { i16(dot) } else { rises[line] }
      falls[line] = if is_on[line] != 0 { i16(dot + 1) } else { falls[line] }
    }
  }

  (rises, falls)
}

expect phosphor.peak >> light_shift == 16 and afterglow[0] << 6 == 1 << light_shift
expect flash_dots == 10 and afterglow.size == lines
