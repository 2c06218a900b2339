// Sweeps the beam over one frame, and latches the sensor's pulses.
//
// A frame has 143,360 dots, but the pen sees only a small window of the screen. So light is worked
// out just for that window, and only while it glows. The pulses are exactly those of the plain
// version in scan.tests, which lights the whole screen and visits every dot.
import ./artwork { Artwork }
import ./latch { Pulse, Pulses, Setting }
import ./overlay { Overlay, Run }
import ./pen { Passage, view_reach }
import ./phosphor { afterglow, flash_dots }
import ./raster { Pixel, Point, fine, first_x, first_y, lines_per_ms, tube }
import ./sensor { Delay, Sensor }

const window_rows = 2 * view_reach + 1
const window_columns = 2 * view_reach + 1

// A row is padded to a whole number of vectors.
const lanes = 32

// A fully lit screen gives the sensor its full light: sensitivity 16, times drive 8, times twice
// the peak, is 2^24.
const light_shift = 12

// How far a Point is from the center of its nearest pixel.
type Offset = Int where -fine / 2 <= it < fine / 2

// The pixels around the pen. Each holds its drive times the pen's sensitivity to it.
type Window {
  left: Int,
  top: Int,
  rows: [[u8; lanes]; window_rows] = [[0; lanes]; window_rows],
  row_totals: [u16; window_rows] = [0; window_rows],
  lit_columns: [u32; window_rows] = [0; window_rows],  // A bit for each pixel that's struck.
}

pub fn scan(
  artwork: Artwork,
  overlay: Overlay,
  passage: Passage,
  delay: Delay,
  setting: Setting,
) -> Pulses? {
  var latched: Pulses? = none
  for pulse in every_pulse(artwork, overlay, passage, delay) { setting.latch(edit latched, pulse) }
  latched
}

fn every_pulse(artwork: Artwork, overlay: Overlay, passage: Passage, delay: Delay) -> List<Pulse> {
  var sensor = Sensor(delay)
  sensor.hold(0, line_start(first_y + passage.first_ms * lines_per_ms))
  for index, spot in passage.spots {
    first_line = first_y + (passage.first_ms + index) * lines_per_ms
    end_line = first_line + lines_per_ms
    if not may_see_light(spot.point().nearest_pixel(), first_line, end_line) {
      sensor.hold(0, line_start(end_line))
      continue
    }

    window = window_at(spot.point(), artwork, overlay, first_line, end_line)
    for y in first_line..end_line { window.sweep_line(y, edit sensor) }
  }

  sensor.finish()
}

// Whether any pixel near the pen can be glowing while the beam is on these lines.
fn may_see_light(center: Pixel, first_line: Int, end_line: Int) -> Bool {
  tube.left - view_reach <= center.x <= tube.right + view_reach
    and center.y - view_reach < end_line
    and center.y + view_reach > first_line - afterglow.size
}

// Fills in just the rows that can be glowing while the beam is on these lines.
simd fn window_at(
  point: Point,
  artwork: Artwork,
  overlay: Overlay,
  first_line: Int,
  end_line: Int,
) -> Window {
  center = point.nearest_pixel()
  var window = Window { left: center.x - view_reach, top: center.y - view_reach }
  off_center = Offset(point.x - center.x * fine)

  var across_squared = [u16(0); lanes]
  for column in 0..lanes {
    across = (column - view_reach) * fine - off_center
    across_squared[column] = u16(across * across)
  }

  first_row = max(first_line - afterglow.size + 1 - window.top, 0)
  for row in first_row..min(end_line - window.top, window_rows) {
    y = window.top + row
    bright = if overlay.run(y) is some(run) { run_bits(run, window.left) } else { 0 }
    inked = artwork.ink_bits(Pixel { x: window.left, y })
    if bright | inked == 0 { continue }

    down = y * fine - point.y
    down_squared = u16(down * down)
    var total = u16(0)
    for column in 0..lanes {
      bit = u32(1) << column
      dim_drive: i32 = if inked & bit != 0 { phosphor.ink_drive } else { 0 }
      drive: i32 = if bright & bit != 0 { phosphor.overlay_drive } else { dim_drive }
      seen = u8(drive * pen.sensitivity(i32(across_squared[column]) + i32(down_squared)))
      window.rows[row][column] = seen
      total += seen
    }

    window.row_totals[row] = total
    window.lit_columns[row] = bright | inked
  }

  window
}

// Returns a bit for each column of the window that's in the run.
fn run_bits(run: Run, left: Int) -> u32 {
  first = (run.left - left).clamp(0, window_columns)
  end = (run.right + 1 - left).clamp(first, window_columns)
  (u32(1) << end) - (u32(1) << first)
}

// Runs the sensor through line y. The light is steady except while lit pixels are flashing.
inline fn Window.sweep_line(self, y: Int, edit sensor: Sensor) {
  row = y - @top
  var steady = 0
  for above in max(row - afterglow.size + 1, 0)..min(row, window_rows) {
    steady += @row_totals[above] * afterglow[row - above]
  }

  if 0 <= row < window_rows and @row_totals[row] > 0 {
    first = @lit_columns[row].trailing_zeros()
    sensor.hold(steady >> light_shift, Pixel { x: @left + first, y }.dot())

    // Every flashing pixel halves with each dot, so their sum does too.
    var flashing = 0
    for column in first..@lit_columns[row].bit_width() + flash_dots {
      struck = if column < lanes { Int(@rows[row][column]) } else { 0 }
      faded = if column >= flash_dots { Int(@rows[row][column - flash_dots]) } else { 0 }
      flashing = (flashing >> 1) + struck * phosphor.peak - faded * afterglow[0]
      steady += faded * afterglow[0]
      sensor.tick((steady + flashing) >> light_shift)
    }
  }

  sensor.hold(steady >> light_shift, line_start(y + 1))
}

fn line_start(y: Int) -> Int { Pixel { x: first_x, y }.dot() }
