// The scan as it was before it was tuned. It's slow, but quick enough to compare whole scripts
// with. scan.tests checks it against a slower one that lights the whole screen.
import ./artwork { Artwork }
import ./latch { Pulse }
import ./overlay { Overlay }
import ./pen { Pose, view_reach }
import ./phosphor { afterglow, flash_dots }
import ./raster { Pixel, Point, fine, first_x, first_y, lines_per_ms, tube }
import ./sensor { Delay }

const window_rows = 2 * view_reach + 1
const window_columns = 2 * view_reach + 1

// A row is padded to a whole number of vectors.
const lanes = 32

// A fully lit screen gives the sensor its full light: sensitivity 16, times drive 8, times twice
// the peak, is 2^24.
const light_shift = 12

// How far a Point is from the center of its nearest pixel.
type Offset = Int where -fine / 2 <= it < fine / 2

// The pixels around the pen. Each holds its drive times the pen's sensitivity to it.
type Window {
  left: Int,
  top: Int,
  rows: [[u8; lanes]; window_rows] = [[0; lanes]; window_rows],
  row_totals: [u16; window_rows] = [0; window_rows],
  lit_columns: [u32; window_rows] = [0; window_rows],  // A bit for each pixel that's struck.
}

// Returns every pulse of a frame. It lights a window around the pen, and ticks through each dot on
// which the light or the level changes.
pub fn pulses(artwork: Artwork, overlay: Overlay, poses: [Pose], delay: Delay) -> List<Pulse> {
  var sensor = Sensor(delay)
  for ms, pose in poses {
    first_line = first_y + ms * lines_per_ms
    end_line = first_line + lines_per_ms
    if pose.is_covered or not may_see_light(pose.point.nearest_pixel(), first_line, end_line) {
      sensor.hold(0, line_start(end_line))
      continue
    }

    window = window_at(pose.point, artwork, overlay, first_line, end_line)
    for y in first_line..end_line { window.sweep_line(y, edit sensor) }
  }

  sensor.finish()
}

// Whether any pixel near the pen can be glowing while the beam is on these lines.
fn may_see_light(center: Pixel, first_line: Int, end_line: Int) -> Bool {
  tube.left - view_reach <= center.x <= tube.right + view_reach
    and center.y - view_reach < end_line
    and center.y + view_reach > first_line - afterglow.size
}

// Fills in just the rows that can be glowing while the beam is on these lines.
fn window_at(
  point: Point,
  artwork: Artwork,
  overlay: Overlay,
  first_line: Int,
  end_line: Int,
) -> Window {
  center = point.nearest_pixel()
  var window = Window { left: center.x - view_reach, top: center.y - view_reach }
  off_center = Offset(point.x - center.x * fine)

  var across_squared = [u16(0); lanes]
  for column in 0..lanes {
    across = (column - view_reach) * fine - off_center
    across_squared[column] = u16(across * across)
  }

  first_row = max(first_line - afterglow.size + 1 - window.top, 0)
  for row in first_row..min(end_line - window.top, window_rows) {
    y = window.top + row
    bright = if run_of(overlay, y) is some(run) { run_bits(run, window.left) } else { 0 }
    var inked = u32(0)
    for column in 0..window_columns {
      inked |= u32(artwork.has_ink(Pixel { x: window.left + column, y })) << column
    }

    if bright | inked == 0 { continue }

    down = y * fine - point.y
    down_squared = u16(down * down)
    var total = u16(0)
    for column in 0..lanes {
      bit = u32(1) << column
      dim_drive: i32 = if inked & bit != 0 { phosphor.ink_drive } else { 0 }
      drive: i32 = if bright & bit != 0 { phosphor.overlay_drive } else { dim_drive }
      sensitivity = ((7424 - i32(across_squared[column]) - i32(down_squared)) >> 7).clamp(0, 16)
      seen = u8(drive * sensitivity)
      window.rows[row][column] = seen
      total += seen
    }

    window.row_totals[row] = total
    window.lit_columns[row] = bright | inked
  }

  window
}

// Returns a bit for each column of the window that's in the run.
fn run_bits(run: Run, left: Int) -> u32 {
  first = (run.left - left).clamp(0, window_columns)
  end = (run.right + 1 - left).clamp(first, window_columns)
  (u32(1) << end) - (u32(1) << first)
}

// Runs the sensor through line y. The light is steady except while lit pixels are flashing.
fn Window.sweep_line(self, y: Int, edit sensor: Sensor) {
  row = y - @top
  var steady = 0
  for above in max(row - afterglow.size + 1, 0)..min(row, window_rows) {
    steady += @row_totals[above] * afterglow[row - above]
  }

  if 0 <= row < window_rows and @row_totals[row] > 0 {
    first = @lit_columns[row].trailing_zeros()
    sensor.hold(steady >> light_shift, Pixel { x: @left + first, y }.dot())

    // Every flashing pixel halves with each dot, so their sum does too.
    var flashing = 0
    for column in first..@lit_columns[row].bit_width() + flash_dots {
      struck = if column < lanes { Int(@rows[row][column]) } else { 0 }
      faded = if column >= flash_dots { Int(@rows[row][column - flash_dots]) } else { 0 }
      flashing = (flashing >> 1) + struck * phosphor.peak - faded * afterglow[0]
      steady += faded * afterglow[0]
      sensor.tick((steady + flashing) >> light_shift)
    }
  }

  sensor.hold(steady >> light_shift, line_start(y + 1))
}

fn line_start(y: Int) -> Int { Pixel { x: first_x, y }.dot() }

// The pixels of one row from `left` to `right`, including both.
pub data Run { left: Int, right: Int }

// Returns the part of row y that's lit. No overlay has two runs in a row.
pub fn run_of(overlay: Overlay, y: Int) -> Run? {
  run = match overlay {
    :dash(center) if y == center.y => run_around(center.x, 3)
    :cross(center) if y == center.y => run_around(center.x, 22)
    :cross(center) if (y - center.y).abs() <= 22 => run_around(center.x, 1)
    :flash(area) if area.top <= y <= area.bottom => Run { left: area.left, right: area.right }
    :dark | :dash(_) | :cross(_) | :flash(_) => return none
  }

  // The beam is blanked outside the tube.
  visible = Run { left: max(run.left, tube.left), right: min(run.right, tube.right) }
  if tube.top <= y <= tube.bottom and visible.left <= visible.right { visible } else { none }
}

fn run_around(x: Int, reach: Int) -> Run { Run { left: x - reach, right: x + reach } }

// The sensor through one frame, which it starts in the dark.
pub data Sensor {
  delay: Delay,
  now: Int = 0,
  level: Int = 0,
  rise: Int? = none,  // When the trigger turned on, if it's on.
  pulses: List<Pulse> = [],
}

pub fn Sensor.new(delay: Delay) -> Sensor { Sensor { delay } }

// Runs one dot, in which the photocell moves a quarter of the way to the light that it receives.
pub fn Sensor.tick(edit self, light: Int) {
  @level += @change(light)
  if @rise is some(rise) {
    if @level < 819 {
      @pulses.push(Pulse { rise: rise + @delay, fall: @now + @delay })
      @rise = none
    }
  } else if @level >= 1024 {
    @rise = @now
  }

  @now += 1
}

// Runs every dot before `end` under a steady light. Once the photocell has settled, a tick changes
// nothing but the time, so the rest are skipped.
pub fn Sensor.hold(edit self, light: Int, end: Int) {
  require @now <= end

  while @now < end and @change(light) != 0 { @tick(light) }
  @now = end
}

// Returns the pulses as they reach the latch.
pub fn Sensor.finish(take self) -> List<Pulse> {
  require @rise is none

  @pulses
}

fn Sensor.change(self, light: Int) -> Int { (light - @level) >> 2 }
