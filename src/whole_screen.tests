// The sensor under the light of the whole screen, with no window around the pen and no tables. It's
// quick enough to compare whole scripts with. scan.tests checks it against a slower one, which adds
// up every lit pixel's glow on every dot.
import ./artwork { Artwork }
import ./latch { Pulse }
import ./overlay { Overlay }
import ./pen { Pose }
import ./phosphor { afterglow }
import ./raster { Pixel, tube }
import ./sensor { Delay }

// Returns how hard the beam strikes a pixel.
pub fn drive(artwork: Artwork, overlay: Overlay, pixel: Pixel) -> Int {
  if run_of(overlay, pixel.y) is some(run) and run.left <= pixel.x <= run.right { return 8 }
  if artwork.has_ink(pixel) { 1 } else { 0 }
}

// A row of the screen as the pen sees it: how hard each dot of its line strikes, times the pen's
// sensitivity there. It's empty if the pen is too far above or below to see any of it.
fn seen_row(artwork: Artwork, overlay: Overlay, pose: Pose, y: Int) -> List<Int> {
  down = y * 8 - pose.point.y
  if pose.is_covered or not (-16 <= y < 256) or sensitivity(0, down) == 0 { return [] }
  var row = List.filled(448, 0)
  for x in -16..336 {
    seen = sensitivity(x * 8 - pose.point.x, down)
    if seen > 0 { row[x + 64] = seen * drive(artwork, overlay, Pixel { x, y }) }
  }

  row
}

fn sensitivity(across: Int, down: Int) -> Int {
  if across.abs() > 1 << 30 or down.abs() > 1 << 30 { return 0 }
  ((7424 - across * across - down * down) / 128).clamp(0, 16)
}

pub fn pulses(artwork: Artwork, overlay: Overlay, poses: [Pose], delay: Delay) -> List<Pulse> {
  var sensor = Sensor(delay)
  for ms, pose in poses {
    // These are the rows that the beam strikes, after the sixteen above them.
    rows = List.filled_by(32, index => seen_row(artwork, overlay, pose, 16 * ms - 32 + index))
    totals = rows.map(row => row.sum())
    if totals.sum() == 0 {
      sensor.hold(0, (ms + 1) * 16 * 448)
      continue
    }

    for line in 0..16 {
      var steady = 0
      for above in 1..16 { steady += totals[16 + line - above] * afterglow[above] }

      // A pixel halves on each of ten dots, and then glows for the rest of the line.
      var flashes = [0; 448], fading = [0; 448]
      for dot, strength in rows[16 + line] {
        if strength == 0 { continue }
        for age in 0..10 { flashes[dot + age] += strength * (65536 >> age) }
        fading[dot + 10] = strength * afterglow[0]
      }

      for dot in 0..448 {
        steady += fading[dot]
        sensor.tick((steady + flashes[dot]) / 4096)
      }
    }
  }

  sensor.finish()
}

// The pixels of one row from `left` to `right`, including both.
data Run { left: Int, right: Int }

// Returns the part of row y that's lit. No overlay has two runs in a row.
fn run_of(overlay: Overlay, y: Int) -> Run? {
  run = match overlay {
    :dash(center) if y == center.y => run_around(center.x, 3)
    :cross(center) if y == center.y => run_around(center.x, 22)
    :cross(center) if (y - center.y).abs() <= 22 => run_around(center.x, 1)
    :flash(area) if area.top <= y <= area.bottom => Run { left: area.left, right: area.right }
    :dark | :dash(_) | :cross(_) | :flash(_) => return none
  }

  // The beam is blanked outside the tube.
  visible = Run { left: max(run.left, tube.left), right: min(run.right, tube.right) }
  if tube.top <= y <= tube.bottom and visible.left <= visible.right { visible } else { none }
}

fn run_around(x: Int, reach: Int) -> Run { Run { left: x - reach, right: x + reach } }

// The sensor through one frame, which it starts in the dark.
pub data Sensor {
  delay: Delay,
  now: Int = 0,
  level: Int = 0,
  rise: Int? = none,  // When the trigger turned on, if it's on.
  pulses: List<Pulse> = [],
}

pub fn Sensor.new(delay: Delay) -> Sensor { Sensor { delay } }

// Runs one dot, in which the photocell moves a quarter of the way to the light that it receives.
pub fn Sensor.tick(edit self, light: Int) {
  @level += @change(light)
  if @rise is some(rise) {
    if @level < 819 {
      @pulses.push(Pulse { rise: rise + @delay, fall: @now + @delay })
      @rise = none
    }
  } else if @level >= 1024 {
    @rise = @now
  }

  @now += 1
}

// Runs every dot before `end` under a steady light. Once the photocell has settled, a tick changes
// nothing but the time, so the rest are skipped.
pub fn Sensor.hold(edit self, light: Int, end: Int) {
  require @now <= end

  while @now < end and @change(light) != 0 { @tick(light) }
  @now = end
}

// Returns the pulses as they reach the latch.
pub fn Sensor.finish(take self) -> List<Pulse> {
  require @rise is none

  @pulses
}

fn Sensor.change(self, light: Int) -> Int { (light - @level) >> 2 }
