// Sweeps the beam over one frame, and latches the sensor's pulses.
//
// A frame has 143,360 dots, but the pen sees only a small window of the screen. So light is worked
// out just for that window, and only while it matters. What's latched is exactly what the plain
// version in whole_screen.tests gives.
import ./artwork { Artwork }
import ./band
import ./cross
import ./latch { Lag, Pulse, Pulses, Setting }
import ./overlay { Overlay }
import ./pen { Passage }
import ./raster { Pixel, dots_per_line, first_y }
import ./sensor { Delay }
import ./solid { Solid }

// Clears `is_settled` unless the result would be the same with any amount of further ink.
pub inline fn scan(
  artwork: Artwork,
  solid: Solid,
  overlay: Overlay,
  passage: Passage,
  delay: Delay,
  setting: Setting,
  edit is_settled: Bool,
) -> Pulses? {
  claim if passage.is_blind() { result is none }

  if overlay is :cross(center)
      and setting.timed_line == center.y
      and scan_by_tables(artwork, solid, center, passage, delay, setting.lag, edit is_settled)
        is some(pulses) {
    return pulses
  }

  if overlay is :dark { return none }
  prompt = Setting { ..setting, lag: setting.lag.without(delay) }
  (try scan_bands(artwork, overlay, passage, prompt, edit is_settled)).delayed(delay)
}

// The same for a cross whose flat arm is to be timed. It returns none unless the tables cover it.
pub inline fn scan_by_tables(
  artwork: Artwork,
  solid: Solid,
  center: Pixel,
  passage: Passage,
  delay: Delay,
  lag: Lag,
  edit is_settled: Bool,
) -> Pulses? {
  if not lag.without(delay).keeps_lines() { return none }
  (try cross.scan(artwork, solid, center, passage, edit is_settled)).latched().delayed(delay)
}

simd fn scan_bands(
  artwork: Artwork,
  overlay: Overlay,
  passage: Passage,
  setting: Setting,
  edit is_settled: Bool,
) -> Pulses? {
  claim if passage.is_blind() { result is none }

  var latched: Pulses? = none
  sweep_bands(
    artwork,
    overlay,
    passage,
    edit is_settled,
    pulse => setting.latch(edit latched, pulse),
  )
  latched
}

// A pulse as it reaches the latch, and the row that caused it. A row causes at most one.
pub data RowPulse { row: Int, pulse: Pulse }

// Returns all of a frame's pulses in order, including those that the latch only counts.
pub simd fn list_pulses(
  artwork: Artwork,
  overlay: Overlay,
  passage: Passage,
  delay: Delay,
) -> List<RowPulse> {
  claim if passage.is_blind() { result.is_empty() }

  var pulses = List<RowPulse>(), is_settled = true
  sweep_bands(artwork, overlay, passage, edit is_settled, pulse => {
    pulses.push(RowPulse { row: first_y + pulse.rise / dots_per_line, pulse: pulse.delayed(delay) })
  })

  pulses
}

// Passes each pulse to `visit`, as it leaves the trigger.
inline fn sweep_bands(
  artwork: Artwork,
  overlay: Overlay,
  passage: Passage,
  edit is_settled: Bool,
  visit: fn(Pulse),
) {
  var end = passage.spots.size
  while end > 0
      and not band.is_bright(overlay, passage.spots[end - 1].view(), passage.first_line(end - 1)) {
    end -= 1
  }

  var level = 0
  for index, spot in passage.spots[..end] {
    band.sweep(
      artwork,
      overlay,
      spot,
      passage.first_line(index),
      edit level,
      edit is_settled,
      visit,
    )
  }
}
