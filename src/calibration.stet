// Learns the sensor's lag, while the pen rests near the target.
//
// A round takes two frames. The first times a dash. That's off by a dot or two if the pen saw only
// an end of it, so the second flashes the area to see whether the dash was under the pen, and moves
// it there. The lag is trusted once two such rounds in a row agree.
import ./latch { Lag, Pulses, Setting }
import ./overlay { Overlay, flash_around }
import ./raster { Pixel, Point, height, width }
import ./sighting

pub const target = Pixel { x: width / 2, y: height / 2 }

// This covers the whole view of a pen that can see any of the dash.
const flash_reach = 32

// A pen this many pixels from the dash's center sees all of it.
const centered_distance = 3.0

pub type Calibration {
  dash: Pixel = target,
  unchecked: Lag? = none,  // This round's lag, after its first frame.
  previous: Lag? = none,   // The last round's lag, if its dash was under the pen.
}

pub data Calibrated { lag: Lag, pen: Point }

pub fn Calibration.new() -> Calibration { Calibration {} }

pub fn Calibration.overlay(self) -> Overlay {
  if @unchecked is none { :dash(@dash) } else { flash_around(@dash, flash_reach) }
}

pub fn Calibration.setting(self) -> Setting {
  Setting { lag: @unchecked else Lag { half_dots: 0 } }
}

// Takes the pulses of a frame that showed `overlay()`. If there are none, it starts again.
pub fn Calibration.read(edit self, pulses: Pulses?) -> Calibrated? {
  seen = pulses else {
    self = Calibration()
    return none
  }

  if @unchecked is some(lag) { return @check(seen, lag) }
  @unchecked = sighting.lag_of_dash(seen, @dash)
  if @unchecked is none { self = Calibration() }
  none
}

fn Calibration.check(edit self, pulses: Pulses, lag: Lag) -> Calibrated? {
  pen = sighting.in_flash(pulses, lag) else {
    self = Calibration()
    return none
  }

  is_centered = pen.distance_to(@dash.center()) <= centered_distance
  if is_centered and @previous == lag { return Calibrated { lag, pen } }
  self = Calibration { dash: pen.nearest_pixel(), previous: if is_centered { lag } else { none } }
  none
}
