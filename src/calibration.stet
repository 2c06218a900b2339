// Learns the sensor's lag, while the pen rests near the target.
//
// A round takes two frames. The first times a dash, which is exact only if the pen saw all of it.
// The second flashes the area to find the pen, and moves the dash there. A round is good if its
// timing was exact and the pen is still on the dash. Calibration ends once two in a row agree.
import ./latch { Lag, Pulses, Setting }
import ./overlay { Overlay, flash_around }
import ./raster { Pixel, Point, height, width }
import ./sighting { Timing }

pub const target = Pixel { x: width / 2, y: height / 2 }

// This covers the whole view of a pen that can see any of the dash.
const flash_reach = 32

// A pen this many pixels from the dash's center counts as resting on it.
const centered_distance = 3.0

pub type Calibration {
  dash: Pixel = target,
  unchecked: Timing? = none,  // This round's, after its first frame.
  previous: Lag? = none,      // The last round's lag, if that round was good.
}

pub data Calibrated { lag: Lag, pen: Point }

pub fn Calibration.new() -> Calibration { Calibration {} }

pub fn Calibration.overlay(self) -> Overlay {
  if @unchecked is none { :dash(@dash) } else { flash_around(@dash, flash_reach) }
}

pub fn Calibration.setting(self) -> Setting {
  Setting { lag: @unchecked?.lag else Lag { half_dots: 0 } }
}

// Takes the pulses of a frame that showed `overlay()`. If there are none, it starts again.
pub fn Calibration.read(edit self, pulses: Pulses?) -> Calibrated? {
  seen = pulses else {
    self = Calibration()
    return none
  }

  if @unchecked is some(timing) { return @check(seen, timing) }
  @unchecked = sighting.time_dash(seen, @dash)
  if @unchecked is none { self = Calibration() }
  none
}

fn Calibration.check(edit self, pulses: Pulses, timing: Timing) -> Calibrated? {
  lag = timing.lag
  pen = sighting.in_flash(pulses, lag) else {
    self = Calibration()
    return none
  }

  is_good = timing.is_exact and pen.distance_to(@dash.center()) <= centered_distance
  if is_good and @previous == lag { return Calibrated { lag, pen } }
  self = Calibration { dash: pen.nearest_pixel(), previous: if is_good { lag } else { none } }
  none
}
