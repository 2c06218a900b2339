// The cabinet's controller. It chooses each frame's overlay, and decides what the pen has drawn.
// A Reading is all that it's ever given, so it knows the pen only by the sensor's timing.
import ./artwork { Mark }
import ./calibration { Calibration }
import ./latch { Lag, Reading, Setting }
import ./overlay { Overlay }
import ./raster { Pixel }
import ./tracker { Contact, Tracker }

type Phase = calibrating(Calibration) | tracking(Tracker)

pub type Controller {
  phase: Phase,
  pub readonly stroke_end: Pixel? = none,  // Where the last frame inked, if it did.
}

pub data Decision {
  contact: Contact?,  // This is none during calibration.
  mark: Mark?,
}

pub fn Controller.new() -> Controller { Controller { phase: :calibrating(Calibration()) } }

pub fn Controller.lag(self) -> Lag? {
  if @phase is :tracking(tracker) { tracker.lag } else { none }
}

// Returns a controller that knows this one's lag, and is about to flash the whole screen.
pub fn Controller.searching(self) -> Controller? {
  Controller { phase: :tracking(Tracker.searching(try @lag())) }
}

// Returns what to show in the next frame.
pub fn Controller.overlay(self) -> Overlay {
  match @phase {
    :calibrating(calibration) => calibration.overlay()
    :tracking(tracker) => tracker.overlay()
  }
}

// Returns how to set the latch for the next frame.
pub fn Controller.setting(self) -> Setting {
  match @phase {
    :calibrating(calibration) => calibration.setting()
    :tracking(tracker) => tracker.setting()
  }
}

// Takes the reading of a frame that showed `overlay()`.
pub fn Controller.read(edit self, reading: Reading) -> Decision {
  // The pen inks exactly when it's pressed and on the cross, and it inks the pixel it was seen at.
  tested claim if result.contact is some(:tracked(point)) and reading.is_tip_held {
    @stroke_end == point.nearest_pixel()
  } else {
    @stroke_end is none
  }

  tested claim if result.contact is some(:tracked(_)) {
    (old self).overlay() is :cross(_) and reading.pulses is not none
  }

  // A line only ever joins the ink of two frames in a row.
  tested claim match result.mark {
    some(:line(from, to)) => old @stroke_end == from and @stroke_end == to
    some(:dot(pixel)) => old @stroke_end is none and @stroke_end == pixel
    none => @stroke_end is none
  }

  contact = @phase.read(reading)
  previous = @stroke_end.take()
  if not reading.is_tip_held { return Decision { contact, mark: none } }
  some(:tracked(point)) = contact else return Decision { contact, mark: none }

  pixel = point.nearest_pixel()
  @stroke_end = pixel
  Decision { contact, mark: if previous is some(from) { :line(from, pixel) } else { :dot(pixel) } }
}

fn Phase.read(edit self, reading: Reading) -> Contact? {
  match edit self {
    :tracking(tracker) => tracker.read(reading)
    :calibrating(calibration) => {
      calibrated = try calibration.read(reading.pulses)
      self = :tracking(Tracker(calibrated.lag, calibrated.pen))
      none
    }
  }
}

// The harm that must never happen, for any controller and any readings: a frame in which the sensor
// saw nothing, or the cross wasn't showing, draws nothing, and no line leads out of it.
pub fn lost_pen_draws_no_line(start: Controller, lost: Reading, next: Reading) -> Bool {
  tested claim result

  if start.overlay() is :cross(_) and lost.pulses is not none { return true }
  var controller = start
  while_lost = controller.read(lost)
  afterward = controller.read(next)
  while_lost.mark is none and afterward.mark is not some(:line(_, _))
}
