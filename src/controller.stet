// The cabinet's controller. It chooses each frame's overlay, and decides what the pen has drawn.
// A Reading is all that it's ever given, so it knows the pen only by the sensor's timing.
import ./calibration { Calibration }
import ./frame { Frame }
import ./latch { Lag, Pulses, Reading, Setting }
import ./overlay { Overlay }
import ./raster { Pixel, Point }
import ./tracker { Contact, Tracker }

type Phase = calibrating(Calibration) | tracking(Tracker)

pub type Controller {
  phase: Phase,
  pub readonly stroke_end: Pixel? = none,  // Where the last frame inked, if it did.
}

pub fn Controller.new() -> Controller { Controller { phase: :calibrating(Calibration()) } }

pub fn Controller.lag(self) -> Lag? {
  if @phase is :tracking(tracker) { tracker.lag } else { none }
}

// Whether a frame with this sighting can turn it into `next`, leaving the stroke aside. Once it's
// calibrated, there's only one such.
pub spec fn Controller.becomes(self, next: Controller, seen: Point?, is_tip_held: Bool) -> Bool {
  :tracking(tracker) = @phase else return true
  next.phase is :tracking(later) and tracker.becomes(later, seen, is_tip_held)
}

pub spec fn Controller.has_just_seen_as(self, other: Controller) -> Bool {
  @phase is :tracking(mine) and other.phase is :tracking(theirs) and mine.has_just_seen_as(theirs)
}

// Returns what to show in the next frame.
pub inline fn Controller.overlay(self) -> Overlay {
  match @phase {
    :calibrating(calibration) => calibration.overlay()
    :tracking(tracker) => tracker.overlay()
  }
}

// Returns how to set the latch for the next frame.
pub inline fn Controller.setting(self) -> Setting {
  match @phase {
    :calibrating(calibration) => calibration.setting()
    :tracking(tracker) => tracker.setting()
  }
}

// Takes the reading of a frame that showed `overlay()`.
pub inline fn Controller.read(edit self, reading: Reading) -> Frame {
  // The pen inks exactly when it's pressed and on the cross, and it inks the pixel it was seen at.
  claim if result.contact is some(:tracked(point)) and reading.is_tip_held {
    @stroke_end == point.nearest_pixel()
  } else {
    @stroke_end is none
  }

  claim if result.contact is some(:tracked(_)) {
    (old self).overlay() is :cross(_) and reading.pulses is not none
  }

  // A line only ever joins the ink of two frames in a row.
  claim match result.mark {
    some(:line(from, to)) => old @stroke_end == from and @stroke_end == to
    some(:dot(pixel)) => old @stroke_end is none and @stroke_end == pixel
    none => @stroke_end is none
  }

  claim (old self).becomes(self, result.contact?.seen(), reading.is_tip_held)

  overlay = @overlay()
  decide(overlay, @phase.read(reading), reading.is_tip_held, edit @stroke_end)
}

inline fn decide(
  overlay: Overlay,
  contact: Contact?,
  is_tip_held: Bool,
  edit stroke_end: Pixel?,
) -> Frame {
  previous = stroke_end.take()
  unmarked = Frame { overlay, is_tip_held, contact, mark: none }
  if not is_tip_held { return unmarked }
  some(:tracked(point)) = contact else return unmarked

  pixel = point.nearest_pixel()
  stroke_end = pixel
  Frame { ..unmarked, mark: if previous is some(from) { :line(from, pixel) } else { :dot(pixel) } }
}

inline fn Phase.read(edit self, reading: Reading) -> Contact? {
  match edit self {
    :tracking(tracker) => tracker.read(reading)
    :calibrating(calibration) => {
      calibrated = try calibration.read(reading.pulses)
      self = :tracking(Tracker(calibrated.lag, calibrated.pen))
      none
    }
  }
}

// A controller that has been calibrated. Drafts use it, since it has no Phase to test or to copy.
pub type Follower { pub readonly tracker: Tracker, pub readonly stroke_end: Pixel? }

// Returns one that knows this controller's lag, and is about to flash the whole screen.
pub fn Controller.searching(self) -> Follower? {
  Follower { tracker: Tracker.searching(try @lag()), stroke_end: none }
}

// Whether the two are alike, except that this one has learned a lag that's so many dots longer.
pub spec fn Follower.lags_behind(self, other: Follower, dots: Int) -> Bool {
  @tracker.lags_behind(other.tracker, dots) and @stroke_end == other.stroke_end
}

pub inline fn Follower.controller(self) -> Controller {
  Controller { phase: :tracking(@tracker), stroke_end: @stroke_end }
}

pub inline fn Follower.read(edit self, reading: Reading) -> Frame {
  claim (@controller(), result) == after_reading((old self).controller(), reading)

  overlay = @tracker.overlay()
  decide(overlay, @tracker.read(reading), reading.is_tip_held, edit @stroke_end)
}

// The same if the cross has the pen. For any other frame, it returns none and changes nothing.
pub inline fn Follower.follow(edit self, pulses: Pulses, is_tip_held: Bool) -> Frame? {
  claim match result {
    some(frame) => frame.overlay is :cross(_)
      and frame.contact is some(:tracked(_))
      and (@controller(), frame)
        == after_reading((old self).controller(), Reading { pulses, is_tip_held })
    none => self == old self
  }

  overlay = @tracker.overlay()
  seen = try @tracker.follow(pulses, is_tip_held)
  decide(overlay, :tracked(seen), is_tip_held, edit @stroke_end)
}

// The harm that must never happen, for any controller and any readings: a frame in which the sensor
// saw nothing, or the cross wasn't showing, draws nothing, and no line leads out of it.
pub fn lost_pen_draws_no_line(start: Controller, lost: Reading, next: Reading) -> Bool {
  claim result

  if start.overlay() is :cross(_) and lost.pulses is not none { return true }
  var controller = start
  while_lost = controller.read(lost)
  afterward = controller.read(next)
  while_lost.mark is none and afterward.mark is not some(:line(_, _))
}

// Only claims use this.
fn after_reading(start: Controller, reading: Reading) -> (Controller, Frame) {
  var controller = start
  frame = controller.read(reading)
  (controller, frame)
}

// Two controllers with the same lag, which have the same two sightings in a row, are then alike.
pub fn two_sightings_make_alike(
  one: Controller,
  other: Controller,
  readings: [(Reading, Reading); 2],
) -> Bool {
  claim result

  if one.lag() != other.lag() { return true }
  var first = one, second = other
  for (reading, other_reading) in readings {
    contact = first.read(reading).contact
    is_same = contact == second.read(other_reading).contact
      and reading.is_tip_held == other_reading.is_tip_held
    if not is_same or contact is none | some(:lost) { return true }
  }

  first == second
}

// And they stay so for as long as their sightings are the same, whatever pulses those come from.
pub fn same_sighting_keeps_alike(
  start: Controller,
  reading: Reading,
  other_reading: Reading,
) -> Bool {
  claim result

  if start.lag() is none or reading.is_tip_held != other_reading.is_tip_held { return true }
  var first = start, second = start
  first.read(reading).contact != second.read(other_reading).contact or first == second
}
