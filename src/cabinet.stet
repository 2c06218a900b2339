// The whole machine. The pen's true place goes to the screen and the sensor, and only the latch's
// reading comes back to the controller.
import ./artwork { Artwork, Mark }
import ./controller { Controller, Follower }
import ./frame { Frame }
import ./latch { Pulses, Reading }
import ./pen { Passage }
import ./raster { Pixel, tube }
import ./scan { RowPulse, list_pulses, scan, scan_by_tables }
import ./sensor { Delay }
import ./solid { Solid }

pub type Cabinet {
  delay: Delay,
  solid: Solid,
  pub readonly artwork: Artwork,
  pub readonly controller: Controller,
}
  claim @solid.is_true_of(@artwork)

// What a frame gives the controller. It's settled if more ink wouldn't change that.
data Sensed { reading: Reading, is_settled: Bool }

// All of a frame's pulses, and what the latch kept of them. Only the latter reaches the controller.
pub data Signal { pulses: List<RowPulse>, latched: Pulses? }

pub fn Cabinet.new(delay: Delay) -> Cabinet {
  // The controller starts out the same, whatever the delay.
  claim result.controller == Controller()

  Cabinet { delay, solid: Solid(), artwork: Artwork(), controller: Controller() }
}

// Makes later frames quicker, where the screen has filled with ink. It changes none of their
// results.
pub fn Cabinet.find_solid_ink(edit self) { @solid.update(@artwork) }

// Removes all of the ink. The controller isn't told, so it keeps its lag, the pen and the stroke.
pub fn Cabinet.wipe(edit self) {
  claim every pixel: Pixel { not @artwork.has_ink(pixel) }
  claim @controller == old @controller and @delay == old @delay

  (@artwork, @solid) = (Artwork(), Solid())
}

pub inline fn Cabinet.run_frame(edit self, passage: Passage) -> Frame {
  // Whatever overlay is showing, the controller's mark is the only change to the artwork.
  claim match result.mark {
    some(mark) => @artwork.only_adds(old @artwork, mark) and @artwork.shows(mark)
    none => identical(@artwork, old @artwork)
  }

  // The dash and the flashes change no byte, and nor does a cross under a pen that isn't pressed.
  claim if not identical(@artwork, old @artwork) {
    (old @controller).overlay() is :cross(_) and passage.is_pressed()
  }

  // A pen that's covered or far off the screen is lost, whatever the controller makes of things.
  claim result.fits(passage)

  // There's a mark just if the cross has a pressed pen. Any other frame ends the stroke, so a line
  // only ever joins the marks of two frames in a row.
  claim result.leads(old @controller, @controller)

  frame = @controller.read(@sense(@controller, passage).reading)
  if frame.mark is some(mark) { @draw(mark) }
  frame
}

// Returns the signal of the next frame, without running it.
pub fn Cabinet.probe(self, passage: Passage) -> Signal {
  pulses = list_pulses(@artwork, @controller.overlay(), passage, @delay)
  Signal { pulses, latched: @latched(passage) }
}

// Scans a frame, with the screen and the latch as this controller has set them.
inline fn Cabinet.sense(self, controller: Controller, passage: Passage) -> Sensed {
  var is_settled = true
  (overlay, setting) = (controller.overlay(), controller.setting())
  pulses = scan(@artwork, @solid, overlay, passage, @delay, setting, edit is_settled)
  Sensed { reading: Reading { pulses, is_tip_held: passage.is_tip_held() }, is_settled }
}

fn Cabinet.latched(self, passage: Passage) -> Pulses? {
  @sense(@controller, passage).reading.pulses
}

// Runs a frame with another controller, and draws nothing. Also returns whether it's settled.
pub inline fn Cabinet.rehearse(self, edit follower: Follower, passage: Passage) -> (Frame, Bool) {
  claim result.0.fits(passage)
    and result.0.leads((old follower).controller(), follower.controller())

  Sensed { reading, is_settled } = @sense(follower.controller(), passage)
  (follower.read(reading), is_settled)
}

// Rehearses a frame that the cross's tables cover, and in which the cross has the pen. It clears
// `is_settled` as `scan` does. For any other, it returns none and leaves the follower as it was.
pub inline fn Cabinet.rehearse_by_tables(
  self,
  edit follower: Follower,
  passage: Passage,
  edit is_settled: Bool,
) -> Frame? {
  claim match result {
    some(frame) =>
      frame.fits(passage) and frame.leads((old follower).controller(), follower.controller())
    none => follower == old follower
  }

  (center, lag) = (try follower.tracker.cross(), follower.tracker.lag)
  pulses = try scan_by_tables(@artwork, @solid, center, passage, @delay, lag, edit is_settled)
  follower.follow(pulses, passage.is_tip_held())
}

pub inline fn Cabinet.adds_ink(self, mark: Mark?) -> Bool {
  claim if mark is some(made) and tube.has(made.ends().1) { result or @artwork.shows(made) }

  mark is some(made) and not @solid.covers(made) and @artwork.is_changed_by(made)
}

// Drafts use this too, for the marks of settled frames.
pub fn Cabinet.draw(edit self, mark: Mark) {
  claim @artwork.only_adds(old @artwork, mark) and @artwork.shows(mark)

  @artwork.draw(mark)

  // Unlike a wipe, a mark only adds ink, so the map needn't change.
  proof solid.stays_true(@solid, old @artwork, @artwork, mark)
}

// Skips settled frames, by taking the controller that they were rehearsed with.
pub inline fn Cabinet.resume(edit self, follower: Follower) { @controller = follower.controller() }

// A rehearsal is the frame that this cabinet would run with that controller.
pub fn rehearsing_is_running(cabinet: Cabinet, start: Follower, passage: Passage) -> Bool {
  claim result

  var real = copy cabinet, follower = start
  real.resume(start)
  (rehearsed, _) = cabinet.rehearse(edit follower, passage)
  real.run_frame(passage) == rehearsed and real.controller == follower.controller()
}

// So is the shortcut by the cross's tables.
pub fn shortcut_is_rehearsing(cabinet: Cabinet, start: Follower, passage: Passage) -> Bool {
  claim result

  var quick = start, full = start, is_settled = true
  frame =
    cabinet.rehearse_by_tables(edit quick, passage, edit is_settled) else return quick == start
  cabinet.rehearse(edit full, passage) == (frame, is_settled) and quick == full
}

// The controller is told nothing but what the latch kept and the tip's switch. Where those are the
// same, so is all that it does, wherever the two pens are and whatever the two delays.
pub fn only_timing_is_told(
  one: Cabinet,
  passage: Passage,
  other: Cabinet,
  elsewhere: Passage,
) -> Bool {
  claim result

  is_alike = one.controller == other.controller
    and one.latched(passage) == other.latched(elsewhere)
    and passage.is_tip_held() == elsewhere.is_tip_held()
  if not is_alike { return true }

  var first = copy one, second = copy other
  first.run_frame(passage) == second.run_frame(elsewhere) and first.controller == second.controller
}

// If a later sensor has taught its controller that much more lag, it makes no other difference.
pub fn lag_cancels_delay(
  cabinet: Cabinet,
  start: Follower,
  delay: Delay,
  late_start: Follower,
  passage: Passage,
) -> ProofOnly<Bool> {
  claim if late_start.lags_behind(start, delay - cabinet.delay) { result }

  var follower = start, late_follower = late_start
  (frame, _) = cabinet.rehearse(edit follower, passage)
  (late_frame, _) = Cabinet { ..cabinet, delay }.rehearse(edit late_follower, passage)
  proof_only(late_frame == frame and late_follower.lags_behind(follower, delay - cabinet.delay))
}
