// The whole machine. The pen's true place goes to the screen and the sensor, and only the latch's
// reading comes back to the controller.
import ./artwork { Artwork, Mark }
import ./controller { Controller, Follower }
import ./latch { Lag, Reading }
import ./overlay { Overlay }
import ./pen { Passage }
import ./raster { Pixel, Point, ms_per_frame }
import ./scan { scan, scan_usual }
import ./sensor { Delay }
import ./sighting
import ./solid { Solid }
import ./tracker { Contact }

pub type Cabinet {
  delay: Delay,
  solid: Solid,
  pub readonly artwork: Artwork,
  pub readonly controller: Controller,
}

pub data Frame { overlay: Overlay, is_tip_held: Bool, contact: Contact?, mark: Mark? }

pub fn Cabinet.new(delay: Delay) -> Cabinet {
  Cabinet { delay, solid: Solid(), artwork: Artwork(), controller: Controller() }
}

// Makes later frames quicker, where the screen has filled with ink. It changes none of their
// results.
pub fn Cabinet.find_solid_ink(edit self) { @solid.update(@artwork) }

pub inline fn Cabinet.run_frame(edit self, passage: Passage) -> Frame {
  // Whatever overlay is showing, the controller's mark is the only change to the artwork.
  claim match result.mark {
    some(mark) => @artwork.only_adds(old @artwork, mark) and @artwork.shows(mark)
    none => identical(@artwork, old @artwork)
  }

  // The dash and the flashes change no byte, and nor does a cross under a pen that isn't pressed.
  claim if not identical(@artwork, old @artwork) {
    (old @controller).overlay() is :cross(_) and passage.pressed_ms == ms_per_frame
  }

  // A frame that didn't have the pen on the cross ends the stroke, and a line needs a stroke to
  // join.
  claim if result.contact is not some(:tracked(_)) {
    result.mark is none and @controller.stroke_end is none
  }

  claim if result.mark is some(:line(from, to)) {
    old @controller.stroke_end == from and @controller.stroke_end == to
  }

  // A pen that's covered or far off the screen is lost, whatever the controller makes of things.
  claim if passage.is_blind() { result.contact is none | some(:lost) }

  // A cabinet that never drew would meet all of those.
  claim if result.contact is some(:tracked(point)) and passage.pressed_ms == ms_per_frame {
    result.mark is some(:dot(end) | :line(_, end)) and end == point.nearest_pixel()
  }

  var is_settled = true
  overlay = @controller.overlay()
  is_tip_held = passage.pressed_ms == ms_per_frame
  pulses = scan(@artwork, @solid, overlay, passage, @delay, @controller.setting(), edit is_settled)
  decision = @controller.read(Reading { pulses, is_tip_held })
  if decision.mark is some(mark) { @artwork.draw(mark) }
  Frame { overlay, is_tip_held, contact: decision.contact, mark: decision.mark }
}

// Runs a frame with another controller, and draws nothing. Also returns whether the frame is
// settled, which means that more ink wouldn't change it.
pub inline fn Cabinet.rehearse(self, edit follower: Follower, passage: Passage) -> (Frame, Bool) {
  var is_settled = true
  overlay = follower.tracker.overlay()
  is_tip_held = passage.pressed_ms == ms_per_frame
  pulses =
    scan(@artwork, @solid, overlay, passage, @delay, follower.tracker.setting(), edit is_settled)
  decision = follower.read(Reading { pulses, is_tip_held })
  frame = Frame { overlay, is_tip_held, contact: decision.contact, mark: decision.mark }
  (frame, is_settled)
}

// The scan and the sighting of a usual frame, in which this cross has the pen. It returns none for
// any other, and clears `is_settled` as `scan` does.
pub inline fn Cabinet.rehearse_sighting(
  self,
  center: Pixel,
  lag: Lag,
  passage: Passage,
  edit is_settled: Bool,
) -> Point? {
  pulses = try scan_usual(@artwork, @solid, center, passage, @delay, lag, edit is_settled)
  sighting.on_cross(pulses, lag, center)
}

pub inline fn Cabinet.adds_ink(self, mark: Mark?) -> Bool {
  mark is some(made) and not @solid.covers(made) and not @artwork.has(made)
}

// Draws the mark of a settled frame that was only rehearsed.
pub fn Cabinet.draw(edit self, mark: Mark) { @artwork.draw(mark) }

// Skips settled frames, by taking the controller that they were rehearsed with.
pub inline fn Cabinet.resume(edit self, follower: Follower) { @controller = follower.controller() }

// A rehearsal is the frame that this cabinet would run with that controller.
pub fn rehearsing_is_running(cabinet: Cabinet, start: Follower, passage: Passage) -> Bool {
  claim result

  var real = copy cabinet, follower = start
  real.resume(start)
  (rehearsed, _) = cabinet.rehearse(edit follower, passage)
  real.run_frame(passage) == rehearsed and real.controller == follower.controller()
}
