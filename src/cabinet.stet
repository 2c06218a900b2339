// The whole machine. The pen's true place goes to the screen and the sensor, and only the latch's
// reading comes back to the controller.
import ./artwork { Artwork, Mark }
import ./controller { Controller }
import ./latch { Reading }
import ./overlay { Overlay }
import ./pen { Passage }
import ./raster { ms_per_frame }
import ./scan { scan }
import ./sensor { Delay }
import ./solid { Solid }
import ./tracker { Contact }

pub type Cabinet {
  delay: Delay,
  solid: Solid,
  pub readonly artwork: Artwork,
  pub readonly controller: Controller,
}

pub data Frame { overlay: Overlay, is_tip_held: Bool, contact: Contact?, mark: Mark? }

pub fn Cabinet.new(delay: Delay) -> Cabinet {
  Cabinet { delay, solid: Solid(), artwork: Artwork(), controller: Controller() }
}

// Makes later frames quicker, where the screen has filled with ink. It changes none of their
// results.
pub fn Cabinet.find_solid_ink(edit self) { @solid.update(@artwork) }

pub inline fn Cabinet.run_frame(edit self, passage: Passage) -> Frame {
  // Whatever overlay is showing, the controller's mark is the only change to the artwork.
  tested claim identical(@artwork, marked(old @artwork, result.mark))

  // The dash and the flashes change no byte, and nor does a cross under a pen that isn't pressed.
  tested claim if not identical(@artwork, old @artwork) {
    (old @controller).overlay() is :cross(_) and passage.pressed_ms == ms_per_frame
  }

  // A frame that didn't have the pen on the cross ends the stroke, and a line needs a stroke to
  // join.
  tested claim if result.contact is not some(:tracked(_)) {
    result.mark is none and @controller.stroke_end is none
  }

  tested claim if result.mark is some(:line(from, to)) {
    old @controller.stroke_end == from and @controller.stroke_end == to
  }

  // A cabinet that never drew would meet all of those.
  tested claim if result.contact is some(:tracked(point)) and passage.pressed_ms == ms_per_frame {
    result.mark is some(:dot(end) | :line(_, end)) and end == point.nearest_pixel()
  }

  var is_settled = true
  frame = read_frame(@artwork, @solid, @delay, edit @controller, passage, edit is_settled)
  if frame.mark is some(mark) { @artwork.draw(mark) }
  frame
}

// Runs a frame with another controller, and draws nothing. Also returns whether the frame is
// settled, which means that it adds no ink, and that more ink wouldn't change it.
pub inline fn Cabinet.rehearse(
  self,
  edit controller: Controller,
  passage: Passage,
) -> (Frame, Bool) {
  var is_settled = true
  frame = read_frame(@artwork, @solid, @delay, edit controller, passage, edit is_settled)
  adds_ink = frame.mark is some(mark) and not @solid.covers(mark) and not @artwork.has(mark)
  (frame, is_settled and not adds_ink)
}

// Skips settled frames, by taking the controller that they were rehearsed with.
pub inline fn Cabinet.resume(edit self, controller: Controller) { @controller = controller }

inline fn read_frame(
  artwork: Artwork,
  solid: Solid,
  delay: Delay,
  edit controller: Controller,
  passage: Passage,
  edit is_settled: Bool,
) -> Frame {
  overlay = controller.overlay()
  is_tip_held = passage.pressed_ms == ms_per_frame
  pulses = scan(artwork, solid, overlay, passage, delay, controller.setting(), edit is_settled)
  decision = controller.read(Reading { pulses, is_tip_held })
  Frame { overlay, is_tip_held, contact: decision.contact, mark: decision.mark }
}

// Only `run_frame`'s first claim uses this.
fn marked(artwork: Artwork, mark: Mark?) -> Artwork {
  var changed = copy artwork
  if mark is some(made) { changed.draw(made) }
  changed
}
