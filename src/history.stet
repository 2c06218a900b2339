// The rules of the drawing, as they read for a run of frames. Only claims use this module.
import ./artwork { Artwork, Mark }
import ./cabinet { Cabinet }
import ./controller { Controller }
import ./hand { Timeline }
import ./raster { Pixel, Point }
import ./sheet { Sample }

// One frame of a script.
pub spec data Step {
  hand: Timeline,
  number: Int,
  is_blind: Bool,  // The pen was covered or far off the tube, at all of its passage's spots.
  before: Controller,
  sample: Sample,
  after: Controller,
}

pub spec fn Step.mark(self) -> Mark? { @sample.mark_after(@before.stroke_end) }

pub spec fn Step.seen(self) -> Point? {
  if @sample.state is :tracked | :found { @sample.seen.point() } else { none }
}

pub spec fn Step.keeps_rules(self) -> Bool {
  opaque

  // The tip is as the hand has it, and a pen that can see nothing isn't seen.
  fits_hand = @sample.is_tip_held == @hand.is_pressed_in(@number)
    and (@is_blind or not @hand.is_covered_in(@number))
    and (not @is_blind or @seen() is none)

  // There's ink just if the cross has a pressed pen, and a line just if there was ink before.
  is_tracked = @sample.state is :tracked
  has_ink = @sample.ink is not :blank
  has_right_ink = has_ink == (is_tracked and @sample.is_tip_held)
    and (@sample.showing is :cross or not is_tracked)
    and (@sample.ink is :line) == (has_ink and @before.stroke_end is not none)

  fits_hand
    and has_right_ink
    and @after.stroke_end == @sample.stroke_end()
    and @before.becomes(@after, @seen(), @sample.is_tip_held)
}

// Whether the steps keep the rules, and lead from one controller to the other without a break.
pub spec fn is_chain(steps: [Step], first: Controller, last: Controller) -> Bool {
  opaque
  if steps.is_empty() { return first == last }
  steps[0].before == first
    and steps[steps.size - 1].after == last
    and (every step in steps { step.keeps_rules() })
    and every index in 1..steps.size { steps[index].before == steps[index - 1].after }
}

// Whether the earlier ink is all there later, and any that's new is on one of the steps' marks.
pub spec fn is_drawn(steps: [Step], earlier: Artwork, later: Artwork) -> Bool {
  opaque
  every pixel: Pixel {
    if earlier.has_ink(pixel) {
      later.has_ink(pixel)
    } else {
      is_marked(steps, pixel) or not later.has_ink(pixel)
    }
  }
}

// Whether all of the frame's mark is in this artwork.
pub spec fn Step.is_shown(self, artwork: Artwork) -> Bool {
  @mark() is not some(mark) or artwork.shows(mark)
}

pub spec fn is_marked(steps: [Step], pixel: Pixel) -> Bool {
  any step in steps { step.mark() is some(mark) and mark.touches(pixel) }
}

// Whether the steps are all that happened between one cabinet and the other.
pub spec fn is_run(steps: [Step], earlier: Cabinet, later: Cabinet) -> Bool {
  is_chain(steps, earlier.controller, later.controller)
    and is_drawn(steps, earlier.artwork, later.artwork)
    and every step in steps { step.is_shown(later.artwork) }
}

pub proof fn chains_join(
  steps: [Step],
  more: [Step],
  first: Controller,
  middle: Controller,
  last: Controller,
) {
  require is_chain(steps, first, middle), is_chain(more, middle, last)
  claim is_chain(steps + more, first, last)
}

pub proof fn runs_join(
  steps: [Step],
  more: [Step],
  first: Cabinet,
  middle: Cabinet,
  last: Cabinet,
) {
  require is_run(steps, first, middle), is_run(more, middle, last)
  claim is_run(steps + more, first, last)

  chains_join(steps, more, first.controller, middle.controller, last.controller)
}
