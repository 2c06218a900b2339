// The real cabinet, and the tally of the frames that it has been through. Its artwork is the
// finished drawing, so the claims here hold of whatever the program prints or saves.
import ./artwork { Mark }
import ./cabinet { Cabinet }
import ./clears { Clears }
import ./controller { Controller }
import ./draft { Draft }
import ./history { Step, chains_join, is_chain }
import ./raster { Pixel }
import ./sensor { Delay }
import ./tally { Tally }

pub type Progress {
  pub readonly clears: Clears,
  pub readonly cabinet: Cabinet,  // It has had any wipe that comes before the next frame.
  pub readonly tally: Tally = Tally(),
  pub readonly frames: Int = 0,
  frames_since_copy: Int = 0,
  steps: ProofOnly<List<Step>> = proof_only([]),
}
  // Every frame so far has kept the rules, and the ink is all on the marks of those since the
  // latest wipe.
  claim @steps.size == @frames and every number, step in @steps { step.number == number }
  claim is_chain(@steps, Controller(), @cabinet.controller)
  claim every pixel: Pixel {
    not @cabinet.artwork.has_ink(pixel) or any step in @steps {
      not @is_wiped(step.number) and step.mark() is some(mark) and mark.touches(pixel)
    }
  }

  // And none of those marks has gone missing since it was made.
  claim every step in @steps { @is_wiped(step.number) or step.is_shown(@cabinet.artwork) }

// Whether the glass has been wiped since a frame.
pub spec fn Progress.is_wiped(self, frame: Int) -> Bool { @clears.separates(frame, @frames) }

pub fn Progress.new(delay: Delay, take clears: Clears) -> Progress {
  Progress { clears, cabinet: Cabinet(delay) }
}

// Corrects the draft of the next frames, and tallies them. A wipe can only come after the last.
pub fn Progress.add(edit self, edit draft: Draft) {
  require draft.sheet.first_frame == @frames
  require not @clears.wipe_between(@frames, @frames + draft.sheet.samples.size - 1)
  claim identical(@steps, old @steps + draft.steps)

  @frames_since_copy += draft.correct(edit @cabinet)
  @frames += draft.sheet.samples.size
  @tally.add(draft.sheet)
  proof chains_join(@steps, draft.steps, Controller(), old @cabinet.controller, @cabinet.controller)
  @steps = proof_only(@steps + draft.steps)
  if @clears.wipe_between(draft.sheet.first_frame, @frames) { @cabinet.wipe() }
}

// Returns a copy for drafts, if the cabinet has had to play or draw so many frames since the last.
pub fn Progress.copy_after(edit self, frames: Int) -> Frozen<Cabinet>? {
  if @frames_since_copy < frames { return none }
  @cabinet.find_solid_ink()
  @frames_since_copy = 0
  Frozen.of(@cabinet)
}

// The harm that must never happen. Every pixel of the drawing is where a pressed pen was seen on
// the cross, or on the line between two such sightings in frames that follow each other. So none
// comes from an overlay, a lifted pen, or a line across a loss. And none comes from a frame before
// a wipe.
pub proof fn all_ink_is_the_pens(progress: Progress, pixel: Pixel) {
  require progress.cabinet.artwork.has_ink(pixel)
  claim any frame in 0..progress.frames {
    not progress.is_wiped(frame)
      and progress.pressed_at(frame) is some(to)
      and (pixel == to
        or progress.pressed_at(frame - 1) is some(from) and Mark.line(from, to).touches(pixel))
  }

  prove every frame, step in progress.steps {
    if step.mark() is some(mark) and mark.touches(pixel) {
      progress.pressed_at(frame) is some(to)
        and (pixel == to
          or progress.pressed_at(frame - 1) is some(from) and Mark.line(from, to).touches(pixel))
    }
  } by {
    unfold is_chain(progress.steps, Controller(), progress.cabinet.controller)
    if frame > 0 { unfold progress.steps[frame - 1].keeps_rules() }
  }
}

// Where the cross had the pen in a frame, if the hand pressed it in every millisecond of that, and
// it wasn't covered or far off the screen for them all.
pub spec fn Progress.pressed_at(self, frame: Int) -> Pixel? {
  step = try @steps.get(frame)
  is_drawing = step.hand.is_pressed_in(frame)
    and not step.hand.is_covered_in(frame)
    and not step.is_blind
    and step.sample.showing is :cross
    and step.sample.state is :tracked
  if is_drawing { step.sample.seen.point().nearest_pixel() } else { none }
}
