// Why a draft's frames, and the cabinet's among them, join up into one run that keeps the rules.
part of draft

// The step that the sheet has for a frame.
spec fn Draft.step(self, index: Int, before: Controller, after: Controller) -> Step {
  require 0 <= index < @sheet.samples.size

  Step {
    hand: @hand,
    number: @sheet.first_frame + index,
    is_blind: @stretch.is_blind(index),
    before,
    sample: @sheet.samples[index],
    after,
  }
}

spec fn Draft.has_stretch(self) -> Bool {
  @sheet.samples.is_empty()
    or (@stretch.first_frame, @stretch.frames) == (@sheet.first_frame, @sheet.samples.size)
      and @stretch.is_true_to(@hand)
}

// Whether so many frames have been drafted, and have left the follower as it is.
spec fn Draft.is_drafted(self, frames: Int, follower: Follower) -> Bool {
  @drafted.size == frames <= @sheet.samples.size
    and (frames == 0 or @drafted[frames - 1].after == follower.controller())
    and @has_draft(follower.tracker.lag)
    and (every at in 0..@doubts.size {
      every later in at + 1..@doubts.size { @doubts[at].end <= @doubts[later].start }
    })
    and (every index in 0..frames {
      @is_noted(index) or any doubt in @doubts { doubt.start <= index < doubt.end }
    })
    and (every doubt in @doubts {
      0 <= doubt.start < doubt.end <= frames
        and doubt.controller.controller() == @drafted[doubt.start].before
    })
}

// Whether a drafted frame's mark is among those to draw, unless it needn't be.
spec fn Draft.is_noted(self, index: Int) -> Bool {
  @drafted.get(index) is not some(step)
    or step.is_shown(@glass)
    or any inked in @inking { inked == index }
}

// Whether the drafted steps are a chain in which the lag is always this one.
spec fn Draft.has_draft(self, lag: Lag?) -> Bool {
  are_of(@drafted, @hand, @sheet.first_frame, @stretch)
    and (every step in @drafted {
      step.keeps_rules()
        and step.before.lag() == lag
        and step.after.lag() == lag
        and lag is not none
    })
    and (every index in 1..@drafted.size { @drafted[index].before == @drafted[index - 1].after })
    and every at in 0..@inking.size {
      @inking[at] < @drafted.size
        and every later in at + 1..@inking.size { @inking[at] < @inking[later] }
    }
}

// Whether so many frames have been corrected, and have left the cabinet as it is.
spec fn Draft.is_corrected(self, frames: Int, cabinet: Cabinet) -> Bool {
  @steps.size == frames <= @sheet.samples.size
    and @has_steps()
    and (frames == 0 or cabinet.controller.stroke_end == @sheet.samples[frames - 1].stroke_end())
    and (@drafted.is_empty()
      or @drafted.size == @sheet.samples.size
        and @has_draft(cabinet.controller.lag())
        and cabinet.artwork.includes(@glass)
        and @has_sheet(frames))
}

// Whether the cabinet's controller is the one that the next frame was drafted with, if there's one.
spec fn Draft.is_in_step(self, cabinet: Cabinet) -> Bool {
  @drafted.get(@steps.size) is not some(step) or step.before == cabinet.controller
}

// Whether that one and the cabinet's last saw the pen in the same place, a frame ago.
spec fn Draft.has_just_seen_alike(self, cabinet: Cabinet) -> Bool {
  @drafted.get(@steps.size) is not some(step) or step.before.has_just_seen_as(cabinet.controller)
}

spec fn are_of(steps: [Step], source: Timeline, first_frame: Int, frames: Stretch) -> Bool {
  every index, step in steps {
    identical(step.hand, source)
      and step.number == first_frame + index
      and step.is_blind == frames.is_blind(index)
  }
}

// Whether the sheet still has the drafted frames, from this one on.
spec fn Draft.has_sheet(self, start: Int) -> Bool {
  every index in max(start, 0)..@drafted.size {
    @sheet.samples.get(index) == @drafted[index].sample
  }
}

proof fn frame_keeps_rules(
  draft: Draft,
  index: Int,
  frame: Frame,
  before: Controller,
  after: Controller,
) {
  require 0 <= index < draft.sheet.samples.size, draft.sheet.samples[index].records(frame)
  require frame.is_tip_held == draft.stretch.is_pressed(index)
  require not draft.stretch.is_blind(index) or frame.contact is none | some(:lost)
  require frame.leads(before, after)
  claim draft.step(index, before, after).keeps_rules()
  claim draft.step(index, before, after).mark() == frame.mark
  claim frame.mark is not some(mark) or tube.has(mark.ends().1)
}
