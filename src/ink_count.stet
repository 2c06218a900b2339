// Counts the ink that reached the artwork, for the summary.
import ./artwork
import ./pen { Spot, nowhere }
import ./sheet { Sample }

pub type InkCount {
  pub readonly strokes: Int = 0,       // Each is counted when its ink first reaches the artwork.
  pub readonly dry_frames: Int = 0,    // The pen was pressed, but left no ink on the artwork.
  has_uncounted_stroke: Bool = false,  // One is under way, and has been outside so far.
  last_seen: Spot = nowhere,           // Where the next frame's line would start.
}

pub fn InkCount.new() -> InkCount { InkCount {} }

pub inline fn InkCount.add(edit self, sample: Sample) {
  has_ink = sample.ink is not :blank and sample.mark(@last_seen).reaches_artwork()
  is_uncounted = sample.ink is :dot or sample.ink is :line and @has_uncounted_stroke
  @strokes += Int(is_uncounted and has_ink)
  @has_uncounted_stroke = is_uncounted and not has_ink
  @dry_frames += Int(sample.is_tip_held and not has_ink)
  @last_seen = sample.seen
}

// A quick test for frames that change no count. One with a lifted pen isn't dry, and starts no
// stroke. A line that ends on the artwork has ink wherever it began, so it isn't dry either, and
// only carries on a stroke that has been counted.
pub inline fn InkCount.can_skip(self, sample: Sample) -> Bool {
  if @has_uncounted_stroke { return false }
  if not sample.is_tip_held { return sample.ink is :blank }
  sample.ink is :line and artwork.whole.has(sample.seen.point().nearest_pixel())
}

// Passes over a run of such frames, given the last.
pub inline fn InkCount.skip_through(edit self, last: Sample) { @last_seen = last.seen }

// That test is enough: skipping a frame that passes it comes to the same as adding the frame.
pub fn skipping_is_adding(start: InkCount, sample: Sample) -> Bool {
  claim result

  if not start.can_skip(sample) { return true }
  var skipped = start, added = start
  skipped.skip_through(sample)
  added.add(sample)
  skipped == added
}
