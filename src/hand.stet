// The visitor's hand, which moves the pen through a list of motions, a millisecond at a time.
part motion_code, proofs/hand

import ./clears { Clears }
import ./motion { Motion, Shape }
import ./pen { Pose }
import ./raster { Point, ms_per_frame }

// A hand can be picked up at any time, from a bookmark about this many milliseconds earlier.
const bookmark_ms = 16_000

// A motion's place in a Hand's code, and what it takes from the motions before it.
data Bookmark { at: Int, start: Int, point: Point }

pub type Hand {
  code: List<u8> = [],  // There's room for the longest code from the start of every motion.
  code_size: Size = 0,
  bookmarks: List<Bookmark> = [],
  pub readonly ms: Int = 0,
  pub readonly clears: Clears = Clears(),

  // What has been added, and when the motion at each place in the code starts.
  pub readonly timeline: ProofOnly<Timeline> = proof_only(Timeline {}),
  starts: ProofOnly<SpecMap<Int, Int>> = proof_only(SpecMap<Int, Int>()),
}
  claim @timeline.motions.size == @ms and @code_size <= @code.size
  claim every at: Int { @has_true_code(at) }
  claim every bookmark in @bookmarks { @starts.get(bookmark.at) == bookmark.start }
  claim if @bookmarks.is_empty() { @ms == 0 } else { @bookmarks[0].start == 0 }

// The motion that each millisecond of a script is part of.
pub spec data Timeline { motions: List<Motion> = [] }

// How the hand holds the pen in a millisecond.
pub spec fn Timeline.is_pressed_at(self, ms: Int) -> Bool {
  @motions.get(ms) is some(motion) and motion.from.is_pressed
}

pub spec fn Timeline.is_covered_at(self, ms: Int) -> Bool {
  @motions.get(ms) is some(motion) and motion.from.is_covered
}

// Whether that's so in every millisecond of a frame.
pub spec fn Timeline.is_pressed_in(self, frame: Int) -> Bool {
  every ms in frame * ms_per_frame..(frame + 1) * ms_per_frame { @is_pressed_at(ms) }
}

pub spec fn Timeline.is_covered_in(self, frame: Int) -> Bool {
  every ms in frame * ms_per_frame..(frame + 1) * ms_per_frame { @is_covered_at(ms) }
}

// Whether the pen is pressed and covered as the motion has it, for as long as that lasts.
pub spec fn Timeline.agrees_with(self, motion: Motion) -> Bool {
  every ms in motion.start..motion.start + motion.ms {
    @is_pressed_at(ms) == motion.from.is_pressed and @is_covered_at(ms) == motion.from.is_covered
  }
}

pub fn Hand.new() -> Hand { Hand {} }

// This counts a frame that has only begun, which has to be filled before it can be played.
pub fn Hand.frames(self) -> Int { @ms.ceil_div(ms_per_frame) }

// Adds a motion, which has to start when and where the last one ended.
pub inline fn Hand.add(edit self, motion: Motion) {
  require motion.start == @ms

  // The motion's milliseconds are added to those that it had.
  claim @ms == old @ms + motion.ms and @timeline.agrees_with(motion)
  claim identical(@timeline.motions[..old @ms], old @timeline.motions)

  @timeline =
    proof_only(Timeline { motions: @timeline.motions + range_list(0, motion.ms).map(_ => motion) })
  @starts = proof_only(@starts.with_entry(@code_size, @ms))
  if @bookmarks.last() is not some(last) or @ms - last.start >= bookmark_ms {
    @bookmarks.push(Bookmark { at: @code_size, start: @ms, point: motion.from.point })
  }

  @ms += motion.ms
  at = @code_size
  if @code.size < at + longest_code { @code.grow_to(at + 4096, 0) }
  @code_size += pack(motion, edit @code[at..][..longest_code])

  // The earlier code is untouched, and the new code has the motion's switches.
  prove every k in 0..at { @code[k] == (old @code)[k] }
  prove (@code[at] & is_pressed_bit != 0) == motion.from.is_pressed
  prove @has_true_code(at)
}

// Presses the button that wipes the drawing, as the motions so far end.
pub fn Hand.press_clear(edit self) {
  claim @clears.times == old @clears.times + [@ms] and @ms == old @ms

  @clears.add(@ms)
}

// Replaces `motions` with those that fill these frames, and any among them that take no time.
pub fn Hand.find_motions(self, first_frame: Int, frames: Int, edit motions: List<Motion>) {
  require first_frame >= 0, frames > 0, (first_frame + frames) * ms_per_frame <= @ms
  claim fill_time(motions, first_frame * ms_per_frame, (first_frame + frames) * ms_per_frame)
  claim every motion in motions { @timeline.agrees_with(motion) }

  start = first_frame * ms_per_frame
  end = start + frames * ms_per_frame
  var place = @bookmarks[@bookmarks.partition_point(bookmark => bookmark.start <= start) - 1]
  motions.clear()
  while place.start < end {
    invariant @is_place(place.at, place.start)
    invariant if motions.is_empty() {
      place.start <= start
    } else {
      fill_time(motions, start, place.start)
        and motions[motions.size - 1].start < end
        and motions[motions.size - 1].start + motions[motions.size - 1].ms == place.start
    }

    invariant every motion in motions { motion.start < end and @timeline.agrees_with(motion) }

    motion = @read(edit place)
    if place.start > start { motions.push(motion) }
  }
}

// Whether each motion starts as the last one ends, and they have every millisecond in this time.
pub spec fn fill_time(motions: [Motion], start: Int, end: Int) -> Bool {
  not motions.is_empty()
    and motions[0].start <= start < motions[0].end_ms()
    and motions[motions.size - 1].start <= end <= motions[motions.size - 1].end_ms()
    and every k in 1..motions.size {
      motions[k].start == motions[k - 1].end_ms() and start < motions[k].start <= end
    }
}

// Returns the motion at the bookmark, and moves that to the next.
inline fn Hand.read(self, edit place: Bookmark) -> Motion {
  claim result.start == old place.start and place.start == result.end_ms()
  claim if @starts.get(old place.at) == old place.start {
    @timeline.agrees_with(result) and @is_place(place.at, place.start)
  }

  (motion, size) = unpack(@code[place.at..][..longest_code], place.start, place.point)
  place.at += size
  place.start += motion.ms
  place.point = motion.end().point
  motion
}
