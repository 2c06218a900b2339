// The visitor's hand, which moves the pen through a list of motions, a millisecond at a time.
part proofs/hand

import ./clears { Clears }
import ./motion { Motion, Shape }
import ./pen { Pose }
import ./raster { Point, ms_per_frame }

// A hand can be picked up at any time, from a bookmark about this many milliseconds earlier.
const bookmark_ms = 16_000

// A motion's place in a Hand's code, and what it takes from the motions before it.
data Bookmark { at: Int, start: Int, point: Point }

// A motion's code is a byte for its kind, then its time and its shape's numbers. Those have 16 bits
// each, or if any is too long for that, 32 bits and 64. The kind's lowest two bits are the shape.
const is_pressed_bit = 4
const is_covered_bit = 8
const is_long_bit = 16
const number_counts = [0, 2, 4, 3]
const longest_code = 5 + 8 * 4

pub type Hand {
  code: List<u8> = [],  // There's room for the longest code from the start of every motion.
  code_size: Size = 0,
  bookmarks: List<Bookmark> = [],
  pub readonly ms: Int = 0,
  pub readonly clears: Clears = Clears(),

  // What has been added, and when the motion at each place in the code starts.
  pub readonly timeline: ProofOnly<Timeline> = proof_only(Timeline {}),
  starts: ProofOnly<SpecMap<Int, Int>> = proof_only(SpecMap<Int, Int>()),
}
  claim @timeline.motions.size == @ms and @code_size <= @code.size
  claim every at: Int { @has_true_code(at) }
  claim every bookmark in @bookmarks { @starts.get(bookmark.at) == bookmark.start }
  claim if @bookmarks.is_empty() { @ms == 0 } else { @bookmarks[0].start == 0 }

// The motion that each millisecond of a script is part of.
pub spec data Timeline { motions: List<Motion> = [] }

// How the hand holds the pen in a millisecond.
pub spec fn Timeline.is_pressed_at(self, ms: Int) -> Bool {
  @motions.get(ms) is some(motion) and motion.from.is_pressed
}

pub spec fn Timeline.is_covered_at(self, ms: Int) -> Bool {
  @motions.get(ms) is some(motion) and motion.from.is_covered
}

// Whether that's so in every millisecond of a frame.
pub spec fn Timeline.is_pressed_in(self, frame: Int) -> Bool {
  every ms in frame * ms_per_frame..(frame + 1) * ms_per_frame { @is_pressed_at(ms) }
}

pub spec fn Timeline.is_covered_in(self, frame: Int) -> Bool {
  every ms in frame * ms_per_frame..(frame + 1) * ms_per_frame { @is_covered_at(ms) }
}

// Whether the pen is pressed and covered as the motion has it, for as long as that lasts.
pub spec fn Timeline.agrees_with(self, motion: Motion) -> Bool {
  every ms in motion.start..motion.start + motion.ms {
    @is_pressed_at(ms) == motion.from.is_pressed and @is_covered_at(ms) == motion.from.is_covered
  }
}

pub fn Hand.new() -> Hand { Hand {} }

// This counts a frame that has only begun, which has to be filled before it can be played.
pub fn Hand.frames(self) -> Int { @ms.ceil_div(ms_per_frame) }

// Adds a motion, which has to start when and where the last one ended.
pub inline fn Hand.add(edit self, motion: Motion) {
  require motion.start == @ms

  // The motion's milliseconds are added to those that it had.
  claim @ms == old @ms + motion.ms and @timeline.agrees_with(motion)
  claim identical(@timeline.motions[..old @ms], old @timeline.motions)

  @timeline =
    proof_only(Timeline { motions: @timeline.motions + range_list(0, motion.ms).map(_ => motion) })
  @starts = proof_only(@starts.with_entry(@code_size, @ms))
  if @bookmarks.last() is not some(last) or @ms - last.start >= bookmark_ms {
    @bookmarks.push(Bookmark { at: @code_size, start: @ms, point: motion.from.point })
  }

  @ms += motion.ms
  (shape, numbers): (u8, [Int; 4]) = match motion.shape {
    :rest => (0, [0, 0, 0, 0])
    :line(to) => (1, [to.x, to.y, 0, 0])
    :curve(bend, to) => (2, [to.x, to.y, bend.x, bend.y])
    :arc(center, degrees) => (3, [center.x, center.y, degrees, 0])
  }

  kind = shape
    | (is_pressed_bit * u8(motion.from.is_pressed))
    | (is_covered_bit * u8(motion.from.is_covered))
  at = @code_size
  if @code.size < at + longest_code { @code.grow_to(at + 4096, 0) }
  edit code = @code[at..][..longest_code]
  if motion.ms <= u16.max_value() and numbers.all(number => i16.of(number) is not none) {
    code[0] = kind
    code.store_le16(1, u16(motion.ms))
    for k in 0..4 { code.store_le16(3 + 2 * k, u16.wrap(numbers[k])) }
    @code_size += 3 + 2 * number_counts[shape]
  } else {
    code[0] = kind | is_long_bit
    code.store_le32(1, motion.ms)
    for k in 0..4 { code.store_le64(5 + 8 * k, u64.wrap(numbers[k])) }
    @code_size += 5 + 8 * number_counts[shape]
  }

  // The earlier code is untouched, and the new code has the motion's switches.
  prove every k in 0..at { @code[k] == (old @code)[k] }
  prove (@code[at] & is_pressed_bit != 0) == motion.from.is_pressed
  prove @has_true_code(at)
}

// Presses the button that wipes the drawing, as the motions so far end.
pub fn Hand.press_clear(edit self) {
  claim @clears.times == old @clears.times + [@ms] and @ms == old @ms

  @clears.add(@ms)
}

// Replaces `motions` with those that fill these frames, and any among them that take no time.
pub fn Hand.find_motions(self, first_frame: Int, frames: Int, edit motions: List<Motion>) {
  require first_frame >= 0, frames > 0, (first_frame + frames) * ms_per_frame <= @ms
  claim fill_time(motions, first_frame * ms_per_frame, (first_frame + frames) * ms_per_frame)
  claim every motion in motions { @timeline.agrees_with(motion) }

  start = first_frame * ms_per_frame
  end = start + frames * ms_per_frame
  var place = @bookmarks[@bookmarks.partition_point(bookmark => bookmark.start <= start) - 1]
  motions.clear()
  while place.start < end {
    invariant @is_place(place.at, place.start)
    invariant if motions.is_empty() {
      place.start <= start
    } else {
      fill_time(motions, start, place.start)
        and motions[motions.size - 1].start < end
        and motions[motions.size - 1].start + motions[motions.size - 1].ms == place.start
    }

    invariant every motion in motions { motion.start < end and @timeline.agrees_with(motion) }

    motion = @read(edit place)
    if place.start > start { motions.push(motion) }
  }
}

// Whether each motion starts as the last one ends, and they have every millisecond in this time.
pub spec fn fill_time(motions: [Motion], start: Int, end: Int) -> Bool {
  not motions.is_empty()
    and motions[0].start <= start < motions[0].end_ms()
    and motions[motions.size - 1].start <= end <= motions[motions.size - 1].end_ms()
    and every k in 1..motions.size {
      motions[k].start == motions[k - 1].end_ms() and start < motions[k].start <= end
    }
}

// Returns the motion at the bookmark, and moves that to the next.
inline fn Hand.read(self, edit place: Bookmark) -> Motion {
  claim result.start == old place.start and place.start == result.end_ms()
  claim if @starts.get(old place.at) == old place.start {
    @timeline.agrees_with(result) and @is_place(place.at, place.start)
  }

  code = @code[place.at..][..longest_code]
  kind = code[0]
  var numbers = [0; 4], ms = u32(0)
  if kind & is_long_bit == 0 {
    ms = code.load_le16(1)
    for k in 0..4 { numbers[k] = i16.wrap(code.load_le16(3 + 2 * k)) }
    place.at += 3 + 2 * number_counts[kind % 4]
  } else {
    ms = code.load_le32(1)
    for k in 0..4 { numbers[k] = Int.wrap(code.load_le64(5 + 8 * k)) }
    place.at += 5 + 8 * number_counts[kind % 4]
  }

  point = Point { x: numbers[0], y: numbers[1] }
  shape: Shape = match kind % 4 {
    0 => :rest
    1 => :line(point)
    2 => :curve(Point { x: numbers[2], y: numbers[3] }, point)
    else => :arc(point, i32(numbers[2]))
  }

  from = Pose {
    point: place.point,
    is_pressed: kind & is_pressed_bit != 0,
    is_covered: kind & is_covered_bit != 0,
  }

  motion = Motion { start: place.start, from, shape, ms }
  place.start += ms
  place.point = motion.end().point
  motion
}
