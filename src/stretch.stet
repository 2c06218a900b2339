// Works out the pen's passages for a run of frames, many milliseconds at a time.
//
// The beam is near the pen for only three of a frame's twenty milliseconds. A guess at which three
// comes from where the frame starts and ends, and is checked against how fast the hand can be
// going. Where that check fails, the passage has all twenty.
part proofs/stretch

import masks
import cpu/simd512
import ./hand { Hand, Timeline }
import ./motion { Motion, pose_at }
import ./pen { Passage, Pose, Spot, far, near_ms, nowhere, sight }
import ./placing { block, place }
import ./raster { Point, fine, first_y, lines_per_ms, ms_per_frame, tube }

// A stretch lasts up to 41 seconds. It's what one draft plays, and the most that a replay has to
// play again to reach a frame.
pub const max_frames = 2048

// In one millisecond, the beam goes this far down, in a Point's steps.
const band_height = lines_per_ms * fine

// From the end of a passage that starts here, the beam is below the tube.
const last_first_ms = (tube.bottom + 1 - first_y) / lines_per_ms - near_ms

// A millisecond, counted from the start of the stretch.
type Time = u16

// The stretch's first millisecond, and then the last of each frame.
const end_times: List<Time> =
  List.filled_by(max_frames + 1 + block, frames => Time(max(frames * ms_per_frame - 1, 0)))

// What the motions do in a frame.
data Grip {
  pressed_ms: u8 = 0,
  covered_ms: u8 = 0,
  speed: u16 = 0,  // The most that the pen's y changes in a millisecond.
}

// What `first_ms` has in place of a millisecond, for a frame that doesn't use its three spots.
const all_covered: u8 = 254
const all_placed: u8 = 255

// Its lists are kept from one `fill` to the next.
pub type Stretch {
  pub readonly first_frame: Int = 0,
  pub readonly frames: Int = 0,
  motions: List<Motion> = [],
  grips: List<Grip> = [],
  first_ms: List<u8> = [],
  ends: List<Spot> = [],   // At `end_times`.
  times: List<Time> = [],  // The three that were guessed for each frame.
  spots: List<Spot> = [],  // At `times`.

  // Twenty for each frame that's `all_placed`. That frame's first spot has its number here, as x.
  whole_frames: List<Spot> = [],
}

pub fn Stretch.new() -> Stretch { Stretch {} }

// Whether the frame's passage has the tip pressed for all of it.
pub spec fn Stretch.is_pressed(self, frame: Int) -> Bool {
  @grips.get(frame) is some(grip) and grip.pressed_ms == ms_per_frame
}

// Whether the frame's passage has no spot in sight of the tube.
pub spec fn Stretch.is_blind(self, frame: Int) -> Bool {
  first_ms = @first_ms.get(frame) else return true
  if first_ms <= last_first_ms { return are_off_tube(@spots, near_ms * frame, near_ms) }
  number = @spots.get(near_ms * frame) else return true
  first_ms != all_placed or are_off_tube(@whole_frames, ms_per_frame * number.x, ms_per_frame)
}

spec fn are_off_tube(spots: [Spot], first: Int, count: Int) -> Bool {
  every index in max(first, 0)..min(first + count, spots.size) { spots[index].is_off_tube() }
}

// Whether its frames are pressed just when the hand's are, and blind when those are covered.
pub spec fn Stretch.is_true_to(self, source: Timeline) -> Bool {
  every frame in 0..@frames {
    @is_pressed(frame) == source.is_pressed_in(@first_frame + frame)
      and (@is_blind(frame) or not source.is_covered_in(@first_frame + frame))
  }
}

pub inline fn Stretch.passage(self, frame: Int) -> Passage {
  claim result.is_pressed() == @is_pressed(frame)
  claim result.is_blind() == @is_blind(frame)

  if @short_passage(frame) is some(passage) { return passage }
  spots = if @first_ms[frame] == all_placed {
    @whole_frames[ms_per_frame * Int(@spots[near_ms * frame].x)..][..ms_per_frame]
  } else {
    @whole_frames[..0]
  }

  Passage { first_ms: 0, spots, pressed_ms: @grips[frame].pressed_ms }
}

// Returns the passage if it has three spots.
pub inline fn Stretch.short_passage(self, frame: Int) -> Passage? {
  claim if result is some(passage) {
    passage.is_pressed() == @is_pressed(frame) and passage.is_blind() == @is_blind(frame)
  }

  first_ms = Int(@first_ms[frame])
  if first_ms > last_first_ms { return none }
  Passage {
    first_ms,
    spots: @spots[near_ms * frame..][..near_ms],
    pressed_ms: @grips[frame].pressed_ms,
  }
}

// Returns where the pen really is, in any millisecond of a frame.
pub inline fn Stretch.pen_at(self, frame: Int, ms: Int) -> Point {
  passage = @passage(frame)
  spot = if ms == ms_per_frame - 1 {
    @ends[frame + 1]
  } else {
    passage.spots.get(ms - passage.first_ms) else nowhere
  }

  if spot.is_exact() { return spot.point() }
  @pose(frame, ms).point
}

pub inline fn Stretch.pose(self, frame: Int, ms: Int) -> Pose {
  pose_at(@motions, (@first_frame + frame) * ms_per_frame + ms)
}

pub simd fn Stretch.fill(edit self, source: Hand, first_frame: Int, frames: Int) {
  require 0 < frames <= max_frames
  claim @first_frame == first_frame and @frames == frames and @is_true_to(source.timeline)

  simd512.enable()
  (@first_frame, @frames) = (first_frame, frames)
  source.find_motions(first_frame, frames, edit @motions)
  @grips.grow_to(frames + block, Grip {})
  @first_ms.grow_to(frames + block, 0)
  @ends.grow_to(frames + 1 + block, nowhere)
  @times.grow_to(near_ms * (frames + block), 0)
  @spots.grow_to(near_ms * (frames + block), nowhere)

  start = first_frame * ms_per_frame
  var done = 0
  spec var counted = 0
  for index, motion in @motions {
    invariant counted
      == if index == 0 {
        0
      } else {
        min(@motions[index - 1].end_ms() - start, frames * ms_per_frame)
      }

    // The grips count every millisecond of the motions so far.
    invariant are_counted(@grips, source.timeline, first_frame, counted)

    end = min(motion.start + motion.ms - start, frames * ms_per_frame)
    spec before = @grips
    add_grips(motion, max(motion.start - start, 0), end, edit @grips)
    proof counts_on(before, @grips, source.timeline, first_frame, motion, counted, end)
    spec counted = end
    next = 1 + end / ms_per_frame
    place(motion, start, end_times[done..], next - done, edit @ends[done..])
    done = next
  }

  @guess()
  done = 0
  for motion in @motions {
    next = @times_before(motion.start + motion.ms - start)
    place(motion, start, @times[done..], next - done, edit @spots[done..])
    done = next
  }

  @check_guesses()
  prove every frame in 0..frames {
    frame < @grips.size
      and @grips[frame].counts(source.timeline, (first_frame + frame) * ms_per_frame, ms_per_frame)
  }
}

// Counts a motion from one time to another. Later frames may be overwritten. A jump between two
// frames is part of neither.
inline fn add_grips(motion: Motion, start: Int, end: Int, edit grips: [Grip]) {
  proved require 0 <= start <= end < grips.size * ms_per_frame
  claim adds_motion(old grips, grips, motion, start, end)

  pressed = u8(motion.from.is_pressed)
  covered = u8(motion.from.is_covered)
  speed = u16(motion.top_speed().to_int_clamped(0, far))
  (first, last) = (start / ms_per_frame, max(end - 1, start) / ms_per_frame)
  earlier = if start % ms_per_frame == 0 { Grip {} } else { grips[first] }

  whole = Grip { pressed_ms: pressed * ms_per_frame, covered_ms: covered * ms_per_frame, speed }
  for at in first..last by block {
    invariant every frame in 0..first { grips[frame] == (old grips)[frame] }
    invariant every frame in first..min(at, last) { grips[frame] == whole }

    grips[at..at + block].fill(whole)
  }

  last_ms = u8(end - last * ms_per_frame)
  grips[last] = Grip { pressed_ms: pressed * last_ms, covered_ms: covered * last_ms, speed }
  first_ms = u8(min(end, (first + 1) * ms_per_frame) - start)
  grips[first] = Grip {
    pressed_ms: earlier.pressed_ms + pressed * first_ms,
    covered_ms: earlier.covered_ms + covered * first_ms,
    speed: max(earlier.speed, speed),
  }
}

// Centers each passage on where the beam would meet the pen, if that went at a steady speed.
inline fn Stretch.guess(edit self) {
  for first in 0..@frames by block {
    ends = @ends[first..][..block + 1]
    var heights = [i32(0); block], next_heights = [i32(0); block], starts = [u16(0); block]
    for k in 0..block { (heights[k], next_heights[k]) = (ends[k].y, ends[k + 1].y) }

    edit first_ms = @first_ms[first..][..block]
    for k in 0..block {
      (from, to) = (heights[k], next_heights[k])
      roughly = band((from + to) >> 1).clamp(0, ms_per_frame - 1)

      // 51 in 1024 is about a twentieth.
      met = band(from + (((to - from) * (roughly + 1) * 51) >> 10))
      first_ms[k] = u8((met - 1).clamp(0, i32(last_first_ms)))
    }

    for k in 0..block { starts[k] = u16((first + k) * ms_per_frame) + first_ms[k] }

    edit times = @times[near_ms * first..][..near_ms * block]
    for k in 0..near_ms * block { times[k] = starts[k / near_ms] + u16(k % near_ms) }
  }
}

// Returns the millisecond in which the beam is at this height.
inline fn band(y: i32) -> i32 { (y - first_y * fine + fine / 2) >> 7 }

expect band_height == 1 << 7

// Returns how many of `times` are before this one.
inline fn Stretch.times_before(self, time: Int) -> Int {
  frame = time / ms_per_frame
  if frame >= @frames { return near_ms * @frames }
  near_ms * frame + (time % ms_per_frame - @first_ms[frame]).clamp(0, near_ms)
}

inline fn Stretch.check_guesses(edit self) {
  claim @has_marked_covers(@frames)

  @whole_frames.clear()
  for first in 0..@frames by block {
    (grips, first_ms) = (@grips[first..][..block], @first_ms[first..][..block])
    spots = @spots[near_ms * first..][..near_ms * block]
    var firsts = [i32(0); block], lasts = [i32(0); block], speeds = [i32(0); block]
    for k in 0..block { firsts[k] = spots[near_ms * k].y }
    for k in 0..block { lasts[k] = spots[near_ms * k + near_ms - 1].y }
    for k in 0..block {
      speeds[k] = if grips[k].covered_ms == 0 { grips[k].speed } else { far }
    }

    var wrong =
      u64(masks.bitmask_x16(k => not is_enough(first_ms[k], firsts[k], lasts[k], speeds[k])))
    while wrong != 0 {
      invariant @has_marked_covers(first)
      invariant every k in 0..block { has_bit(wrong, k) or @has_marked_cover(first + k) }

      frame = first + masks.first_set_bit(wrong)
      wrong = masks.clear_first_set_bit(wrong)
      if frame >= @frames { break }
      if @grips[frame].covered_ms == ms_per_frame {
        @first_ms[frame] = all_covered
      } else {
        @place_whole_frame(frame)
      }
    }
  }
}

// Whether the pen can't see the beam before or after a passage, at whose ends it has these heights.
// If it's slower than the beam, the two only get farther apart.
inline fn is_enough(first_ms: u8, first_height: i32, last_height: i32, speed: i32) -> Bool {
  top = first_y * fine + i32(first_ms) * band_height
  is_clear_before = (first_ms == 0) | (first_height - speed - sight > top - fine)
  is_clear_after =
    (first_ms == u8(last_first_ms)) | (last_height + speed + sight < top + near_ms * band_height)
  (speed <= band_height) & is_clear_before & is_clear_after
}

simd fn Stretch.place_whole_frame(edit self, frame: Int) {
  claim every other in 0..@first_ms.size {
    other == frame or @first_ms[other] == (old @first_ms)[other]
  }

  simd512.enable()
  at = @whole_frames.size
  @whole_frames.grow_by(ms_per_frame + block, nowhere)
  @first_ms[frame] = all_placed
  @spots[near_ms * frame].x = i16(at / ms_per_frame)

  start = (@first_frame + frame) * ms_per_frame
  var done = 0
  for motion in @motions[@motions.partition_point(earlier => earlier.start <= start) - 1..] {
    if done == ms_per_frame { break }
    next = min(motion.start + motion.ms - start, ms_per_frame)
    if motion.from.is_covered {
      @whole_frames[at + done..at + next].fill(nowhere)
    } else {
      place(motion, start, frame_times[done..], next - done, edit @whole_frames[at + done..])
    }

    done = next
  }

  @whole_frames.truncate(at + ms_per_frame)
}

const frame_times: List<Time> = List.filled_by(ms_per_frame + block, ms => Time(ms))
