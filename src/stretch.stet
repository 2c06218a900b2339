// Works out the pen's passages for a run of frames, many milliseconds at a time.
//
// The beam is near the pen for only three of a frame's twenty milliseconds. A guess at which three
// comes from where the frame starts and ends, and is checked against how fast the hand can be
// going. Where that check fails, the passage has all twenty.
import cpu/simd512
import ./hand { Hand, Motion, ease, pose_at }
import ./pen { Passage, Spot, far, near_ms, nowhere, sight }
import ./raster { Point, fine, first_y, lines_per_ms, ms_per_frame, tube }

pub const max_frames = 1024

// Loops work on whole blocks, so each list has room for a block after its last item.
const block = 16

// In one millisecond, the beam goes this far down, in a Point's steps.
const band_height = lines_per_ms * fine

// From the end of a passage that starts here, the beam is below the tube.
const last_first_ms = (tube.bottom + 1 - first_y) / lines_per_ms - near_ms

// A millisecond, counted from the start of the stretch.
type Time = u16

// The stretch's first millisecond, and then the last of each frame.
const end_times: List<Time> =
  List.filled_by(max_frames + 1 + block, frames => Time(max(frames * ms_per_frame - 1, 0)))

// What the motions do in a frame.
data Grip {
  pressed_ms: u8 = 0,
  covered_ms: u8 = 0,
  speed: u16 = 0,  // The most that the pen's y changes in a millisecond.
}

// A passage, as a range of `spots`.
data Span { at: u16 = 0, size: u8 = 0, first_ms: u8 = 0 }

// Its lists are kept from one `fill` to the next.
pub type Stretch {
  pub readonly first_frame: Int = 0,
  pub readonly frames: Int = 0,
  motions: List<Motion> = [],
  grips: List<Grip> = [],
  spans: List<Span> = [],
  ends: List<Spot> = [],   // At `end_times`.
  times: List<Time> = [],  // The three that were guessed for each frame.
  spots: List<Spot> = [],  // At `times`, and then twenty for each wrong guess.
}

pub fn Stretch.new() -> Stretch { Stretch {} }

pub inline fn Stretch.passage(self, frame: Int) -> Passage {
  span = @spans[frame]
  Passage {
    first_ms: span.first_ms,
    spots: @spots[Int(span.at)..Int(span.at) + span.size],
    pressed_ms: @grips[frame].pressed_ms,
  }
}

// Returns where the pen really is, in any millisecond of a frame.
pub inline fn Stretch.pen_at(self, frame: Int, ms: Int) -> Point {
  span = @spans[frame]
  spot = if 0 <= ms - span.first_ms < span.size {
    @spots[Int(span.at) + ms - span.first_ms]
  } else if ms == ms_per_frame - 1 {
    @ends[frame + 1]
  } else {
    nowhere
  }

  if spot.is_exact() { return spot.point() }
  pose_at(@motions, (@first_frame + frame) * ms_per_frame + ms).point
}

pub simd fn Stretch.fill(edit self, source: Hand, first_frame: Int, frames: Int) {
  require 0 < frames <= max_frames

  simd512.enable()
  (@first_frame, @frames) = (first_frame, frames)
  source.find_motions(first_frame, frames, edit @motions)
  @grips.grow_to(frames + block, Grip {})
  @spans.grow_to(frames, Span {})
  @ends.grow_to(frames + 1 + block, nowhere)
  @times.grow_to(near_ms * frames + block, 0)
  @spots.grow_to(near_ms * frames + block, nowhere)

  start = first_frame * ms_per_frame
  var done = 0
  for motion in @motions {
    end = min(motion.start + motion.ms - start, frames * ms_per_frame)
    add_grips(motion, max(motion.start - start, 0), end, edit @grips)
    next = 1 + end / ms_per_frame
    place(motion, start, end_times[done..], next - done, edit @ends[done..])
    done = next
  }

  guess(@ends[..frames + 1], edit @spans[..frames], edit @times[..near_ms * frames])
  done = 0
  for motion in @motions {
    next = @times_before(motion.start + motion.ms - start)
    place(motion, start, @times[done..], next - done, edit @spots[done..])
    done = next
  }

  @check_guesses()
}

// Counts a motion from one time to another. Later frames may be overwritten. A jump between two
// frames is part of neither.
inline fn add_grips(motion: Motion, start: Int, end: Int, edit grips: [Grip]) {
  pressed = u8(motion.from.is_pressed)
  covered = u8(motion.from.is_covered)
  speed = u16(motion.top_speed().to_int_clamped(0, far))
  (first, last) = (start / ms_per_frame, max(end - 1, start) / ms_per_frame)
  earlier = if start % ms_per_frame == 0 { Grip {} } else { grips[first] }

  whole = Grip { pressed_ms: pressed * ms_per_frame, covered_ms: covered * ms_per_frame, speed }
  for at in first..last by block { grips[at..at + block].fill(whole) }

  last_ms = u8(end - last * ms_per_frame)
  grips[last] = Grip { pressed_ms: pressed * last_ms, covered_ms: covered * last_ms, speed }
  first_ms = u8(min(end, (first + 1) * ms_per_frame) - start)
  grips[first] = Grip {
    pressed_ms: earlier.pressed_ms + pressed * first_ms,
    covered_ms: earlier.covered_ms + covered * first_ms,
    speed: max(earlier.speed, speed),
  }
}

// Sets `count` spots to where a motion is at as many times. Up to a block more may be overwritten.
inline fn place(motion: Motion, start: Int, times: [Time], count: Int, edit spots: [Spot]) {
  from = motion.from.point
  clock = (F64(start - motion.start + 1), F64(motion.ms))
  match motion.shape {
    :rest => for at in 0..count by block { spots[at..at + block].fill(Spot.of(from)) }
    :line(to) => place_by(clock, times, count, edit spots, along => hand.on_line(from, to, along))
    :curve(bend, to) =>
      place_by(clock, times, count, edit spots, along => hand.on_curve(from, bend, to, along))
    :arc(center, degrees) =>
      place_by(clock, times, count, edit spots, along => hand.on_arc(from, center, degrees, along))
  }
}

inline fn place_by(
  clock: (F64, F64),
  times: [Time],
  count: Int,
  edit spots: [Spot],
  path: fn(F64) -> (F64, F64),
) {
  (elapsed_at_start, ms) = clock
  for at in 0..count by block {
    some_times = times[at..at + block]
    edit some_spots = spots[at..at + block]
    for k in 0..block {
      (x, y) = path(ease((elapsed_at_start + F64(some_times[k])) / ms))
      some_spots[k] = Spot {
        x: i16(x.round().to_int_clamped(-far, far)),
        y: i16(y.round().to_int_clamped(-far, far)),
      }
    }
  }
}

// Centers each passage on where the beam would meet the pen, if that went at a steady speed.
inline fn guess(ends: [Spot], edit spans: [Span], edit times: [Time]) {
  require ends.size == spans.size + 1, times.size == near_ms * spans.size
  require spans.size <= max_frames

  for frame in 0..spans.size {
    (from, to) = (i32(ends[frame].y), i32(ends[frame + 1].y))
    roughly = band((from + to) >> 1).clamp(0, ms_per_frame - 1)

    // 51 in 1024 is about a twentieth.
    first_ms =
      (band(from + (((to - from) * (roughly + 1) * 51) >> 10)) - 1).clamp(0, i32(last_first_ms))
    spans[frame] = Span { at: u16(near_ms * frame), size: near_ms, first_ms: u8(first_ms) }
  }

  for frame in 0..spans.size {
    for k in 0..near_ms {
      times[near_ms * frame + k] = Time(frame * ms_per_frame + spans[frame].first_ms + k)
    }
  }
}

// Returns the millisecond in which the beam is at this height.
inline fn band(y: i32) -> i32 { (y - first_y * fine + fine / 2) >> 7 }

expect band_height == 1 << 7

// Returns how many of `times` are before this one.
inline fn Stretch.times_before(self, time: Int) -> Int {
  frame = time / ms_per_frame
  if frame >= @frames { return near_ms * @frames }
  near_ms * frame + (time % ms_per_frame - @spans[frame].first_ms).clamp(0, near_ms)
}

inline fn Stretch.check_guesses(edit self) {
  var used = near_ms * @frames
  for frame in 0..@frames {
    grip = @grips[frame]
    first_ms = Int(@spans[frame].first_ms)
    ys = (@spots[near_ms * frame].y, @spots[near_ms * frame + near_ms - 1].y)
    if (grip.covered_ms == 0) & is_enough(first_ms, ys.0, ys.1, grip.speed) { continue }
    if grip.covered_ms == ms_per_frame {
      @spans[frame].size = 0
    } else {
      @place_whole_frame(frame, used)
      used += ms_per_frame
    }
  }
}

// Whether the pen can't see the beam before or after a passage, at whose ends it has these heights.
// If it's slower than the beam, the two only get farther apart.
inline fn is_enough(first_ms: Int, first_y_of_pen: Int, last_y_of_pen: Int, speed: Int) -> Bool {
  top = first_y * fine + first_ms * band_height
  is_clear_before = (first_ms == 0) | (first_y_of_pen - speed - sight > top - fine)
  is_clear_after =
    (first_ms == last_first_ms) | (last_y_of_pen + speed + sight < top + near_ms * band_height)
  (speed <= band_height) & is_clear_before & is_clear_after
}

simd fn Stretch.place_whole_frame(edit self, frame: Int, at: Int) {
  simd512.enable()
  @spots.grow_to(at + ms_per_frame + block, nowhere)
  @spans[frame] = Span { at: u16(at), size: ms_per_frame, first_ms: 0 }

  start = (@first_frame + frame) * ms_per_frame
  var done = 0
  for motion in @motions[@motions.partition_point(earlier => earlier.start <= start) - 1..] {
    if done == ms_per_frame { break }
    next = min(motion.start + motion.ms - start, ms_per_frame)
    if motion.from.is_covered {
      @spots[at + done..at + next].fill(nowhere)
    } else {
      place(motion, start, frame_times[done..], next - done, edit @spots[at + done..])
    }

    done = next
  }
}

const frame_times: List<Time> = List.filled_by(ms_per_frame + block, ms => Time(ms))
