// Finds where a motion is at many times, sixteen at once.
//
// It works in single precision, with a limit on how far out that can be. A place that's so near the
// middle of two steps that it might round the other way is left to `Motion.point_after`.
import masks
import math { pi }
import ./motion { Motion }
import ./pen { Spot, far }
import ./raster { Point }

// Times and spots are taken in whole blocks, so their lists need room for one after the last.
pub const block = 16

// The most that one operation changes a single-precision number, as a share of it.
const rounding = 1.0 / F64(1 << 24)

// Sets `count` spots to where the motion is at as many times, which are milliseconds from `start`.
pub inline fn place(motion: Motion, start: Int, times: [u16], count: Int, edit spots: [Spot]) {
  from = motion.from.point
  match motion.shape {
    :rest => for at in 0..count by block { spots[at..at + block].fill(Spot.of(from)) }
    :line(to) => {
      (x, y) = (to.x - from.x, to.y - from.y)
      way = Way { origin: from, error: 10.0 * rounding * F64(max(x.abs(), y.abs())) }
      way.place(motion, start, times, count, edit spots, along => (along * F32(x), along * F32(y)))
    }
    :curve(bend, to) => {
      (x, y) = (Quadratic.of(from.x, bend.x, to.x), Quadratic.of(from.y, bend.y, to.y))
      way = Way { origin: from, error: 12.0 * rounding * max(x.steepest(), y.steepest()) }
      way.place(motion, start, times, count, edit spots, along => (x.at(along), y.at(along)))
    }
    :arc(center, degrees) => {
      (x, y) = (F32(from.x - center.x), F32(from.y - center.y))
      half_turns = F64(degrees) / 180.0
      error = (32.0 * half_turns.abs() + 24.0) * rounding * F64(x.abs() + y.abs())
      Way { origin: center, error }.place(motion, start, times, count, edit spots, along => {
        (sin, cos) = sin_and_cos(along * F32(half_turns))
        (x * cos - y * sin, x * sin + y * cos)
      })
    }
  }
}

// A path's places are worked out from its origin, and are within `error` steps of the true ones.
//
// Easing is out by at most 5 roundings: 2 from the time, and 3 of its own. So a line is out by 6 of
// its length, a curve by 8 of its steepest slope, and an arc by 7 pi for each half turn and 16
// more, of its radius. The errors that `place` gives are half as much again.
data Way { origin: Point, error: F64 }

inline fn Way.place(
  self,
  motion: Motion,
  start: Int,
  times: [u16],
  count: Int,
  edit spots: [Spot],
  path: fn(F32) -> (F32, F32),
) {
  elapsed = start - motion.start + 1

  // Single precision has to hold the times exactly, and the plain hand mustn't be far out itself.
  is_tame = motion.ms < 1 << 23 and max(@origin.x.abs(), @origin.y.abs()) < 1 << 23
  safe = F32(if is_tame { 0.4999 - @error } else { -1.0 })
  (origin_x, origin_y, pace) = (F32(@origin.x), F32(@origin.y), F32(1.0 / F64(motion.ms)))
  for at in 0..count by block {
    some_times = times[at..at + block]
    edit some_spots = spots[at..at + block]
    var fractions = [F32(0); block]
    for k in 0..block {
      time = (F32(elapsed) + F32(some_times[k])) * pace
      (x, y) = path(time * time * (3.0 - 2.0 * time))
      (whole_x, whole_y) = (x.round_half_even(), y.round_half_even())
      fractions[k] = max((x - whole_x).abs(), (y - whole_y).abs())
      some_spots[k] = Spot {
        x: i16((origin_x + whole_x).to_int_clamped(-far, far)),
        y: i16((origin_y + whole_y).to_int_clamped(-far, far)),
      }
    }

    var unsafe = u64(masks.bitmask_x16(k => not (fractions[k] <= safe)))
    while unsafe != 0 {
      k = masks.first_set_bit(unsafe)
      unsafe = masks.clear_first_set_bit(unsafe)
      if at + k < count {
        some_spots[k] = Spot.of(motion.point_after(elapsed + some_times[k]))
      }
    }
  }
}

// One coordinate of a curve, from its start.
data Quadratic { linear: F32, square: F32 }

inline fn Quadratic.of(from: Int, bend: Int, to: Int) -> Quadratic {
  Quadratic { linear: F32(2 * (bend - from)), square: F32(from - 2 * bend + to) }
}

inline fn Quadratic.at(self, along: F32) -> F32 { along * (@linear + along * @square) }
inline fn Quadratic.steepest(self) -> F64 { F64(@linear.abs() + 2.0 * @square.abs()) }

// The terms of Taylor's series for a quarter turn each way, by the power of the half turns.
const terms: List<F32> = List.filled_by(13, power => {
  var term = if power % 4 < 2 { 1.0 } else { -1.0 }
  for factor in 1..=power { term *= pi / F64(factor) }
  F32(term)
})

inline fn sin_and_cos(half_turns: F32) -> (F32, F32) {
  whole = half_turns.round_half_even()
  rest = half_turns - whole
  square = rest * rest
  var sin = terms[11], cos = terms[12]
  for power in [9, 7, 5, 3, 1] { sin = sin * square + terms[power] }
  for power in [10, 8, 6, 4, 2, 0] { cos = cos * square + terms[power] }
  is_even = (0.5 * whole).round_half_even() == 0.5 * whole
  if is_even { (sin * rest, cos) } else { (-(sin * rest), -cos) }
}
