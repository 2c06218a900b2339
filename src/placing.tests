import random
import ./motion { Shape }
import ./pen { Pose }
import ./plain

test "every place is the plain hand's, at any size of path and of time" (seed: Int) {
  var rng = random.new(seed), spots = List.filled(1000 + block, Spot { x: 0, y: 0 })
  times = List.filled_by(1000 + block, ms => u16(ms))
  for _ in 0..30 {
    reach = [2, 3000, 3000, 30_000, 1 << 23, 1 << 34][rng.below(6)]
    places = [0; 3].map(_ => Point { x: rng.between(-reach, reach), y: rng.between(-reach, reach) })
    from = if rng.chance(0.5) { places[2] } else { Point { x: 801, y: 640 } }
    degrees = i32(rng.between(-400, 400) * [1, 1, 100, 5_000_000][rng.below(4)])
    shapes: List<Shape> = [:line(places[0]), :curve(places[1], places[0]), :arc(places[0], degrees)]
    ms = rng.between(1000, [1000, 5000, 1 << 23, 1 << 31][rng.below(4)])
    motion = Motion {
      start: 0,
      from: Pose { point: from },
      shape: shapes[rng.below(3)],
      ms: u32(ms),
    }

    start = [0, rng.between(0, ms - 1000), ms - 1000][rng.below(3)]
    place(motion, start, times, 1000, edit spots)
    for index in 0..1000 {
      time = F64(start + index + 1) / F64(ms)
      expect spots[index] == Spot.of(plain.point_at(motion, time * time * (3.0 - 2.0 * time)))
    }
  }
}

test "the sine and cosine are within ten roundings" {
  for step in -20_000..=20_000 {
    half_turns = F32(step) / 9973.0
    (sin, cos) = sin_and_cos(half_turns)
    expect (F64(sin) - (pi * F64(half_turns)).sin()).abs() <= 10.0 * rounding
    expect (F64(cos) - (pi * F64(half_turns)).cos()).abs() <= 10.0 * rounding
  }
}
