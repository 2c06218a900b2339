import random
import ./motion { pose_at }
import ./plain

const start = Pose { point: Point { x: 800, y: 0 } }

pub fn hand_of(motions: [Motion]) -> Hand {
  var hand = Hand()
  for motion in motions { hand.add(motion) }
  hand
}

// Returns the motions, and then a rest that fills their last frame.
pub fn in_whole_frames(motions: [Motion]) -> List<Motion> {
  last = motions[motions.size - 1]
  end = last.start + last.ms
  motions + [Motion { start: end, from: last.end(), shape: :rest, ms: u32(end.round_up(20) - end) }]
}

// Returns all of a hand's motions, even those at its ends that take no time.
pub fn motions_of(hand: Hand) -> List<Motion> {
  var motions = List<Motion>(), place = hand.bookmarks.first() else return []
  while place.at < hand.code_size { motions.push(hand.read(edit place)) }
  motions
}

fn points(shape: Shape, ms: u32) -> List<Point> {
  hand = hand_of(in_whole_frames([Motion { start: 0, from: start, shape, ms }]))
  var motions = List<Motion>()
  hand.find_motions(0, hand.frames(), edit motions)
  List.filled_by(hand.frames() * 20, time => pose_at(motions, time).point)
}

// Returns motions of every shape and speed, some of which go far off the screen.
pub fn random_motions(seed: Int, count: Int) -> List<Motion> {
  var rng = random.new(seed), motions = List<Motion>(), from = start, time = 0
  for _ in 0..count {
    reach = [30, 1400, 1400, 1400, 1400, 1400, 40_000, 1 << 34][rng.below(8)]
    places = [0; 2].map(_ => Point {
      x: 1280 + rng.between(-reach, reach),
      y: 960 + rng.between(-reach, reach),
    })

    shapes: List<Shape> = [
      :rest,
      :line(places[0]),
      :curve(places[1], places[0]),
      :arc(places[0], i32(rng.between(-400, 400))),
    ]
    from.is_pressed = rng.chance(0.7)
    from.is_covered = rng.chance(0.1)
    ms = u32(rng.below([2, 30, 300, 1500][rng.below(4)]))
    motion = Motion { start: time, from, shape: shapes[rng.below(4)], ms }
    motions.push(motion)
    from.point = plain.point_at(motion, 1.0)
    time += ms
  }

  motions
}

test "a line starts and stops gently, and a rest keeps the pen where it ended" {
  xs = points(:line(Point { x: 1800, y: 0 }), 10).map(point => point.x)
  expect xs[..10] == [828, 904, 1016, 1152, 1300, 1448, 1584, 1696, 1772, 1800]
  expect xs[10..] == [1800; 10]
}

test "a curve goes halfway to its bend" {
  path = points(:curve(Point { x: 1000, y: 400 }, Point { x: 1200, y: 0 }), 40)
  expect path[19] == Point { x: 1000, y: 200 } and path[39] == Point { x: 1200, y: 0 }
}

test "an arc keeps its radius, and a positive angle turns clockwise on the screen" {
  center = Point { x: 0, y: 0 }
  path = points(:arc(center, 180), 100)
  expect path.all(point => (point.distance_to(center) - 100.0).abs() < 0.1)
  expect path[49] == Point { x: 0, y: 800 } and path[99] == Point { x: -800, y: 0 }
}

test "there are just enough frames for the motions" (durations: List<u8>) {
  var hand = Hand()
  for ms in durations {
    hand.add(Motion { start: hand.ms, from: start, shape: :rest, ms })
  }

  expect hand.frames() == durations.sum(ms => Int(ms)).ceil_div(20)
}

test "a hand gives the plain poses, wherever it's picked up" (seed: u16) {
  motions = in_whole_frames(random_motions(seed, 200))
  hand = hand_of(motions)
  expect motions_of(hand) == motions

  expected = plain.poses(motions)
  var found = List<Motion>()
  for frame in reverse 0..hand.frames() by 7 {
    hand.find_motions(frame, 1, edit found)
    for ms in 20 * frame..20 * frame + 20 { expect pose_at(found, ms) == expected[ms] }
  }
}
