import ./hand { hand_of, in_whole_frames, random_motions }
import ./motion { Shape }
import ./pen { Pose }
import ./plain

// Whether the pen could see a pixel that the beam strikes in this millisecond.
fn may_see_beam(pose: Pose, ms: Int) -> Bool {
  lines = List.filled_by(16, line => 16 * (ms - 1) + line)
  not pose.is_covered and lines.any(y => y < 256 and (8 * y - pose.point.y).abs() < 86)
}

// Returns how many passages have three spots.
fn expect_plain_poses(motions: [Motion], frames_at_once: Int) -> Int {
  filled = in_whole_frames(motions)
  hand = hand_of(filled)
  all_poses = plain.poses(filled)
  var stretch = Stretch(), short_passages = 0
  for first in 0..hand.frames() by frames_at_once {
    stretch.fill(hand, first, min(frames_at_once, hand.frames() - first))
    for frame in 0..stretch.frames {
      poses = all_poses[20 * (first + frame)..][..20]
      passage = stretch.passage(frame)
      expect passage.pressed_ms == poses.count(pose => pose.is_pressed)
      if passage.spots.size == 3 { short_passages += 1 }
      for ms, pose in poses {
        expect stretch.pen_at(frame, ms) == pose.point
        match passage.spots.get(ms - passage.first_ms) {
          some(spot) => expect spot == if pose.is_covered { nowhere } else { Spot.of(pose.point) }
          none => expect not may_see_beam(pose, ms)
        }
      }
    }
  }

  short_passages
}

test "passages have the plain poses, and leave out none that could see the beam" (seed: u16) {
  _ = expect_plain_poses(random_motions(seed, 150), [1, 7, 100, max_frames][seed % 4])
}

test "an ordinary stroke needs only three spots in each frame" {
  from = Pose { point: Point { x: 0, y: -300 } }
  to = Point { x: 2000, y: 2400 }
  expect expect_plain_poses([Motion { start: 0, from, shape: :line(to), ms: 400 }], 20) == 20
}

test "a jump is noticed in any millisecond, even if the pen comes straight back" {
  (here, there) = (Point { x: 0, y: 1500 }, Point { x: 0, y: 40 })
  start = each(1..45)
  _ = expect_plain_poses(
    [
      Motion { start: 0, from: Pose { point: here }, shape: :rest, ms: u32(start) },
      Motion { start, from: Pose { point: here }, shape: :line(there), ms: 0 },
      Motion { start, from: Pose { point: there }, shape: :rest, ms: 1 },
      Motion { start: start + 1, from: Pose { point: there }, shape: :line(here), ms: 0 },
      Motion { start: start + 1, from: Pose { point: here }, shape: :rest, ms: 30 },
    ],
    2,
  )
}

test "a whole stretch may be too fast to guess" {
  from = Pose { point: Point { x: 1280, y: 320 } }
  shape = Shape.arc(Point { x: 1280, y: 960 }, 2_000_000)
  motion = Motion { start: 0, from, shape, ms: u32(max_frames * 20) }
  expect expect_plain_poses([motion], max_frames) == 0
}
