// The visitor's hand, which moves the pen through a list of motions, a millisecond at a time.
import ./pen { Pose, Poses }
import ./raster { Point, ms_per_frame }

pub type Shape =
  | rest
  | line(to: Point)
  | curve(bend: Point, to: Point)     // A quadratic Bézier curve.
  | arc(center: Point, degrees: i32)  // Clockwise, if the angle is positive.

pub data Motion { from: Pose, shape: Shape, ms: u32 }

pub type Hand {
  motions: List<Motion>,
  current: Size = 0,
  elapsed_ms: u32 = 0,  // In the current motion.
}

pub fn Hand.new(take motions: List<Motion>) -> Hand { Hand { motions } }

// Returns none once the motions are over. If they end within a frame, the hand rests for the rest
// of it.
pub fn Hand.next_frame(edit self) -> Poses? {
  var poses = [try @next_pose(); ms_per_frame]
  for ms in 1..ms_per_frame { poses[ms] = @next_pose() else poses[ms - 1] }
  poses
}

fn Hand.next_pose(edit self) -> Pose? {
  loop {
    motion = try @motions.get(@current)
    if @elapsed_ms < motion.ms {
      @elapsed_ms += 1

      // Like a real hand, it starts and stops gently.
      time = F64(@elapsed_ms) / F64(motion.ms)
      return Pose { ..motion.from, point: motion.point_at(time * time * (3.0 - 2.0 * time)) }
    }

    @current += 1
    @elapsed_ms = 0
  }
}

pub fn Motion.end(self) -> Pose { Pose { ..@from, point: @point_at(1.0) } }

// Returns the point that's this far along the path, from 0 to 1.
fn Motion.point_at(self, along: F64) -> Point {
  from = @from.point
  match @shape {
    :rest => from
    :line(to) => nearest_point(between(from.x, to.x, along), between(from.y, to.y, along))
    :curve(bend, to) => {
      nearest_point(bezier(from.x, bend.x, to.x, along), bezier(from.y, bend.y, to.y, along))
    }
    :arc(center, degrees) => {
      angle = (F64(degrees) * along).to_radians()
      (sin, cos) = (angle.sin(), angle.cos())
      (x, y) = (F64(from.x - center.x), F64(from.y - center.y))
      nearest_point(F64(center.x) + x * cos - y * sin, F64(center.y) + x * sin + y * cos)
    }
  }
}

fn between(from: Int, to: Int, along: F64) -> F64 { F64(from) + F64(to - from) * along }

fn bezier(from: Int, bend: Int, to: Int, along: F64) -> F64 {
  between(from, bend, along) * (1.0 - along) + between(bend, to, along) * along
}

fn nearest_point(x: F64, y: F64) -> Point { Point { x: nearest(x), y: nearest(y) } }

fn nearest(steps: F64) -> Int {
  steps.round().to_int() else panic("a script's places are in range")
}
