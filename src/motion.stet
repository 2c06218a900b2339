// One motion of the hand, and where its path has the pen at each moment.
import ./pen { Pose }
import ./raster { Point, fine }

pub type Shape =
  | rest
  | line(to: Point)
  | curve(bend: Point, to: Point)     // A quadratic Bézier curve.
  | arc(center: Point, degrees: i32)  // Clockwise, if the angle is positive.

// It lasts for `ms` milliseconds, of which the first is number `start` in the script.
pub data Motion { start: Int, from: Pose, shape: Shape, ms: u32 }

pub spec fn Motion.end_ms(self) -> Int { @start + @ms }

// Returns the pose in a millisecond of the script that one of the motions covers.
pub fn pose_at(motions: [Motion], ms: Int) -> Pose {
  motion = motions[motions.partition_point(earlier => earlier.start <= ms) - 1]
  Pose { ..motion.from, point: motion.point_after(ms - motion.start + 1) }
}

// Like a real hand, it starts and stops gently.
pub fn Motion.point_after(self, elapsed_ms: Int) -> Point {
  time = F64(elapsed_ms) / F64(@ms)
  @point_at(time * time * (3.0 - 2.0 * time))
}

// Returns a limit on how much the pen's y changes from one millisecond to the next.
pub inline fn Motion.top_speed(self) -> F64 {
  from = @from.point
  steepest = match @shape {
    :rest => return 0.0
    :line(to) => F64((to.y - from.y).abs())
    :curve(bend, to) => F64(2 * max((bend.y - from.y).abs(), (to.y - bend.y).abs()))
    :arc(center, degrees) => from.distance_to(center) * F64(fine) * F64(degrees).to_radians().abs()
  }

  // Any number of jumps can come between two milliseconds.
  if @ms == 0 { return F64.infinity() }

  // Easing is fastest halfway, at 1.5. The rest allows for rounding the places, and this limit.
  1.5 * steepest / F64(@ms) + 2.0
}

pub inline fn Motion.end(self) -> Pose {
  point = match @shape {
    :rest => @from.point
    :line(to) | :curve(_, to) => to
    :arc(_, _) => @point_at(1.0)
  }

  Pose { ..@from, point }
}

// Returns the point that's this far along the path, from 0 to 1.
fn Motion.point_at(self, along: F64) -> Point {
  from = @from.point
  match @shape {
    :rest => from
    :line(to) => nearest_point(between(from.x, to.x, along), between(from.y, to.y, along))
    :curve(bend, to) => {
      nearest_point(bezier(from.x, bend.x, to.x, along), bezier(from.y, bend.y, to.y, along))
    }
    :arc(center, degrees) => {
      angle = (F64(degrees) * along).to_radians()
      (sin, cos) = (angle.sin(), angle.cos())
      (x, y) = (F64(from.x - center.x), F64(from.y - center.y))
      nearest_point(F64(center.x) + x * cos - y * sin, F64(center.y) + x * sin + y * cos)
    }
  }
}

fn between(from: Int, to: Int, along: F64) -> F64 { F64(from) + F64(to - from) * along }

fn bezier(from: Int, bend: Int, to: Int, along: F64) -> F64 {
  between(from, bend, along) * (1.0 - along) + between(bend, to, along) * along
}

fn nearest_point(x: F64, y: F64) -> Point { Point { x: nearest(x), y: nearest(y) } }

fn nearest(steps: F64) -> Int {
  steps.round().to_int() else panic("a script's places are in range")
}
