// Plain versions of what has been tuned, to compare the tuned ones with.
import ./artwork { Artwork }
import ./frame { Frame }
import ./motion { Motion }
import ./pen { Pose }
import ./raster { Point }

// Returns the pose in each millisecond.
pub fn poses(motions: [Motion]) -> List<Pose> {
  var all = List<Pose>()
  for motion in motions {
    for elapsed in 1..=motion.ms {
      time = F64(elapsed) / F64(motion.ms)
      all.push(Pose { ..motion.from, point: point_at(motion, time * time * (3.0 - 2.0 * time)) })
    }
  }

  all
}

pub fn point_at(motion: Motion, along: F64) -> Point {
  from = motion.from.point
  match motion.shape {
    :rest => from
    :line(to) => nearest_point(between(from.x, to.x, along), between(from.y, to.y, along))
    :curve(bend, to) => {
      nearest_point(bezier(from.x, bend.x, to.x, along), bezier(from.y, bend.y, to.y, along))
    }
    :arc(center, degrees) => {
      angle = (F64(degrees) * along).to_radians()
      (sin, cos) = (angle.sin(), angle.cos())
      (x, y) = (F64(from.x - center.x), F64(from.y - center.y))
      nearest_point(F64(center.x) + x * cos - y * sin, F64(center.y) + x * sin + y * cos)
    }
  }
}

fn between(from: Int, to: Int, along: F64) -> F64 { F64(from) + F64(to - from) * along }

fn bezier(from: Int, bend: Int, to: Int, along: F64) -> F64 {
  between(from, bend, along) * (1.0 - along) + between(bend, to, along) * along
}

fn nearest_point(x: F64, y: F64) -> Point { Point { x: nearest(x), y: nearest(y) } }

fn nearest(steps: F64) -> Int {
  steps.round().to_int() else panic("a script's places are in range")
}

// Returns a line of CSV.
pub fn table_row(number: Int, frame: Frame, pen: Point) -> Text {
  showing = match frame.overlay {
    :dark => "dark"
    :dash(_) => "dash"
    :cross(_) => "cross"
    :flash(_) => "flash"
  }

  state = match frame.contact {
    none => "calibrating"
    some(:tracked(_)) => "tracked"
    some(:found(_)) => "found"
    some(:lost) => "lost"
  }

  seen = match sighting(frame) {
    some(point) => "{columns(point)},{point.distance_to(pen).to_fixed(2)}"
    none => ",,"
  }

  ink = match frame.mark {
    some(:dot(_)) => "dot"
    some(:line(_, _)) => "line"
    none => ""
  }

  pressed = Int(frame.is_tip_held)
  "{number * 20},{showing},{state},{columns(pen)},{seen},{pressed},{ink}\n"
}

fn columns(point: Point) -> Text { "{F64(point.x) / 8.0},{F64(point.y) / 8.0}" }

pub fn sighting(frame: Frame) -> Point? {
  match try frame.contact {
    :tracked(point) | :found(point) => point
    :lost => none
  }
}

// Returns the summary's line about ink, by drawing each frame's mark on a blank artwork.
pub fn ink_line(frames: [Frame]) -> Text {
  blank = Artwork()
  var stroke = 0, inked_strokes = Set<Int>(), dry_frames = 0
  for frame in frames {
    var artwork = Artwork()
    if frame.mark is some(mark) { artwork.draw(mark) } else { stroke += 1 }
    if artwork != blank { inked_strokes.add(stroke) } else if frame.is_tip_held { dry_frames += 1 }
  }

  strokes = inked_strokes.size.with_noun("stroke")
  "Ink      {strokes}, and {dry_frames.with_noun("frame")} pressed without ink"
}
