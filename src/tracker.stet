// Keeps the cross under the pen, and searches for the pen when the cross loses it.
import ./latch { Lag, Pulses, Reading, Setting }
import ./overlay { Overlay, flash_around }
import ./raster { Pixel, Point, tube }
import ./sighting

// A search flashes a small square, a large one, and then the whole screen.
const square_reaches = [40, 96]

// By then, the cross and each of the squares have missed the pen.
const misses_before_whole_screen = 1 + square_reaches.size

// After that, the pen has probably been put down, and the screen flashes only once in this many
// frames, which is under three times a second.
const idle_flash_frames = 20

// Sightings with more than this many frames between them say nothing about the pen's speed.
const longest_gap_for_speed = 2

// What one frame showed of the pen.
pub type Contact =
  | tracked(Point)  // It saw the cross.
  | found(Point)    // It saw a search flash.
  | lost

pub spec fn Contact.seen(self) -> Point? {
  if self is :tracked(point) | :found(point) { point } else { none }
}

pub type Tracker {
  pub readonly lag: Lag,
  last_seen: Point,
  velocity: Point = Point { x: 0, y: 0 },  // Per frame.
  missed_frames: Size = 0,                 // Since `last_seen`.
  is_tip_held: Bool = false,
}

pub fn Tracker.new(lag: Lag, pen: Point) -> Tracker { Tracker { lag, last_seen: pen } }

pub fn Tracker.searching(lag: Lag) -> Tracker {
  claim result.overlay() == :flash(tube)

  Tracker { lag, last_seen: Point { x: 0, y: 0 }, missed_frames: misses_before_whole_screen }
}

pub spec fn Tracker.lags_behind(self, other: Tracker, dots: Int) -> Bool {
  @lag.half_dots == other.lag.half_dots + 2 * dots and Tracker { ..self, lag: other.lag } == other
}

// Whether a frame with this sighting, or none, turns it into `next`. Nothing else counts.
pub spec fn Tracker.becomes(self, next: Tracker, seen: Point?, is_tip_held: Bool) -> Bool {
  if next.lag != @lag or next.is_tip_held != is_tip_held { return false }
  point = seen
    else return (next.last_seen, next.velocity) == (@last_seen, @velocity)
      and next.missed_frames == @missed_frames + 1

  next.last_seen == point
    and next.missed_frames == 0
    and next.velocity.x == @speed(point.x - @last_seen.x)
    and next.velocity.y == @speed(point.y - @last_seen.y)
}

spec fn Tracker.speed(self, distance: Int) -> Int {
  match @missed_frames {
    0 => distance
    1 => distance / 2
    2 => distance / 3
    else => 0
  }
}

// Whether both saw the pen in the last frame, and in the same place.
pub spec fn Tracker.has_just_seen_as(self, other: Tracker) -> Bool {
  @missed_frames == 0 and other.missed_frames == 0 and @last_seen == other.last_seen
}

// Returns what to show in the next frame.
pub inline fn Tracker.overlay(self) -> Overlay {
  match @missed_frames {
    0 => :cross(@expected())
    missed if missed < misses_before_whole_screen =>
      flash_around(@expected(), square_reaches[missed - 1])

    // Someone who's pressing the pen shouldn't have to wait for a flash.
    missed if @is_tip_held or (missed - misses_before_whole_screen) % idle_flash_frames == 0 =>
      :flash(tube)
    else => :dark
  }
}

// Returns the center of the cross, if that's what to show.
pub inline fn Tracker.cross(self) -> Pixel? {
  if @missed_frames == 0 { @expected() } else { none }
}

// On the cross, the pulse to time is the flat arm's.
pub inline fn Tracker.setting(self) -> Setting { Setting { lag: @lag, timed_line: @cross()?.y } }

// Takes the reading of a frame that showed `overlay()`.
pub inline fn Tracker.read(edit self, reading: Reading) -> Contact {
  claim (old self).becomes(self, result.seen(), reading.is_tip_held)

  contact = @locate(reading)
  match contact {
    :tracked(point) | :found(point) => @move_to(point)
    :lost => @missed_frames += 1
  }

  @is_tip_held = reading.is_tip_held
  contact
}

// The same if the cross has the pen. For any other frame, it returns none and changes nothing.
pub inline fn Tracker.follow(edit self, pulses: Pulses, is_tip_held: Bool) -> Point? {
  point = try sighting.on_cross(pulses, @lag, try @cross())
  @move_to(point)
  @is_tip_held = is_tip_held
  point
}

inline fn Tracker.locate(self, reading: Reading) -> Contact {
  pulses = reading.pulses else return :lost
  if @cross() is some(center) {
    return :tracked(sighting.on_cross(pulses, @lag, center) else return :lost)
  }

  if @overlay() is :flash(_) {
    :found(sighting.in_flash(pulses, @lag) else return :lost)
  } else {
    :lost
  }
}

inline fn Tracker.move_to(edit self, point: Point) {
  frames = @missed_frames + 1
  @velocity = if @missed_frames == 0 {
    Point { x: point.x - @last_seen.x, y: point.y - @last_seen.y }
  } else if @missed_frames <= longest_gap_for_speed {
    Point { x: (point.x - @last_seen.x) / frames, y: (point.y - @last_seen.y) / frames }
  } else {
    Point { x: 0, y: 0 }
  }

  @last_seen = point
  @missed_frames = 0
}

// Returns where the pen should be a frame after it was last seen.
inline fn Tracker.expected(self) -> Pixel {
  Point { x: @last_seen.x + @velocity.x, y: @last_seen.y + @velocity.y }.nearest_pixel()
}
