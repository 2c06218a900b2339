import ./bench { latched, resting_at, right_lag }
import ./raster { Rectangle }

fn tracker_at(x: Int, y: Int) -> Tracker { Tracker(right_lag(0), Pixel { x, y }.center()) }

// Runs a frame with the pen at this pixel.
fn Tracker.see(edit self, x: Int, y: Int, is_tip_held: Bool = false) -> Contact {
  pulses = latched(resting_at(Pixel { x, y }.center()), @overlay(), @setting())
  @read(Reading { pulses, is_tip_held })
}

fn is_tracked_at(contact: Contact, x: Int, y: Int) -> Bool {
  contact is :tracked(point) and point.distance_to(Pixel { x, y }.center()) <= 0.5
}

test "the cross leads a pen that speeds up to far more than its view in each frame" {
  var tracker = tracker_at(10, 10), x = 10, y = 10
  for frame in 1..=10 {
    x += 5 * frame
    y += 3 * frame
    expect is_tracked_at(tracker.see(x, y), x, y)
  }
}

test "a search widens, and then flashes the screen 2.5 times a second" {
  var tracker = tracker_at(100, 100), shown = List<Overlay>()
  for _ in 0..44 {
    shown.push(tracker.overlay())
    expect tracker.see(-500, -500) == :lost
  }

  expect shown[0] == :cross(Pixel { x: 100, y: 100 })
  expect shown[1] == :flash(Rectangle { left: 60, top: 60, right: 140, bottom: 140 })
  expect shown[2] == :flash(Rectangle { left: 4, top: 4, right: 196, bottom: 196 })
  for frame in 3..44 {
    expect shown[frame] == if frame is 3 | 23 | 43 { :flash(tube) } else { :dark }
  }
}

test "pressing a lost pen lights the screen at once" {
  var tracker = tracker_at(100, 100)
  for _ in 0..8 { _ = tracker.see(-500, -500) }
  expect tracker.see(300, 20, is_tip_held: true) == :lost
  expect tracker.see(300, 20, is_tip_held: true) is :found(_)
  expect is_tracked_at(tracker.see(300, 20, is_tip_held: true), 300, 20)
}

test "a pen that jumps anywhere on the artwork is back on the cross within eight frames" {
  for y in 0..240 by 3 {
    for x in 0..320 by 3 {
      var tracker = tracker_at(20, 30)
      for _ in 0..7 { _ = tracker.see(x, y) }
      for _ in 0..3 { expect is_tracked_at(tracker.see(x, y), x, y) }
    }
  }
}

test "a pen that shoots off and keeps going is caught" {
  var tracker = tracker_at(0, 100)
  for frame in 1..=5 { _ = tracker.see(25 * frame, 100) }
  for frame in 6..=12 {
    expect is_tracked_at(tracker.see(25 * frame, 100), 25 * frame, 100)
  }
}

test "two sightings in a row leave two trackers alike, whatever came before" {
  var from_left = tracker_at(97, 100), from_right = tracker_at(103, 100)
  expect from_left.see(100, 100) == from_right.see(100, 100) and from_left != from_right
  expect from_left.see(100, 102) == from_right.see(100, 102) and from_left == from_right
}
