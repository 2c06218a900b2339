import ./artwork { Artwork }
import ./bench { Poses, latched, resting_at, right_lag }
import ./latch { Setting }
import ./overlay { Overlay }
import ./raster { tube }
import ./sensor { Delay }

const center = Pixel { x: 100, y: 80 }
const lag_without_delay = right_lag(0)

fn seen_from(point: Point, overlay: Overlay, delay: Delay) -> Pulses {
  setting = Setting { lag: right_lag(delay) }
  latched(resting_at(point), overlay, setting, delay) else panic("the pen should see it")
}

fn seen_of_cross(poses: Poses, cross: Pixel, artwork: Artwork = Artwork.new()) -> Pulses? {
  latched(poses, :cross(cross), Setting { lag: lag_without_delay, timed_line: cross.y }, 0, artwork)
}

test "the dash gives the same lag wherever the pen sees all of it" (delay: Delay) {
  for x in 95..=105 {
    for y in 77..=83 {
      pulses = seen_from(Pixel { x, y }.center(), :dash(center), delay)
      expect time_dash(pulses, center) == Timing { lag: right_lag(delay), is_exact: true }
    }
  }

  expect time_dash(seen_from(center.center(), :flash(tube), delay), center) is none
}

test "a timing that's called exact is so, from any place and however the tube cuts the dash" {
  dash = Pixel { x: each(100, -18, -17, -16, -15, -14, 333, 334, 335, 336, 337), y: 80 }
  for down in -88..=88 {
    for across in -112..=112 {
      poses = resting_at(Point { x: 8 * dash.x + across, y: 8 * dash.y + down })
      pulses = latched(poses, :dash(dash), Setting { lag: lag_without_delay }) else continue
      timing = time_dash(pulses, dash) else panic("a dash makes one pulse")
      if timing.is_exact { expect timing.lag == lag_without_delay }

      // Any other is still good enough to read the flash that follows.
      expect timing.lag.keeps_lines()
    }
  }
}

test "a flash finds the pen anywhere on the artwork" (x: u16, y: u16, delay: Delay) {
  point = Point { x: x % (320 * 8), y: y % (240 * 8) }
  found = in_flash(seen_from(point, :flash(tube), delay), right_lag(delay))
  expect found is some(place) and place.distance_to(point) <= 1.0
}

test "the cross finds a pen within 8 pixels, and is never a pixel out, on bare glass or ink" {
  var artwork = Artwork.new()
  last_inked_column = each(0, 100, 200)
  for y in 0..200 {
    artwork.draw(:line(Pixel { x: 0, y }, Pixel { x: last_inked_column, y }))
  }

  for y in 66 * 8..=94 * 8 by 3 {
    for x in 86 * 8..=114 * 8 by 3 {
      point = Point { x, y }
      pulses = seen_of_cross(resting_at(point), center, artwork)
      match if pulses is some(seen) { on_cross(seen, lag_without_delay, center) } else { none } {
        some(found) => expect found.distance_to(point) <= 1.0
        none => expect point.distance_to(center.center()) > 8.0
      }
    }
  }
}

test "a view of the cross that's cut short isn't trusted" {
  // The beam is on lines 80 to 95 in millisecond 6, so the pen misses the bottom of its view.
  cross = Pixel { x: 100, y: 76 }
  var poses = resting_at(cross.center())
  poses[6].is_covered = true
  pulses = seen_of_cross(poses, cross) else panic("the pen should see it")
  expect pulses.count > 10 and on_cross(pulses, lag_without_delay, cross) is none
}

test "a cross that's cut off by the tube's edge isn't trusted" {
  (cross, pen) = each(
    (Pixel { x: 331, y: 40 }, Pixel { x: 335, y: 39 }),
    (Pixel { x: -13, y: 97 }, Pixel { x: -17, y: 96 }),
  )

  pulses = seen_of_cross(resting_at(pen.center()), cross) else panic("the pen should see it")
  expect pulses.count > 10 and on_cross(pulses, lag_without_delay, cross) is none
}
