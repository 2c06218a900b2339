import random
import ./artwork { all_ink }
import ./bench { right_lag, speckled, with_further_ink }
import ./latch { Lag, Setting, latch_all }
import ./pen { Pose }
import ./scan { scan_by_tables }
import ./sensor { Delay }
import ./solid { solid_of }
import ./whole_screen

// Checks a pen that's at `point` as the beam passes, and moves by `speed` each millisecond. Returns
// whether the frame could do without a full scan. If it's settled, it has to be the same on
// `later`.
fn check(
  artwork: Artwork,
  later: [Artwork],
  solid: Solid,
  center: Pixel,
  point: Point,
  speed: Point,
  delay: Delay,
  lag: Lag,
) -> Bool {
  first_ms = ((point.y + 4) >> 7).clamp(0, 14)
  poses = List.filled_by(20, ms => {
    steps = ms - first_ms - 1
    Pose { point: Point { x: point.x + speed.x * steps, y: point.y + speed.y * steps } }
  })

  spots = poses[first_ms..first_ms + 3].map(pose => Spot.of(pose.point))
  setting = Setting { lag, timed_line: center.y }
  var is_settled = true
  pulses = scan_by_tables(
    artwork,
    solid,
    center,
    Passage { first_ms, spots, pressed_ms: 0 },
    delay,
    lag,
    edit is_settled,
  ) else return false
  expect pulses == latch_all(whole_screen.pulses(artwork, :cross(center), poses, delay), setting)
  if is_settled {
    for inkier in later {
      expect pulses == latch_all(whole_screen.pulses(inkier, :cross(center), poses, delay), setting)
    }
  }

  true
}

test "a moving pen latches what the whole screen gives, on any ink and at any edge" (
  seed: Int,
  delay: Delay,
) {
  var rng = random.new(seed)
  place = Pixel {
    x: [rng.between(-20, 12), rng.between(308, 340), rng.below(320)][rng.below(3)],
    y: [rng.between(-20, 12), rng.between(228, 260), rng.below(240)][rng.below(3)],
  }

  artwork = speckled(Artwork.new(), place, [0.0, 0.3, 0.9, 0.999, 1.0][rng.below(5)], edit rng)
  solid = solid_of(artwork)
  later = with_further_ink(artwork, place, edit rng)
  for _ in 0..100 {
    center = Pixel { x: place.x + rng.between(-4, 4), y: place.y + rng.between(-4, 4) }
    miss = [12, 48, 96][rng.below(3)]
    point = Point {
      x: 8 * center.x + rng.between(-miss, miss),
      y: 8 * center.y + rng.between(-miss, miss),
    }

    speed = Point { x: rng.between(-24, 24), y: rng.between(-24, 24) }
    lags = [right_lag(delay), Lag { half_dots: 2 * delay + rng.between(-40, 40) }]
    _ = check(artwork, later, solid, center, point, speed, delay, lags[rng.below(2)])
  }
}

test "the tables are right from every place that they cover, on bare glass and on solid ink" {
  set_time_limit(120s)
  var rng = random.new(0), quick = 0
  center = Pixel { x: 100, y: 71 }
  artwork = speckled(Artwork.new(), center, each(0.0, 1.0), edit rng)
  solid = solid_of(artwork)
  for down in -reach..=reach {
    for across in -reach..=reach {
      point = Point { x: 8 * center.x + across, y: 8 * center.y + down }
      if check(artwork, [all_ink], solid, center, point, Point { x: 0, y: 0 }, 0, right_lag(0)) {
        quick += 1
      }
    }
  }

  expect quick > 17_000
}
