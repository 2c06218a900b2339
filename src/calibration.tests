import random
import ./bench { latched, resting_at, right_lag }
import ./raster { tube }
import ./sensor { Delay }

// Runs a frame with the pen at each of these places, until the calibration ends.
fn calibrate(places: [Pixel], delay: Delay) -> Calibrated? {
  var calibration = Calibration()
  for place in places {
    pulses =
      latched(resting_at(place.center()), calibration.overlay(), calibration.setting(), delay)
    if calibration.read(pulses) is some(calibrated) { return calibrated }
  }

  none
}

test "a pen on the target is calibrated in four frames" (delay: Delay) {
  expect calibrate([target; 3], delay) is none
  calibrated = calibrate([target; 4], delay) else panic("it should be calibrated")
  expect calibrated.lag == right_lag(delay)

  // The latch counts whole dots, so a pulse's middle is only known to half a pixel.
  expect calibrated.pen.distance_to(target.center()) <= 0.5
}

test "a badly aimed pen learns the same lag, or none" {
  for y in 104..=136 {
    for x in 144..=176 {
      place = Pixel { x, y }
      match calibrate([place; 8], 1000) {
        some(calibrated) => expect calibrated.lag == right_lag(1000)
        none => expect place.center().distance_to(target.center()) > 9.0
      }
    }
  }
}

test "a pen that passes over the target never teaches a wrong lag" {
  for speed in 1..=12 {
    for start in 130..160 {
      places = List.filled_by(20, frame => Pixel { x: start + speed * frame, y: 120 })
      if calibrate(places, 0) is some(calibrated) { expect calibrated.lag == right_lag(0) }
    }
  }
}

// Two thirds of the places are close to an end.
fn random_between(edit rng: random.Rng, low: Int, high: Int) -> Int {
  [low + rng.below(8), high - rng.below(8), rng.between(low, high)][rng.below(3)]
}

fn random_point_near(edit rng: random.Rng, pixel: Pixel) -> Point {
  (center, reach) = (pixel.center(), [24, 112][rng.below(2)])
  Point { x: center.x + rng.between(-reach, reach), y: center.y + rng.between(-reach, reach) }
}

test "whatever the pen does, and wherever it has led the dash, a lag that's learned is right" (
  seed: Int,
  delay: Delay,
) {
  var rng = random.new(seed), learned = 0
  for _ in 0..200 {
    dash = Pixel {
      x: random_between(edit rng, tube.left, tube.right),
      y: random_between(edit rng, tube.top, tube.bottom),
    }

    // The pen has a place for even frames and one for odd. It may rest, wobble or wander.
    var calibration = Calibration { dash }, places = [random_point_near(edit rng, dash); 2]
    for frame in 0..16 {
      if rng.chance(0.2) {
        places[frame % 2] = random_point_near(edit rng, calibration.dash)
      }

      pulses =
        latched(resting_at(places[frame % 2]), calibration.overlay(), calibration.setting(), delay)
      calibrated = calibration.read(pulses) else continue
      expect calibrated.lag == right_lag(delay)
      learned += 1
      break
    }
  }

  expect learned >= 20
}

test "the dash goes back to the target when the pen leaves" {
  aside = Pixel { x: 169, y: 120 }
  away = Pixel { x: 0, y: 0 }
  across = Pixel { x: 151, y: 120 }
  first_frames = each([aside, away, away], [aside, aside, away])
  expect calibrate(List.filled_by(11, i => first_frames.get(i) else across), 0) is not none
}
