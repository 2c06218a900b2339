import ./latch { Pulse }
import ./whole_screen { Sensor }

// Shows the sensor a light from dot 100, for this many dots.
fn pulses_for(light: Int, dots: Int, delay: Delay = 0) -> List<Pulse> {
  var sensor = Sensor(delay)
  sensor.hold(0, 100)
  sensor.hold(light, 100 + dots)
  sensor.hold(0, 1000)
  sensor.finish()
}

test "the sensor is slow to turn on in a dim light, and slow to turn off after a bright one" {
  expect pulses_for(full_light, 20) == [Pulse { rise: 100, fall: 125 }]
  expect pulses_for(full_light / 3, 20) == [Pulse { rise: 104, fall: 121 }]
}

test "a light that's too dim or too brief is missed" {
  expect pulses_for(full_light / 5, 500) == []
  expect pulses_for(full_light / 2, 2) == []
}

test "the delay moves both edges" (delay: Delay) {
  expect pulses_for(full_light, 20, delay) == [Pulse { rise: 100 + delay, fall: 125 + delay }]
}

type Light = Int where 0 <= it <= 2 * full_light

test "holding a light is the same as ticking through it" (spells: List<(Light, u8)>) {
  var held = Sensor(0), ticked = Sensor(0)
  for (light, dots) in spells {
    held.hold(light, held.now + dots)
    for _ in 0..dots { ticked.tick(light) }
    expect held == ticked
  }
}

test "a steady light leaves the level where `settled` says" (level: Light, light: Light) {
  var sensor = Sensor { delay: 0, level }
  for _ in 0..48 { sensor.tick(light) }
  expect sensor.level == settled(level, light)
}
