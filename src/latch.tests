pub fn latch_all(pulses: [Pulse], setting: Setting) -> Pulses? {
  var latched: Pulses? = none
  for pulse in pulses { setting.latch(edit latched, pulse) }
  latched
}

// On lines 0, 1 and 3 if there's no lag.
const three = [
  Pulse { rise: 7200, fall: 7205 },
  Pulse { rise: 7648, fall: 7660 },
  Pulse { rise: 8544, fall: 8556 },
]

const no_lag = Lag { half_dots: 0 }

test "it keeps the first of the longest pulses, or the one on a chosen line" {
  longest = Pulses { count: 3, first_line: 0, last_line: 3, timed: three[1] }
  expect latch_all(three, Setting { lag: no_lag }) == longest
  expect latch_all(three, Setting { lag: no_lag, timed_line: 3 })?.timed == three[2]
  expect latch_all(three, Setting { lag: no_lag, timed_line: 2 })
    == Pulses { ..longest, timed: none }
  expect latch_all([], Setting { lag: no_lag }) is none
}

test "its lines are counted behind the beam" {
  expect latch_all(three, Setting { lag: Lag { half_dots: 100 }, timed_line: 0 })
    == Pulses { count: 3, first_line: -1, last_line: 2, timed: three[1] }
}
