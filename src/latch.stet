// All that the controller is told about a frame.
//
// The latch doesn't keep every pulse. It counts them, notes the lines of the first and the last,
// and keeps the times of just one.
import ./raster { dots_per_line, first_y }

// The dot clock's count, from the start of the frame, as the sensor's signal came on and went off.
pub data Pulse { rise: Int, fall: Int }

// How long after the beam passes the middle of a light the latch has the middle of its pulse. It
// includes the fading of the screen and the slowness of the photocell.
pub data Lag { half_dots: Int }

// How the controller sets the latch up for a frame.
pub data Setting {
  lag: Lag,                 // The latch's count of lines runs this far behind the beam.
  timed_line: Int? = none,  // Whose pulse to keep. If it's none, the first of the longest is kept.
}

// What the latch has of a frame with at least one pulse. Only this module can make one, and it
// knows nothing of the pen.
pub type Pulses {
  pub readonly count: Int,
  pub readonly first_line: Int,
  pub readonly last_line: Int,
  pub readonly timed: Pulse?,
}

// The sensor's pulses on some of the 32 lines from `top`, which has the lowest bit. The times of
// just one are given.
pub data Burst { top: Int, lines: u32, timed: Pulse }

// A pulse is at least this many dots from each end of its line, since the beam is blanked there.
const line_margin = 16

pub data Reading {
  pulses: Pulses?,
  is_tip_held: Bool,  // Whether the pen's tip was pressed for the whole frame.
}

pub fn Pulse.length(self) -> Int { @fall - @rise }

// Returns the time of the pulse's middle, in half dots.
pub fn Pulse.middle(self) -> Int { @rise + @fall }

// Adds a frame's next pulse to what's been latched.
pub inline fn Setting.latch(self, edit latched: Pulses?, pulse: Pulse) {
  line = first_y + (pulse.middle() - @lag.half_dots).floor_div(2 * dots_per_line)
  earlier = latched else Pulses { count: 0, first_line: line, last_line: line, timed: none }
  is_timed = match @timed_line {
    some(wanted) => line == wanted
    none => earlier.timed is not some(longest) or pulse.length() > longest.length()
  }

  latched = Pulses {
    count: earlier.count + 1,
    first_line: earlier.first_line,
    last_line: line,
    timed: if is_timed { pulse } else { earlier.timed },
  }
}

// Whether the latch puts each pulse on the line that made it.
pub inline fn Lag.keeps_lines(self) -> Bool { -2 * line_margin <= @half_dots <= 2 * line_margin }

// Latches a whole burst, if the lag `keeps_lines` and the latch is set for the timed pulse's line.
pub inline fn Burst.latched(self) -> Pulses {
  Pulses {
    count: @lines.count_ones(),
    first_line: @top + @lines.trailing_zeros(),
    last_line: @top + @lines.bit_width() - 1,
    timed: @timed,
  }
}

// A frame is latched as if the sensor had no delay and the lag were that much less, and its timed
// pulse is then put back by the delay.
pub inline fn Lag.without(self, delay: Int) -> Lag { Lag { half_dots: @half_dots - 2 * delay } }

pub inline fn Pulses.delayed(self, delay: Int) -> Pulses {
  Pulses { ..self, timed: @timed.map(pulse => pulse.delayed(delay)) }
}

pub inline fn Pulse.delayed(self, delay: Int) -> Pulse {
  Pulse { rise: @rise + delay, fall: @fall + delay }
}

// That comes to the same as latching each pulse late.
pub fn delay_can_come_last(setting: Setting, earlier: Pulses?, pulse: Pulse, delay: Int) -> Bool {
  claim result

  var prompt = earlier, late = earlier.map(pulses => pulses.delayed(delay))
  Setting { ..setting, lag: setting.lag.without(delay) }.latch(edit prompt, pulse)
  setting.latch(edit late, pulse.delayed(delay))
  late == prompt.map(pulses => pulses.delayed(delay))
}

// A burst tells the controller just what its pulses would have, one by one, whatever the times of
// those that aren't given.
pub fn burst_is_its_pulses(
  top: Int,
  lines: u32,
  pulses: [Pulse; 32],
  timed: Int,
  lag: Lag,
) -> Bool {
  claim result

  if not (0 <= timed < 32 and (lines >> timed) & 1 == 1 and lag.keeps_lines()) { return true }
  var latched: Pulses? = none
  for row in 0..32 {
    invariant has_rows(latched, top, lines & u32((u64(1) << row) - 1))
    invariant latched?.timed == if row > timed { some(pulses[timed]) } else { none }

    proof adds_row(lines, row)
    if (lines >> row) & 1 == 0 { continue }
    if not pulses[row].is_on_line(top + row) { return true }
    Setting { lag, timed_line: top + timed }.latch(edit latched, pulses[row])
  }

  latched == Burst { top, lines, timed: pulses[timed] }.latched()
}

fn Pulse.is_on_line(self, y: Int) -> Bool {
  start = (y - first_y) * dots_per_line
  start + line_margin <= @rise <= @fall < start + dots_per_line - line_margin
}

spec fn has_rows(latched: Pulses?, top: Int, lines: u32) -> Bool {
  pulses = latched else return lines == 0
  lines != 0
    and pulses.count == lines.count_ones()
    and pulses.first_line == top + lines.trailing_zeros()
    and pulses.last_line == top + lines.bit_width() - 1
}

proof fn adds_row(lines: u32, row: Int) {
  require 0 <= row < 32

  spec before = lines & u32((u64(1) << row) - 1)
  spec after = lines & u32((u64(1) << (row + 1)) - 1)
  claim if (lines >> row) & 1 == 0 {
    after == before
  } else {
    after != 0
      and after.count_ones() == before.count_ones() + 1
      and after.bit_width() == row + 1
      and after.trailing_zeros() == if before == 0 { row } else { before.trailing_zeros() }
  } by bits
}
