// What the sensor makes of a cross, from each place near it. It's worked out as the program is
// built.
//
// More light never makes a pulse later to start or earlier to end. So each line is run with the
// least light that it could have and with the most, and if those agree, the ink makes no
// difference.
import ./latch { Pulse }
import ./line { Strikes, time_pulse }
import ./overlay { arm_length, upright_reach }
import ./pen { sight, view_reach, view_size }
import ./phosphor { afterglow, ink_drive, overlay_drive }
import ./raster { fine }
import ./sensor { light_shift }

// The tables cover a pen that's up to this many of a Point's steps from the cross, each way. From
// there it can't see the end of an arm.
pub const reach = 88
const places = 2 * reach + 1

expect reach + sight < arm_length * fine

// The flat arm's table covers only a pen this near the upright, whose afterglow then hardly varies.
pub const flat_reach = 40

// An Upright's lowest bit is for the row this far above the one that the pen is in.
pub const rows_above = 10

// The rows in which the upright is sure to make a pulse, and those in which that's in doubt.
// They're the low and high halves of one number, so that both can be moved at once.
pub type Upright { bits: u64 }

fn Upright.new(sure: u32, doubtful: u32) -> Upright {
  Upright { bits: (u64(doubtful) << 32) | sure }
}

pub inline fn Upright.sure(self) -> u32 { u32.wrap(@bits) }
pub inline fn Upright.doubtful(self) -> u32 { u32(@bits >> 32) }

pub inline fn Upright.joined(self, other: Upright) -> Upright {
  Upright { bits: @bits | other.bits }
}

pub inline fn Upright.within(self, other: Upright) -> Upright {
  Upright { bits: @bits & other.bits }
}

// Returns what to pass to `within`, to keep only these rows.
pub fn Upright.in_rows(first: Int, count: Int) -> Upright {
  bits = u32((u64(1) << (first + count).clamp(0, 32)) - (u64(1) << first.clamp(0, 32)))
  Upright(bits, bits)
}

// The flat arm's pulse at its longest, in dots from the view's first column, and whether it's sure
// to be that.
pub data Flat { rise: u8, fall: u8, is_sure: Bool }

pub inline fn Flat.longest(self) -> Pulse { Pulse { rise: @rise, fall: @fall } }

// With less glow than these, the flat arm's longest pulse rises a dot later, and falls a dot
// earlier.
data Steps { rise_glow: i32, fall_glow: i32 }

// `across` and `down` lead from the center of the cross to the pen. Less is in doubt if its view is
// known to be solid ink.
pub inline fn upright(across: Int, down: Int, is_solid: Bool, lowered_by: Int) -> Upright {
  require 0 <= lowered_by <= spare_rows

  bits = uprights[(across + reach) * fine + (down & (fine - 1))][Int(is_solid)]
  Upright { bits: bits << lowered_by }
}

pub inline fn flat(across: Int, down: Int, is_solid: Bool) -> Flat {
  flats[(down + reach) * fine + (across & (fine - 1))][Int(is_solid)]
}

// Returns the flat arm's pulse under any glow that the level has settled to, if the table has it.
pub inline fn flat_in(glow: Int, across: Int, down: Int) -> Pulse? {
  index = (down + reach) * fine + (across & (fine - 1))
  (longest, least) = (flats[index][0].longest(), try steps[index])
  Pulse {
    rise: longest.rise + Int(glow < least.rise_glow),
    fall: longest.fall - Int(glow < least.fall_glow),
  }
}

// In the table, each half of an Upright has room for this many more rows.
const spare_rows = 32 - 2 * view_reach
type UprightBits = u64 where it < 1 << (64 - spare_rows)

const uprights: List<[UprightBits; 2]> =
  List.filled_by(places * fine, index => work_out_upright(index / fine - reach, index % fine))

const flats: List<[Flat; 2]> = List.filled_by(places * fine, index => {
  (step, down) = (index % fine, index / fine - reach)
  [work_out_flat(step, down, 0), work_out_flat(step, down, ink_drive)]
})

const steps: List<Steps?> = List.filled_by(places * fine, index => {
  work_out_steps(
    Line { across: index % fine, below: reach - index / fine },
    flats[index][0].longest(),
  )
})

fn work_out_upright(across: Int, down: Int) -> [UprightBits; 2] {
  var always = u32(0), on_solid = u32(0), ever = u32(0)
  for row in 0..2 * view_reach {
    line = Line { across, below: (row - rows_above) * fine - down }
    bit = u32(1) << row
    total = line.upright_total()
    if total == 0 { continue }

    // At the least, there's no ink, and the tube's edge hides the rows above.
    if total == 3 * pen.full_sensitivity or line.dimmest(upright_reach, 0, 0) is not none {
      (always, on_solid, ever) = (always | bit, on_solid | bit, ever | bit)
      continue
    }

    glow = line.glow(ink_drive)
    if line.brightest(upright_reach, glow + line.most_glow_of_flat_arm()) is none { continue }
    ever |= bit
    if line.dimmest(upright_reach, ink_drive, glow) is not none { on_solid |= bit }
  }

  [Upright(always, ever & ~always).bits, Upright(on_solid, ever & ~on_solid).bits]
}

fn work_out_flat(step: Int, down: Int, least_ink: Int) -> Flat {
  // The nearer the pen is to the upright, the more of its afterglow it sees.
  least = min(
    glow_on_flat_arm(down, step - flat_reach, least_ink),
    glow_on_flat_arm(down, flat_reach - (fine - step) % fine, least_ink),
  )
  most =
    max(glow_on_flat_arm(down, step, ink_drive), glow_on_flat_arm(down, step - fine, ink_drive))

  line = Line { across: step, below: -down }
  longest = line.brightest(arm_length, most) else return Flat { rise: 0, fall: 0, is_sure: false }
  Flat {
    rise: u8(longest.rise),
    fall: u8(longest.fall),
    is_sure: line.dimmest(arm_length, least_ink, least) == longest,
  }
}

fn work_out_steps(line: Line, longest: Pulse) -> Steps? {
  strikes = line.strikes(arm_length, 0)
  shortest = try time_pulse(strikes, 0, 0)
  if shortest.rise > longest.rise + 1 or shortest.fall < longest.fall - 1 { return none }
  Steps {
    rise_glow: if shortest.rise == longest.rise {
      0
    } else {
      least_glow(strikes, pulse => pulse.rise <= longest.rise)
    },
    fall_glow: if shortest.fall == longest.fall {
      0
    } else {
      least_glow(strikes, pulse => pulse.fall >= longest.fall)
    },
  }
}

// Returns the least glow under which a line's pulse passes a test that it fails in the dark. It's a
// multiple of 64, as the light from the line itself is.
fn least_glow(strikes: Strikes, passes: fn(Pulse) -> Bool) -> i32 {
  var failing = 0
  for bit in reverse 6..18 {
    glow = failing + (1 << bit)
    pulse = time_pulse(strikes, glow, glow >> light_shift) else panic("more light keeps a pulse")
    if not passes(pulse) { failing = glow }
  }

  i32(failing + 64)
}

fn glow_on_flat_arm(down: Int, across: Int, ink: Int) -> Int {
  Line { across, below: -down }.glow(ink)
}

// A line that's `below` the pen, which is `across` from the upright.
data Line { across: Int, below: Int }

// Returns the pulse when the overlay reaches this far along the line.
fn Line.dimmest(self, lit_reach: Int, ink: Int, glow: Int) -> Pulse? {
  time_pulse(@strikes(lit_reach, ink), glow, max(sensor.settled(0, glow >> light_shift), 0))
}

fn Line.brightest(self, lit_reach: Int, glow: Int) -> Pulse? {
  time_pulse(@strikes(lit_reach, ink_drive), glow, glow >> light_shift)
}

fn Line.strikes(self, lit_reach: Int, ink: Int) -> Strikes {
  var strikes: Strikes = [0; line.dots]
  left = (@across + fine / 2).floor_div(fine) - view_reach
  reach_of_light = if ink == 0 { lit_reach } else { arm_length }
  for x in max(left, -reach_of_light)..min(left + view_size, reach_of_light + 1) {
    strikes[x - left] =
      i16(@sensitivity(x) * if x.abs() <= lit_reach { overlay_drive } else { ink })
  }

  strikes
}

// Returns the afterglow of the upright, and of ink with this drive everywhere else.
fn Line.glow(self, ink: Int) -> Int {
  var glow = 0
  for rows in 1..afterglow.size {
    above = @above(rows)
    if above.below < -sight { break }
    glow += afterglow[rows] * (ink * above.total() + (overlay_drive - ink) * above.upright_total())
  }

  glow
}

// Returns the most that the flat arm can add to the afterglow of solid ink, whichever row it's in.
fn Line.most_glow_of_flat_arm(self) -> Int {
  var most = 0
  for rows in 1..afterglow.size { most = max(most, afterglow[rows] * @above(rows).total()) }
  (overlay_drive - ink_drive) * most
}

fn Line.above(self, rows: Int) -> Line { Line { ..self, below: @below - rows * fine } }

fn Line.upright_total(self) -> Int { @sensitivity(-1) + @sensitivity(0) + @sensitivity(1) }

expect upright_reach == 1

// Returns the sum of the pen's sensitivity to all of the line.
fn Line.total(self) -> Int {
  if @below.abs() > sight { 0 } else { totals[@below.abs() * fine + (@across & (fine - 1))] }
}

const totals: List<Int> = List.filled_by((sight + 1) * fine, index => {
  Line { across: index % fine, below: index / fine }.strikes(0, overlay_drive)
      .sum(strike => Int(strike))
    / overlay_drive
})

// `x` counts pixels from the upright.
fn Line.sensitivity(self, x: Int) -> Int {
  across = x * fine - @across
  pen.sensitivity(i16(across * across + @below * @below))
}
