// What the sensor makes of a cross, from each place near it. It's worked out as the program is
// built.
//
// More light never makes a pulse later to start or earlier to end. So each line is run with the
// least light that it could have and with the most, and if those agree, the ink makes no
// difference.
import ./latch { Pulse }
import ./line { Strikes, time_pulse }
import ./overlay { arm_length, upright_reach }
import ./pen { sight, view_reach, view_size }
import ./phosphor { afterglow, ink_drive, overlay_drive }
import ./raster { fine }
import ./sensor { light_shift }

// The tables cover a pen that's up to this many of a Point's steps from the cross, each way. From
// there it can't see the end of an arm.
pub const reach = 88
const places = 2 * reach + 1

expect reach + sight < arm_length * fine

// The flat arm's table covers only a pen this near the upright, whose afterglow then hardly varies.
pub const flat_reach = 40

// An Upright's lowest bit is for the row this far above the one that the pen is in.
pub const rows_above = 10

// The rows in which the upright is sure to make a pulse, and those in which that's in doubt.
pub data Upright { sure: u32, doubtful: u32 }

// The flat arm's pulse at its longest, in dots from the view's first column, and whether it's sure
// to be that.
pub data Flat { rise: u8, fall: u8, is_sure: Bool }

// `across` and `down` lead from the center of the cross to the pen. Less is in doubt if its view is
// known to be solid ink.
pub inline fn upright(across: Int, down: Int, is_solid: Bool) -> Upright {
  uprights[(across + reach) * fine + (down & (fine - 1))][Int(is_solid)]
}

pub inline fn flat(across: Int, down: Int, is_solid: Bool) -> Flat {
  flats[(down + reach) * fine + (across & (fine - 1))][Int(is_solid)]
}

const uprights: List<[Upright; 2]> =
  List.filled_by(places * fine, index => work_out_upright(index / fine - reach, index % fine))

const flats: List<[Flat; 2]> = List.filled_by(places * fine, index => {
  (step, down) = (index % fine, index / fine - reach)
  [work_out_flat(step, down, 0), work_out_flat(step, down, ink_drive)]
})

fn work_out_upright(across: Int, down: Int) -> [Upright; 2] {
  var always = u32(0), on_solid = u32(0), ever = u32(0)
  for row in 0..2 * view_reach {
    line = Line { across, below: (row - rows_above) * fine - down }
    bit = u32(1) << row
    if line.upright_total() == 0 { continue }

    // At the least, there's no ink, and the tube's edge hides the rows above.
    if line.upright_total() == 3 * pen.full_sensitivity
        or line.dimmest(upright_reach, 0, 0) is not none {
      (always, on_solid, ever) = (always | bit, on_solid | bit, ever | bit)
      continue
    }

    glow = line.glow(ink_drive)
    if line.brightest(upright_reach, glow + line.most_glow_of_flat_arm()) is none { continue }
    ever |= bit
    if line.dimmest(upright_reach, ink_drive, glow) is not none { on_solid |= bit }
  }

  [
    Upright { sure: always, doubtful: ever & ~always },
    Upright { sure: on_solid, doubtful: ever & ~on_solid },
  ]
}

fn work_out_flat(step: Int, down: Int, least_ink: Int) -> Flat {
  var least = Int.max_value(), most = 0
  for across in step - flat_reach..=flat_reach by fine {
    line = Line { across, below: -down }
    least = min(least, line.glow(least_ink))
    most = max(most, line.glow(ink_drive))
  }

  line = Line { across: step, below: -down }
  longest = line.brightest(arm_length, most) else return Flat { rise: 0, fall: 0, is_sure: false }
  Flat {
    rise: u8(longest.rise),
    fall: u8(longest.fall),
    is_sure: line.dimmest(arm_length, least_ink, least) == longest,
  }
}

// A line that's `below` the pen, which is `across` from the upright.
data Line { across: Int, below: Int }

// Returns the pulse when the overlay reaches this far along the line.
fn Line.dimmest(self, lit_reach: Int, ink: Int, glow: Int) -> Pulse? {
  time_pulse(@strikes(lit_reach, ink), glow, max(sensor.settled(0, glow >> light_shift), 0))
}

fn Line.brightest(self, lit_reach: Int, glow: Int) -> Pulse? {
  time_pulse(@strikes(lit_reach, ink_drive), glow, glow >> light_shift)
}

fn Line.strikes(self, lit_reach: Int, ink: Int) -> Strikes {
  var strikes: Strikes = [0; line.dots]
  left = (@across + fine / 2).floor_div(fine) - view_reach
  for column in 0..view_size {
    x = left + column
    strikes[column] = i16(@sensitivity(x) * if x.abs() <= lit_reach { overlay_drive } else { ink })
  }

  strikes
}

// Returns the afterglow of the upright, and of ink with this drive everywhere else.
fn Line.glow(self, ink: Int) -> Int {
  var glow = 0
  for rows in 1..afterglow.size {
    above = @above(rows)
    if above.below < -sight { break }
    glow += afterglow[rows] * (ink * above.total() + (overlay_drive - ink) * above.upright_total())
  }

  glow
}

// Returns the most that the flat arm can add to the afterglow of solid ink, whichever row it's in.
fn Line.most_glow_of_flat_arm(self) -> Int {
  var most = 0
  for rows in 1..afterglow.size { most = max(most, afterglow[rows] * @above(rows).total()) }
  (overlay_drive - ink_drive) * most
}

fn Line.above(self, rows: Int) -> Line { Line { ..self, below: @below - rows * fine } }

fn Line.upright_total(self) -> Int { @sensitivity(-1) + @sensitivity(0) + @sensitivity(1) }

expect upright_reach == 1

// Returns the sum of the pen's sensitivity to all of the line.
fn Line.total(self) -> Int {
  if @below.abs() > sight { 0 } else { totals[@below.abs() * fine + (@across & (fine - 1))] }
}

const totals: List<Int> = List.filled_by((sight + 1) * fine, index => {
  Line { across: index % fine, below: index / fine }.strikes(0, overlay_drive)
      .sum(strike => Int(strike))
    / overlay_drive
})

// `x` counts pixels from the upright.
fn Line.sensitivity(self, x: Int) -> Int {
  across = x * fine - @across
  pen.sensitivity(i16(across * across + @below * @below))
}
