// The pen's electronics: a slow photocell, a trigger, and a delay on the way to the latch.
import ./latch { Pulse }

// The delay in dots. The longest still brings a pulse from the tube's last line to the latch before
// the frame ends.
pub type Delay = Int where 0 <= it <= 20_000

// About what the photocell receives from a screen that's lit at full brightness.
pub const full_light = 4096

// The trigger turns off lower than it turns on, so that it doesn't chatter.
const on_level = full_light / 4
const off_level = full_light / 5

// The sensor through one frame, which it starts in the dark.
pub type Sensor {
  delay: Delay,
  now: Int = 0,
  level: Int = 0,
  rise: Int? = none,  // When the trigger turned on, if it's on.
  pulses: List<Pulse> = [],
}

pub fn Sensor.new(delay: Delay) -> Sensor { Sensor { delay } }

// Runs one dot, in which the photocell moves a quarter of the way to the light that it receives.
pub inline fn Sensor.tick(edit self, light: Int) {
  @level += @change(light)
  if @rise is some(rise) {
    if @level < off_level {
      @pulses.push(Pulse { rise: rise + @delay, fall: @now + @delay })
      @rise = none
    }
  } else if @level >= on_level {
    @rise = @now
  }

  @now += 1
}

// Runs every dot before `end` under a steady light. Once the photocell has settled, a tick changes
// nothing but the time, so the rest are skipped.
pub inline fn Sensor.hold(edit self, light: Int, end: Int) {
  require @now <= end

  while @now < end and @change(light) != 0 { @tick(light) }
  @now = end
}

// Returns the pulses as they reach the latch.
pub fn Sensor.finish(take self) -> List<Pulse> {
  require @rise is none

  @pulses
}

fn Sensor.change(self, light: Int) -> Int { (light - @level) >> 2 }
