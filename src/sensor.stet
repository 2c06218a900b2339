// The pen's electronics: a slow photocell, a trigger, and a delay on the way to the latch.
//
// On each dot, the photocell's level moves a quarter of the way to the light that it receives,
// rounding down.

// The delay in dots. The longest still brings a pulse from the tube's last line to the latch before
// the frame ends.
pub type Delay = Int where 0 <= it <= 20_000

// About what the photocell receives from a screen that's lit at full brightness.
pub const full_light = 4096

// That's sensitivity 16, times drive 8, times twice the peak, which is 2^24, shifted by this.
pub const light_shift = 12

// Returns the level at which the trigger is on for the next dot. It turns off lower than it turns
// on, so that it doesn't chatter.
pub inline fn trigger_level(is_on: Bool) -> i16 {
  if is_on { full_light / 5 } else { full_light / 4 }
}

// Returns where the level ends up under a steady light. From below, it stops just short.
pub inline fn settled(level: Int, light: Int) -> Int { level.clamp(light - 3, light) }
