// How the screen fades. A pixel flashes as the beam strikes it, halves with each dot, and then has
// a faint afterglow for a few lines. All is dark again before the next frame begins.
import ./pen { Sensitivity, full_sensitivity }

// How hard the beam strikes. Even solid ink is too dim to trigger the sensor.
pub const ink_drive = 1
pub const overlay_drive = 8

// A pixel's drive, times the pen's sensitivity to it.
pub type Strength = i16 where 0 <= it <= overlay_drive * full_sensitivity

// The overlay hides the ink.
pub inline fn driven(sensitivity: Sensitivity, is_inked: Bool, is_overlaid: Bool) -> Strength {
  dim = if is_inked { sensitivity * ink_drive } else { 0 }
  if is_overlaid { sensitivity * overlay_drive } else { dim }
}

// A pixel's glow for each unit of drive, as it's struck.
pub const peak = 1 << 16

// The flash takes this many dots to halve its way down to the afterglow.
pub const flash_dots = 10

// The glow after that, by how many lines ago the pixel was struck.
pub const afterglow: [Int; 16] = [64, 51, 41, 33, 26, 21, 17, 13, 10, 8, 6, 5, 4, 3, 2, 1]

expect peak >> flash_dots == afterglow[0]
