// All that the controller is told about a frame.

// The dot clock's count, from the start of the frame, as the sensor's signal came on and went off.
pub data Pulse { rise: Int, fall: Int }

pub data Reading {
  pulses: List<Pulse>,  // Earliest first.
  is_tip_held: Bool,    // Whether the pen's tip was pressed for the whole frame.
}

pub fn Pulse.length(self) -> Int { @fall - @rise }

// Returns the time of the pulse's middle, in half dots.
pub fn Pulse.middle(self) -> Int { @rise + @fall }
