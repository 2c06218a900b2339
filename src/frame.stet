// The outcome of one frame, and the rules that every frame keeps.
import ./artwork { Mark }
import ./controller { Controller }
import ./overlay { Overlay }
import ./pen { Passage }
import ./raster { Pixel, tube }
import ./tracker { Contact }

pub data Frame {
  overlay: Overlay,
  is_tip_held: Bool,
  contact: Contact?,  // This is none during calibration.
  mark: Mark?,
}

// Whether the frame takes a stroke that ended at `before` on to `after`, where none is no stroke.
// It inks just if the cross has a pressed pen, and then where that was seen.
spec fn Frame.joins(self, before: Pixel?, after: Pixel?) -> Bool {
  some(:tracked(point)) = @contact else return after is none and @mark is none
  if @overlay is not :cross(_) { return false }
  if not @is_tip_held { return after is none and @mark is none }
  to = after else return false
  to.is_nearest_to(point)
    and tube.has(to)
    and @mark == if before is some(from) { Mark.line(from, to) } else { Mark.dot(to) }
}

// Whether it takes one controller to the other.
pub spec fn Frame.leads(self, before: Controller, after: Controller) -> Bool {
  @joins(before.stroke_end, after.stroke_end)
    and before.becomes(after, @contact?.seen(), @is_tip_held)
}

// Whether it has the tip as the passage does, and no sight of a pen that could see nothing.
pub spec fn Frame.fits(self, passage: Passage) -> Bool {
  @is_tip_held == passage.is_pressed()
    and (not passage.is_blind() or @contact is none | some(:lost))
}
