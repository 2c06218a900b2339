// The record of a run of frames: what the controller did in each, and where the pen really was.
// Nothing here goes back to the controller.
import ./artwork { Mark }
import ./cabinet { Cabinet }
import ./frame { Frame }
import ./pen { Passage, Spot, nowhere }
import ./raster { Pixel, Point, first_y, lines_per_ms, ms_per_frame }

pub type Showing = dark | dash | cross | flash
pub type State = calibrating | lost | found | tracked
pub type Ink = blank | dot | line

pub data Sample {
  pen: Spot,   // As it was sighted, or else at the frame's end.
  seen: Spot,  // This is `nowhere` unless the pen was found or tracked.
  showing: Showing,
  state: State,
  is_tip_held: Bool,
  ink: Ink,
}

// Whether it has all that the controller did in the frame, but for where the overlay and the mark
// were.
pub spec fn Sample.records(self, frame: Frame) -> Bool {
  has_contact = match frame.contact {
    some(:tracked(point)) => @state is :tracked and @seen.point() == point
    some(:found(point)) => @state is :found and @seen.point() == point
    some(:lost) => @state is :lost and @seen == nowhere
    none => @state is :calibrating and @seen == nowhere
  }

  has_contact
    and (@showing is :cross) == (frame.overlay is :cross(_))
    and @is_tip_held == frame.is_tip_held
    and (@ink is :dot) == (frame.mark is some(:dot(_)))
    and (@ink is :line) == (frame.mark is some(:line(_, _)))
}

// Where the frame's ink ends, if it has any.
pub spec fn Sample.stroke_end(self) -> Pixel? {
  if @ink is :blank { none } else { @seen.point().nearest_pixel() }
}

// The frame's mark, if the one before left its ink at `before`.
pub spec fn Sample.mark_after(self, before: Pixel?) -> Mark? {
  to = try @stroke_end()
  if @ink is :line { :line(try before, to) } else { :dot(to) }
}

const unset = Sample {
  pen: nowhere,
  seen: nowhere,
  showing: :dark,
  state: :calibrating,
  is_tip_held: false,
  ink: :blank,
}

pub type Sheet {
  pub readonly first_frame: Int = 0,
  pub readonly samples: List<Sample> = [],
  far_pens: List<Point> = [],  // For the samples whose pen is too far away for a Spot.
}

pub fn Sheet.new() -> Sheet { Sheet {} }

// Each of these frames then has to be `set`.
pub fn Sheet.start(edit self, first_frame: Int, frames: Int) {
  claim @first_frame == first_frame and @samples.size == frames

  @first_frame = first_frame
  @samples.truncate(frames)
  @samples.grow_to(frames, unset)
}

// `pen_at` gives the pen's place in a millisecond of the frame.
pub inline fn Sheet.set(edit self, index: Int, frame: Frame, pen_at: fn(Int) -> Point) {
  claim @samples == (old @samples).with_item_at(index, @samples[index])
    and @samples[index].records(frame)

  (state, seen): (State, Point?) = match frame.contact {
    some(:tracked(point)) => (:tracked, point)
    some(:found(point)) => (:found, point)
    some(:lost) => (:lost, none)
    none => (:calibrating, none)
  }

  pen = pen_at(if seen is some(point) { ms_at(point) } else { ms_per_frame - 1 })
  @samples[index] = Sample {
    pen: Spot.of(pen),
    seen: if seen is some(point) { Spot { x: i16(point.x), y: i16(point.y) } } else { nowhere },
    showing: match frame.overlay {
      :dark => :dark
      :dash(_) => :dash
      :cross(_) => :cross
      :flash(_) => :flash
    },
    state,
    is_tip_held: frame.is_tip_held,
    ink: ink_of(frame.mark),
  }

  if not Spot.of(pen).is_exact() {
    @far_pens.grow_to(@samples.size, pen)
    @far_pens[index] = pen
  }
}

// The same for a frame on the cross, in which the pen was near the tube for all of its passage.
pub inline fn Sheet.set_tracked(edit self, index: Int, passage: Passage, frame: Frame) {
  proved require frame.overlay is :cross(_) and frame.contact is some(:tracked(_))
  claim @samples == (old @samples).with_item_at(index, @samples[index])
    and @samples[index].records(frame)

  some(:tracked(seen)) = frame.contact else panic("the cross had the pen")
  @samples[index] = Sample {
    pen: passage.spots[ms_at(seen) - passage.first_ms],
    seen: Spot { x: i16(seen.x), y: i16(seen.y) },
    showing: :cross,
    state: :tracked,
    is_tip_held: frame.is_tip_held,
    ink: ink_of(frame.mark),
  }
}

// Returns the millisecond in which the beam passes a point.
inline fn ms_at(point: Point) -> Int { (point.nearest_pixel().y - first_y).floor_div(lines_per_ms) }

inline fn ink_of(mark: Mark?) -> Ink {
  match mark {
    some(:dot(_)) => :dot
    some(:line(_, _)) => :line
    none => :blank
  }
}

// Returns the mark of a frame that made one, and isn't the first.
pub fn Sheet.mark(self, index: Int) -> Mark {
  claim if index > 0
      and @samples[index].mark_after(@samples[index - 1].stroke_end()) is some(mark) {
    result == mark
  }

  @samples[index].mark(@samples[index - 1].seen)
}

// Returns the mark of a frame that made one, given where the pen was seen in the frame before.
pub inline fn Sample.mark(self, seen_before: Spot) -> Mark {
  to = @seen.point().nearest_pixel()
  match @ink {
    :line => :line(seen_before.point().nearest_pixel(), to)
    :dot => :dot(to)
    :blank => panic("only a frame with ink has a mark")
  }
}

pub inline fn Sheet.pen(self, index: Int) -> Point {
  spot = @samples[index].pen
  if spot.is_exact() { spot.point() } else { @far_pens[index] }
}

// The mark of any frame comes back from a sheet as it went in, once the frame before is there too.
pub fn mark_comes_back(
  edit cabinet: Cabinet,
  first: Passage,
  second: Passage,
  edit sheet: Sheet,
  index: Int,
) -> Bool {
  claim result

  sheet.set(index - 1, cabinet.run_frame(first), _ => nowhere.point())
  frame = cabinet.run_frame(second)
  sheet.set(index, frame, _ => nowhere.point())
  frame.mark is not some(mark) or sheet.mark(index) == mark
}
