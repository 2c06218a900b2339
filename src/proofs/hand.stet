// What a Hand's code says about when the pen is pressed and covered.
part of hand

// Whether a motion's code starts here, at this time, or the next one's would.
spec fn Hand.is_place(self, at: Int, start: Int) -> Bool {
  if at == @code_size { start == @ms } else { at < @code_size and @starts.get(at) == start }
}

// If a motion's code starts here, it has the timeline's switches, and leads to the next motion.
// This spells out the layout for itself, so that it can't share a slip with `Layout`.
spec fn Hand.has_true_code(self, at: Int) -> Bool {
  opaque
  start = @starts.get(at) else return true
  if not (0 <= at and at + longest_code <= @code.size) { return false }
  kind = @code[at]
  is_long = kind & is_long_bit != 0
  end = start + if is_long { Int(@code.load_le32(at + 1)) } else { Int(@code.load_le16(at + 1)) }
  count = [0, 2, 4, 3][kind % 4]
  next = at + if is_long { 5 + 8 * count } else { 3 + 2 * count }
  0 <= start and end <= @timeline.motions.size and @is_place(next, end) and every ms in start..end {
    @timeline.motions[ms].from.is_pressed == (kind & is_pressed_bit != 0)
      and @timeline.motions[ms].from.is_covered == (kind & is_covered_bit != 0)
  }
}
