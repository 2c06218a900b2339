// Why a Grip that counts to twenty means that the hand held the pen so for the whole frame.
part of stretch

// Whether it counts all of these milliseconds just if the pen was pressed, or covered, in them all.
spec fn Grip.counts(self, source: Timeline, start: Int, count: Int) -> Bool {
  @pressed_ms <= count
    and (@pressed_ms == count) == (every ms in start..start + count { source.is_pressed_at(ms) })
    and @covered_ms <= count
    and (@covered_ms == count) == (every ms in start..start + count { source.is_covered_at(ms) })
}

// Whether the grips count every millisecond before `end`.
spec fn are_counted(grips: [Grip], source: Timeline, first_frame: Int, end: Int) -> Bool {
  opaque
  every frame in 0..end.ceil_div(ms_per_frame) {
    frame < grips.size
      and grips[frame].counts(
        source,
        (first_frame + frame) * ms_per_frame,
        min(end - frame * ms_per_frame, ms_per_frame),
      )
  }
}

spec fn adds_motion(before: [Grip], after: [Grip], motion: Motion, start: Int, end: Int) -> Bool {
  after.size == before.size and every frame in 0..end.ceil_div(ms_per_frame) {
    frame_start = frame * ms_per_frame
    ms = max(min(end, frame_start + ms_per_frame) - max(start, frame_start), 0)
    frame < after.size
      and after[frame].adds(if frame_start < start { before[frame] } else { Grip {} }, motion, ms)
  }
}

spec fn Grip.adds(self, earlier: Grip, motion: Motion, ms: Int) -> Bool {
  @pressed_ms == earlier.pressed_ms + (if motion.from.is_pressed { ms } else { 0 })
    and @covered_ms == earlier.covered_ms + (if motion.from.is_covered { ms } else { 0 })
}

proof fn counts_on(
  before: [Grip],
  after: [Grip],
  source: Timeline,
  first_frame: Int,
  motion: Motion,
  start: Int,
  end: Int,
) {
  require 0 <= start <= end, are_counted(before, source, first_frame, start)
  require adds_motion(before, after, motion, start, end), source.agrees_with(motion)
  require motion.start <= first_frame * ms_per_frame + start,
    first_frame * ms_per_frame + end <= motion.end_ms()
  claim are_counted(after, source, first_frame, end)
}

spec fn Stretch.has_marked_covers(self, end: Int) -> Bool {
  every frame in 0..end { @has_marked_cover(frame) }
}

spec fn Stretch.has_marked_cover(self, frame: Int) -> Bool {
  frame >= @frames
    or @grips.get(frame)?.covered_ms != ms_per_frame
    or @first_ms.get(frame) == all_covered
}
