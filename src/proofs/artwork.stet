// Why a walk along a mark visits just the pixels that are nearest to it.
part of artwork

// How far along the mark a pixel is, in the direction in which the mark is longer.
spec fn Mark.steps_to(self, pixel: Pixel) -> Int {
  (from, to) = @ends()
  if gap(from.x, to.x) >= gap(from.y, to.y) { gap(from.x, pixel.x) } else { gap(from.y, pixel.y) }
}

spec fn Artwork.shows_start(self, mark: Mark, steps: Int) -> Bool {
  every pixel: Pixel {
    if is_inside(pixel) and mark.crosses(pixel) and mark.steps_to(pixel) < steps { @has_ink(pixel) }
  }
}

// Whether it's at the mark's pixel that's so many steps along, or has passed the end.
spec fn Walk.has_gone(self, mark: Mark, steps: Int) -> Bool {
  opaque
  (from, to) = mark.ends()
  offset = mark.offset_of(@pixel)
  is_nearest = if @across == @down {
    offset == 0
  } else if @across > @down {
    -@across <= 2 * offset < @across
  } else {
    -@down < 2 * offset <= @down
  }

  is_there = mark.spans(@pixel) and mark.steps_to(@pixel) == steps and is_nearest
  (@across, @x_step) == (gap(from.x, to.x), direction(from.x, to.x))
    and (@down, @y_step) == (gap(from.y, to.y), direction(from.y, to.y))
    and (steps > mark.length() or is_there and @error == @across - @down + offset)
}

spec fn direction(from: Int, to: Int) -> Int {
  if to > from { 1 } else if to < from { -1 } else { 0 }
}

proof fn stays_on_line(walk: Walk, mark: Mark, steps: Int) {
  require walk.has_gone(mark, steps), 0 <= steps <= mark.length()
  claim mark.touches(walk.pixel)
  claim every pixel: Pixel {
    if mark.crosses(pixel) and mark.steps_to(pixel) == steps { pixel == walk.pixel }
  } by {
    spec from = mark.ends().0
    if walk.across >= walk.down {
      one_is_nearest(
        gap(from.y, pixel.y),
        gap(from.y, walk.pixel.y),
        steps * walk.down,
        walk.across,
      )
    } else {
      one_is_nearest(
        gap(from.x, pixel.x),
        gap(from.x, walk.pixel.x),
        steps * walk.across,
        walk.down,
      )
    }
  }
}

// If a whole number is less than a half from a fraction, no other is within a half.
proof fn one_is_nearest(nearest: Int, other: Int, top: Int, bottom: Int) {
  claim if -bottom < 2 * (nearest * bottom - top) < bottom
      and -bottom <= 2 * (other * bottom - top) <= bottom {
    nearest == other
  }
}

// A pixel of a mark is as many steps from its two ends, together, as they are from each other.
pub proof fn is_between_ends(mark: Mark, pixel: Pixel) {
  require mark.crosses(pixel)

  spec from = mark.ends().0
  spec to = mark.ends().1
  claim distance(from, pixel) + distance(pixel, to) == distance(from, to)

  spec (x, y) = (gap(from.x, pixel.x), gap(from.y, pixel.y))
  spec (across, down) = (gap(from.x, to.x), gap(from.y, to.y))

  // From either end, the pixel is no farther the short way than the long way.
  if across >= down {
    rises_slowly(x, y, across, down)
    rises_slowly(across - x, down - y, across, down)
  } else {
    rises_slowly(y, x, down, across)
    rises_slowly(down - y, across - x, down, across)
  }
}

proof fn rises_slowly(x: Int, y: Int, across: Int, down: Int) {
  claim if 0 <= x and 0 <= down <= across and 2 * (y * across - x * down) < across {
    y <= x or across == 0
  }
}

// The number of steps between two pixels, each of which may be diagonal.
pub spec fn distance(from: Pixel, to: Pixel) -> Int { max(gap(from.x, to.x), gap(from.y, to.y)) }
