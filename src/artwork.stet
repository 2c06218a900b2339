// The visitor's drawing. Its bytes are private, and `draw` is the only way to change them.
part proofs/artwork

import ./raster { Pixel, Rectangle, height, width }

pub const bytes_per_row = width / 8

pub const whole = Rectangle { left: 0, top: 0, right: width - 1, bottom: height - 1 }

// What the pen leaves in one frame.
pub type Mark = dot(Pixel) | line(from: Pixel, to: Pixel)

// One bit for each pixel, row by row. The lowest bit of a byte is its leftmost pixel.
pub type Artwork { bytes: List<u8> } where bytes.size == bytes_per_row * height

pub fn Artwork.new() -> Artwork {
  claim every pixel: Pixel { not result.has_ink(pixel) }

  Artwork { bytes: List.filled(bytes_per_row * height, u8(0)) }
}

// There's never any ink outside the artwork.
pub fn Artwork.has_ink(self, pixel: Pixel) -> Bool {
  is_inside(pixel) and (@bytes[byte_index(pixel)] & bit(pixel)) != 0
}

pub inline fn Artwork.row(self, y: Int) -> [u8] { @bytes[y * bytes_per_row..][..bytes_per_row] }

// Returns the 64 pixels of a row from column `64 * word`, with the first in the lowest bit.
pub inline fn Artwork.word(self, y: Int, word: Int) -> u64 {
  require 0 <= y < height, 0 <= word < width / 64
  claim every k in 0..64 {
    has_bit(result, k) == @has_ink(Pixel { x: 64 * word + k, y })
  }

  @bytes.load_le64(y * bytes_per_row + 8 * word)
}

// How to read the columns of an area that's up to 31 pixels wide.
pub type Strip {
  byte: Int where 0 <= it <= bytes_per_row - 8,
  turn: Int where 0 <= it < 64,
  columns: u32,
}

pub inline fn Strip.of(area: Rectangle) -> Strip {
  // The eight bytes that are loaded have to be in the row, so near its ends they're off center.
  byte = (area.left >> 3).clamp(0, bytes_per_row - 8)
  Strip { byte, turn: (area.left - 8 * byte) & 63, columns: area.bits_of(whole) }
}

// Returns the strip's ink in a row, with its leftmost column in the lowest bit. Sets a bit of
// `blanks` for each of its pixels there that's in the artwork, and has no ink.
pub inline fn Artwork.ink_in(self, strip: Strip, y: Int, edit blanks: u32) -> u32 {
  if not (0 <= y < height) { return 0 }
  bits = u32.wrap(@bytes.load_le64(y * bytes_per_row + strip.byte).rotate_right(strip.turn))
  blanks |= strip.columns & ~bits
  strip.columns & bits
}

// Any part of the mark that's outside the artwork is left out.
pub fn Artwork.draw(edit self, mark: Mark) {
  claim @only_adds(old self, mark)
  claim @shows(mark)

  var walk = Walk(mark)
  for step in 0..walk.steps() + 1 {
    // The walk is on the line, and all of the mark that's behind it has ink.
    invariant walk.has_gone(mark, step) and @shows_start(mark, step)

    proof stays_on_line(walk, mark, step)
    @ink(walk.pixel)
    walk.advance()
  }
}

// Whether drawing the mark would ink any pixel that's blank.
pub fn Artwork.is_changed_by(self, mark: Mark) -> Bool {
  claim if not result { @shows(mark) }

  var walk = Walk(mark), has_all = true
  for step in 0..walk.steps() + 1 {
    invariant if has_all { @shows_start(mark, step) }

    proof stays_on_line(walk, mark, step)
    has_all &= not is_inside(walk.pixel) or @has_ink(walk.pixel)
    walk.advance()
  }

  not has_all
}

const blank = Artwork()

// Whether any pixel of the mark is on the artwork. A line can cut a corner with both ends outside.
pub inline fn Mark.reaches_artwork(self) -> Bool {
  claim if result {
    any pixel: Pixel { is_inside(pixel) and @touches(pixel) }
  } else {
    every pixel: Pixel { not (is_inside(pixel) and @crosses(pixel)) }
  }

  (from, to) = @ends()
  is_past_an_edge = max(from.x, to.x) < 0
    or min(from.x, to.x) >= width
    or max(from.y, to.y) < 0
    or min(from.y, to.y) >= height

  // Only a pixel that's on the artwork can change a blank one. The test of the edges saves a walk.
  not is_past_an_edge and blank.is_changed_by(self)
}

// Whether all of the other's ink is here too.
pub simd fn Artwork.has_all_of(self, other: Artwork) -> Bool {
  claim if result { @includes(other) }

  var missing = u8(0)
  for at in 0..bytes_per_row * height {
    invariant if missing == 0 {
      every done in 0..at { other.bytes[done] & ~@bytes[done] == 0 }
    }

    missing |= other.bytes[at] & ~@bytes[at]
  }

  missing == 0
}

pub spec fn Artwork.includes(self, other: Artwork) -> Bool {
  every pixel: Pixel { @has_ink(pixel) or not other.has_ink(pixel) }
}

pub inline fn Mark.ends(self) -> (Pixel, Pixel) {
  match self {
    :dot(pixel) => (pixel, pixel)
    :line(from, to) => (from, to)
  }
}

// Whether all of the earlier ink is still here, and any that's new is on the mark.
pub spec fn Artwork.only_adds(self, earlier: Artwork, mark: Mark) -> Bool {
  every pixel: Pixel {
    if earlier.has_ink(pixel) {
      @has_ink(pixel)
    } else {
      mark.touches(pixel) or not @has_ink(pixel)
    }
  }
}

// Whether all of the mark that's in the artwork has ink.
pub spec fn Artwork.shows(self, mark: Mark) -> Bool {
  every pixel: Pixel {
    if is_inside(pixel) and mark.crosses(pixel) { @has_ink(pixel) }
  }
}

// Whether a rectangle has ink on every pixel.
pub spec fn Artwork.fills(self, left: Int, top: Int, across: Int, down: Int) -> Bool {
  0 <= left < width and 0 <= top < height and every pixel: Pixel {
    if left <= pixel.x < left + across and top <= pixel.y < top + down { @has_ink(pixel) }
  }
}

// Whether the pixel is between the mark's ends, and at most half a pixel from the true line.
pub spec fn Mark.touches(self, pixel: Pixel) -> Bool {
  opaque
  @spans(pixel) and -@length() <= 2 * @offset_of(pixel) <= @length()
}

// The same, without the pixels that are exactly half a pixel away, of which either will do.
pub spec fn Mark.crosses(self, pixel: Pixel) -> Bool {
  opaque
  @spans(pixel) and (@length() == 0 or -@length() < 2 * @offset_of(pixel) < @length())
}

spec fn Mark.spans(self, pixel: Pixel) -> Bool {
  (from, to) = @ends()
  min(from.x, to.x) <= pixel.x <= max(from.x, to.x)
    and min(from.y, to.y) <= pixel.y <= max(from.y, to.y)
}

// How far the pixel is to one side of the true line, times the mark's length.
spec fn Mark.offset_of(self, pixel: Pixel) -> Int {
  (from, to) = @ends()
  gap(from.y, pixel.y) * gap(from.x, to.x) - gap(from.x, pixel.x) * gap(from.y, to.y)
}

spec fn Mark.length(self) -> Int {
  (from, to) = @ends()
  max(gap(from.x, to.x), gap(from.y, to.y))
}

spec fn gap(a: Int, b: Int) -> Int { max(a - b, b - a) }

// Bresenham's algorithm. `error` measures how far the pixel is to one side of the true line.
data Walk { pixel: Pixel, error: Int, across: Int, down: Int, x_step: Int, y_step: Int }

inline fn Walk.new(mark: Mark) -> Walk {
  (from, to) = mark.ends()
  (x, y) = (to.x - from.x, to.y - from.y)
  (across, down) = (x.abs(), y.abs())
  Walk { pixel: from, error: across - down, across, down, x_step: x.sign(), y_step: y.sign() }
}

inline fn Walk.steps(self) -> Int { max(@across, @down) }

inline fn Walk.advance(edit self) {
  claim every mark: Mark {
    every steps in 0..mark.length() + 1 {
      if (old self).has_gone(mark, steps) { @has_gone(mark, steps + 1) }
    }
  }

  (goes_across, goes_down) = (Int(2 * @error > -@down), Int(2 * @error < @across))
  @error += goes_down * @across - goes_across * @down
  @pixel.x += goes_across * @x_step
  @pixel.y += goes_down * @y_step
}

fn Artwork.ink(edit self, pixel: Pixel) {
  claim every other: Pixel {
    @has_ink(other) == ((old self).has_ink(other) or other == pixel and is_inside(pixel))
  }

  if is_inside(pixel) { @bytes[byte_index(pixel)] |= bit(pixel) }
}

fn is_inside(pixel: Pixel) -> Bool { 0 <= pixel.x < width and 0 <= pixel.y < height }
fn byte_index(pixel: Pixel) -> Int { pixel.y * bytes_per_row + pixel.x / 8 }
fn bit(pixel: Pixel) -> u8 { u8(1) << (pixel.x % 8) }
