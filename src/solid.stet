// Where the pen would see nothing but ink. Since ink is never removed, a map that's out of date is
// still right about the places that it has.
import ./artwork { Artwork, Mark, bytes_per_row }
import ./raster { Pixel, height, width }

// The map has a blank margin, for a pen that's off the artwork. One word of it lies between the end
// of each row and the start of the next.
const margin = 48
const words_per_row = 1 + width / 64
const words = (height + 2 * margin) * words_per_row

// The map is of squares that reach this far from a pixel, which is a little more than the pen sees.
pub const reach = 13

// A bit is set if the square whose top left corner is there has ink on every pixel.
pub type Solid { bits: List<u64> } where bits.size == words

pub fn Solid.new() -> Solid { Solid { bits: List.filled(words, u64(0)) } }

// Whether the square around a pixel is solid. It can be up to 32 pixels outside the artwork.
pub inline fn Solid.is_around(self, pixel: Pixel) -> Bool {
  index = (pixel.y - reach + margin) * words_per_row * 64 + pixel.x - reach + 64
  (@bits[index >> 6] >> (index & 63)) & 1 != 0
}

// Whether the mark is wholly within solid squares around its ends.
pub inline fn Solid.covers(self, mark: Mark) -> Bool {
  (from, to) = mark.ends()
  (across, down) = (to.x - from.x, to.y - from.y)
  if not @is_around(to) { return false }
  if -reach <= across <= reach and -reach <= down <= reach { return true }
  max(across.abs(), down.abs()) <= 2 * reach and @is_around(from)
}

// A square of ink grows by these steps from one pixel to its full size.
const steps = [1, 2, 4, 8, 11]

expect steps.sum() == 2 * reach

pub simd fn Solid.update(edit self, artwork: Artwork) {
  edit bits = @bits[margin * words_per_row..]
  for y in 0..height {
    row = artwork.row(y)
    for word in 0..bytes_per_row / 8 {
      bits[y * words_per_row + 1 + word] = row.load_le64(8 * word)
    }
  }

  for step in steps {
    for at in 0..height * words_per_row { bits[at] &= bits[at + step * words_per_row] }
    for at in 0..height * words_per_row {
      bits[at] &= (bits[at] >> step) | (bits[at + 1] <<% (64 - step))
    }
  }
}
