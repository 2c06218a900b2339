// Where the pen would see nothing but ink. Since ink is never removed, a map that's out of date is
// still right about the places that it has.
import ./artwork { Artwork, Mark, bytes_per_row }
import ./pen { Spot, view_reach, view_size }
import ./raster { Pixel, height, width }

// The map has a blank margin, for a pen that's off the artwork. One word of it lies between the end
// of each row and the start of the next.
const margin = 48
const words_per_row = 1 + width / 64
const words = (height + 2 * margin) * words_per_row

// A bit is set if the view whose top left corner is there has ink on every pixel.
pub type Solid { bits: List<u64> } where bits.size == words

pub fn Solid.new() -> Solid { Solid { bits: List.filled(words, u64(0)) } }

// Whether the view around a pixel is solid. It can be up to 32 pixels outside the artwork.
pub inline fn Solid.is_around(self, pixel: Pixel) -> Bool {
  index = (pixel.y - view_reach + margin) * words_per_row * 64 + pixel.x - view_reach + 64
  (@bits[index >> 6] >> (index & 63)) & 1 != 0
}

pub inline fn Solid.has(self, spot: Spot) -> Bool { @is_around(spot.point().nearest_pixel()) }

// Whether the mark is wholly within solid views around its ends.
pub inline fn Solid.covers(self, mark: Mark) -> Bool {
  (from, to) = mark.ends()
  is_short = ((to.x - from.x).abs() <= view_size) & ((to.y - from.y).abs() <= view_size)
  is_short & @is_around(from) & @is_around(to)
}

// A square of ink grows by these steps from one pixel to the size of the view.
const steps = [1, 2, 4, 8, 7]

expect 1 + steps.sum() == view_size

pub simd fn Solid.update(edit self, artwork: Artwork) {
  edit bits = @bits[margin * words_per_row..]
  for y in 0..height {
    row = artwork.row(y)
    for word in 0..bytes_per_row / 8 {
      bits[y * words_per_row + 1 + word] = row.load_le64(8 * word)
    }
  }

  for step in steps {
    for at in 0..height * words_per_row { bits[at] &= bits[at + step * words_per_row] }
    for at in 0..height * words_per_row {
      bits[at] &= (bits[at] >> step) | (bits[at + 1] <<% (64 - step))
    }
  }
}
