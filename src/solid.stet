// Where the pen would see nothing but ink. Until the glass is wiped, ink is only added, so a map
// that's out of date is still right about the places that it has.
part proofs/solid

import ./artwork { Artwork, Mark, distance, is_between_ends }
import ./raster { Pixel, height, tube, width }

// The map has a blank margin, for a pen that's off the artwork. One word of it lies between the end
// of each row and the start of the next.
const margin = 48
const words_per_row = 1 + width / 64
const words = (height + 2 * margin) * words_per_row

// The map is of squares that reach this far from a pixel, which is a little more than the pen sees.
pub const reach = 13
const side = 2 * reach + 1

// A bit is set if the square whose top left corner is there has ink on every pixel.
pub type Solid { bits: List<u64> } where bits.size == words

pub fn Solid.new() -> Solid {
  claim every artwork: Artwork { result.is_true_of(artwork) }

  Solid { bits: List.filled(words, u64(0)) }
}

// Whether every square that it has is all ink.
pub spec fn Solid.is_true_of(self, artwork: Artwork) -> Bool {
  opaque
  every at, word in @bits { is_true_word(word, at, artwork, side, side) }
}

pub proof fn stays_true(solid: Solid, earlier: Artwork, later: Artwork, mark: Mark) {
  require solid.is_true_of(earlier), later.only_adds(earlier, mark)
  claim solid.is_true_of(later)
}

// Whether the square around a pixel is solid. It can be up to 32 pixels outside the artwork.
pub inline fn Solid.is_around(self, pixel: Pixel) -> Bool {
  claim every artwork: Artwork {
    if result and @is_true_of(artwork) and -margin <= pixel.x < width + margin {
      artwork.fills(pixel.x - reach, pixel.y - reach, side, side)
    }
  }

  index = (pixel.y - reach + margin) * words_per_row * 64 + pixel.x - reach + 64
  (@bits[index >> 6] >> (index & 63)) & 1 != 0
}

// Whether the mark is wholly within solid squares around its ends.
pub inline fn Solid.covers(self, mark: Mark) -> Bool {
  claim every artwork: Artwork {
    if result and @is_true_of(artwork) and tube.has(mark.ends().1) { artwork.shows(mark) }
  }

  (from, to) = mark.ends()
  prove every pixel: Pixel {
    if mark.crosses(pixel) {
      distance(from, pixel) + distance(pixel, to) == distance(from, to)
    }
  } by {
    is_between_ends(mark, pixel)
  }

  (across, down) = (to.x - from.x, to.y - from.y)
  if not @is_around(to) { return false }
  if -reach <= across <= reach and -reach <= down <= reach { return true }
  max(across.abs(), down.abs()) <= 2 * reach and @is_around(from)
}

// A square of ink grows by these steps from one pixel to its full size.
const steps = [1, 2, 4, 8, 11]

expect steps.sum() == 2 * reach

pub simd fn Solid.update(edit self, artwork: Artwork) {
  proved require @is_true_of(artwork)
  claim @is_true_of(artwork)

  prove every at, word in @bits {
    is_true_word(word, at, artwork, 1, 1) and (at < (margin + height) * words_per_row or word == 0)
  } by {
    smaller_is_true(word, at, artwork)
  }

  edit bits = @bits[margin * words_per_row..]
  for y in 0..height {
    invariant has_grown(bits, artwork, 0, (1, 1), (1, 1))

    for word in 0..width / 64 {
      invariant has_grown(bits, artwork, 0, (1, 1), (1, 1))

      bits[y * words_per_row + 1 + word] = artwork.word(y, word)
    }
  }

  for index, step in steps {
    spec size = 1 + steps[..index].sum()

    invariant has_grown(bits, artwork, 0, (size, size), (size, size))

    prove step <= size
    for at in 0..height * words_per_row {
      invariant has_grown(bits, artwork, at, (size, size + step), (size, size))

      proof grows_down(
        bits[at],
        bits[at + step * words_per_row],
        margin * words_per_row + at,
        artwork,
        size,
        step,
      )
      bits[at] &= bits[at + step * words_per_row]
    }

    for at in 0..height * words_per_row {
      invariant has_grown(bits, artwork, at, (size + step, size + step), (size, size + step))

      proof grows_across(bits[at], bits[at + 1], margin * words_per_row + at, artwork, size, step)
      bits[at] &= (bits[at] >> step) | (bits[at + 1] <<% (64 - step))
    }
  }
}
