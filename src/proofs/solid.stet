// Why a bit of the map is only set where its square is all ink.
part of solid

// Whether each bit of a word that's set is the corner of a rectangle of ink, of this size.
spec fn is_true_word(word: u64, at: Int, artwork: Artwork, across: Int, down: Int) -> Bool {
  opaque
  every bit in 0..64 {
    not has_bit(word, bit)
      or artwork.fills(
        64 * (at % words_per_row - 1) + bit,
        at / words_per_row - margin,
        across,
        down,
      )
  }
}

// The same for the map's rows from the artwork's first. Those before `end` are of the larger size.
spec fn has_grown(
  bits: [u64],
  artwork: Artwork,
  end: Int,
  larger: (Int, Int),
  smaller: (Int, Int),
) -> Bool {
  every at in 0..bits.size {
    (across, down) = if at < end { larger } else { smaller }
    is_true_word(bits[at], margin * words_per_row + at, artwork, across, down)
      and (at < height * words_per_row or bits[at] == 0)
  }
}

proof fn blank_is_true(word: u64, at: Int, artwork: Artwork, across: Int, down: Int) {
  about is_true_word(word, at, artwork, across, down)
  claim word != 0 or is_true_word(word, at, artwork, across, down)
}

proof fn smaller_is_true(word: u64, at: Int, artwork: Artwork) {
  require is_true_word(word, at, artwork, side, side)
  claim is_true_word(word, at, artwork, 1, 1)
    and (at < (margin + height) * words_per_row or word == 0)
}

proof fn grows_down(word: u64, below: u64, at: Int, artwork: Artwork, size: Int, step: Int) {
  require 0 <= at, 0 < step <= size
  require is_true_word(word, at, artwork, size, size),
    is_true_word(below, at + step * words_per_row, artwork, size, size)
  claim is_true_word(word & below, at, artwork, size, size + step)
}

proof fn grows_across(word: u64, next: u64, at: Int, artwork: Artwork, size: Int, step: Int) {
  require 0 <= at, 0 < step <= size, step < 64
  require is_true_word(word, at, artwork, size, size + step),
    is_true_word(next, at + 1, artwork, size, size + step)

  spec grown = word & ((word >> step) | (next <<% (64 - step)))
  claim is_true_word(grown, at, artwork, size + step, size + step)
}
