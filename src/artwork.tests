pub const all_ink = Artwork { bytes: List.filled(bytes_per_row * height, u8(0xff)) }

fn Artwork.ink_count(self) -> Int { @bytes.sum(byte => Int(byte.count_ones())) }

// Returns the pixels that have ink, row by row. It also looks just outside the artwork.
pub fn inked(artwork: Artwork) -> List<Pixel> {
  var pixels = List<Pixel>()
  for y in -1..=height {
    for x in -1..=width {
      if artwork.has_ink(Pixel { x, y }) { pixels.push(Pixel { x, y }) }
    }
  }

  pixels
}

test "a dot sets one bit" {
  var artwork = Artwork.new()
  artwork.draw(:dot(Pixel { x: 9, y: 2 }))
  expect artwork.bytes[81] == 0b10 and artwork.ink_count() == 1
  expect inked(artwork) == [Pixel { x: 9, y: 2 }]
}

test "ink outside the artwork doesn't wrap into another row" {
  var artwork = Artwork.new()
  artwork.draw(:line(Pixel { x: -9, y: 5 }, Pixel { x: 0, y: 5 }))
  artwork.draw(:line(Pixel { x: 319, y: 239 }, Pixel { x: 330, y: 250 }))
  artwork.draw(:dot(Pixel { x: 320, y: 0 }))
  expect inked(artwork) == [Pixel { x: 0, y: 5 }, Pixel { x: 319, y: 239 }]
}

type Offset = Int where -40 <= it <= 40

test "a line has both ends, no gap, and stays within half a pixel" (across: Offset, down: Offset) {
  from = Pixel { x: 100, y: 100 }
  to = Pixel { x: 100 + across, y: 100 + down }
  var artwork = Artwork.new()
  expect artwork.is_changed_by(:line(from, to))
  artwork.draw(:line(from, to))
  expect not artwork.is_changed_by(:line(from, to))

  steps = max(across.abs(), down.abs())
  expect artwork.has_ink(from) and artwork.has_ink(to) and artwork.ink_count() == steps + 1
  for pixel in inked(artwork) {
    expect 2 * ((pixel.x - 100) * down - (pixel.y - 100) * across).abs() <= steps
  }
}

test "a mark reaches the artwork just if drawing it leaves ink, at every corner" {
  corner = Pixel { x: each(0, width - 1), y: each(0, height - 1) }
  near = List.filled_by(49, at => Pixel { x: corner.x + at % 7 - 3, y: corner.y + at / 7 - 3 })
  for from in near {
    for to in near {
      var artwork = Artwork()
      artwork.draw(:line(from, to))
      expect Mark.line(from, to).reaches_artwork() == near.any(pixel => artwork.has_ink(pixel))
    }
  }
}

test "ink_in agrees with has_ink, at and beyond every edge" {
  var artwork = Artwork.new()
  for index, edit byte in artwork.bytes { byte = u8.wrap(index * index / 7 + 1) }
  for y in [-1, 0, 1, height - 1, height] {
    for x in -40..width + 40 {
      var blanks = u32(0)
      bits = artwork.ink_in(
        Strip.of(Rectangle { left: x, top: y, right: x + 23, bottom: y }),
        y,
        edit blanks,
      )
      for k in 0..32 {
        expect ((bits >> k) & 1 == 1) == (k < 24 and artwork.has_ink(Pixel { x: x + k, y }))
        expect (((bits | blanks) >> k) & 1 == 1) == (k < 24 and whole.has(Pixel { x: x + k, y }))
        expect bits & blanks == 0
      }
    }
  }
}
