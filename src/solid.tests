import random
import ./artwork { whole }

pub fn solid_of(artwork: Artwork) -> Solid {
  var solid = Solid()
  solid.update(artwork)
  solid
}

test "a square is solid unless it has a blank pixel, or crosses an edge" {
  var rng = random.new(3), artwork = Artwork.new(), solid = Solid()
  blanks = [0; 30].map(_ => Pixel { x: rng.below(width), y: rng.below(height) })
  for y in 0..height {
    solid.update(artwork)
    for x in 0..width {
      if not blanks.has(Pixel { x, y }) { artwork.draw(:dot(Pixel { x, y })) }
    }
  }

  solid.update(artwork)
  for y in -32..height + 32 {
    for x in -32..width + 32 {
      pixel = Pixel { x, y }
      square = pixel.around(reach, reach)
      is_inside = square.overlap(whole) == square
      expect solid.is_around(pixel) == (is_inside and not blanks.any(blank => square.has(blank)))

      mark = Mark.line(Pixel { x: x + rng.between(-28, 28), y: y + rng.between(-28, 28) }, pixel)
      expect not solid.covers(mark) or not artwork.is_changed_by(mark)
    }
  }
}
