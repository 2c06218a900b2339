import random

pub fn solid_of(artwork: Artwork) -> Solid {
  var solid = Solid()
  solid.update(artwork)
  solid
}

test "a view is solid unless it has a blank pixel, or crosses an edge" {
  var rng = random.new(3), artwork = Artwork.new(), solid = Solid()
  blanks = [0; 30].map(_ => Pixel { x: rng.below(width), y: rng.below(height) })
  for y in 0..height {
    solid.update(artwork)
    for x in 0..width {
      if not blanks.has(Pixel { x, y }) { artwork.draw(:dot(Pixel { x, y })) }
    }
  }

  solid.update(artwork)
  for y in -32..height + 32 {
    for x in -32..width + 32 {
      spot = Spot.of(Pixel { x, y }.center())
      is_inside = 11 <= x < width - 11 and 11 <= y < height - 11
      expect solid.has(spot) == (is_inside and not blanks.any(blank => spot.view().has(blank)))
    }
  }
}
