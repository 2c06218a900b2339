// Paints the whole tube for a film, as an index in the palette for each pixel, row by row.
import ./overlay { Overlay }
import ./pen { view_radius, view_reach }
import ./png { Color }
import ./raster { Pixel, Point, fine, tube }
import ./replay { Snapshot }

pub const width = tube.right + 1 - tube.left
pub const height = tube.bottom + 1 - tube.top

// A flash only tints what's under it. If it hid the ink, a full drawing would blink like a strobe.
table Paint   | color: Color {
  glass       | [0x07, 0x12, 0x0b]
  ink         | [0x7d, 0xff, 0x9c]
  target      | [0xff, 0x4c, 0xd6]  // The dash or the cross.
  flash       | [0x14, 0x24, 0x5c]
  flashed_ink | [0x7d, 0xf5, 0xe6]
  ring        | [0x80, 0x88, 0x98]
  lit_ring    | [0xff, 0xb0, 0x20]
}

pub const palette: List<Color> = Paint.all.map(paint => paint.color)

pub fn of_frame(snapshot: Snapshot) -> List<u8> {
  var picture = screen(snapshot)
  add_ring(edit picture, snapshot.pen, is_lit: not snapshot.signal.pulses.is_empty())
  picture
}

fn screen(snapshot: Snapshot) -> List<u8> {
  overlay = snapshot.frame.overlay
  parts = overlay.parts()
  var picture = List.filled(width * height, u8(0))
  for y in tube.top..=tube.bottom {
    for x in tube.left..=tube.right {
      pixel = Pixel { x, y }
      is_lit = parts.any(part => part.has(pixel))
      paint = paint_of(overlay, is_lit, snapshot.artwork.has_ink(pixel))
      picture[index_of(pixel)] = u8(Int(paint))
    }
  }

  picture
}

table paint_of(overlay: Overlay, is_lit: Bool, has_ink: Bool) -> Paint {
  _         | false | false => :glass
  _         | false | true  => :ink
  :flash(_) | true  | false => :flash
  :flash(_) | true  | true  => :flashed_ink
  _         | true  | _     => :target
}

// The ring has the pixels that are within half a pixel of the rim of the pen's view.
fn add_ring(edit picture: [u8], pen: Point, is_lit: Bool) {
  paint: Paint = if is_lit { :lit_ring } else { :ring }
  (inner, outer) = (view_radius * fine - fine / 2, view_radius * fine + fine / 2)
  area = pen.nearest_pixel().around(view_reach, view_reach).overlap(tube)
  for y in area.top..=area.bottom {
    for x in area.left..=area.right {
      pixel = Pixel { x, y }
      if inner * inner <= pixel.center().squared_distance_to(pen) <= outer * outer {
        picture[index_of(pixel)] = u8(Int(paint))
      }
    }
  }
}

fn index_of(pixel: Pixel) -> Int { (pixel.y - tube.top) * width + pixel.x - tube.left }
