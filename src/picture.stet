// Paints the whole tube for a film, as an index in the palette for each pixel, row by row.
import ./overlay { Overlay }
import ./pen { view_radius, view_reach }
import ./png { Color }
import ./raster { Pixel, Point, dots_per_line, fine, first_y, lines_per_ms, tube }
import ./replay { Snapshot }

pub const width = tube.right + 1 - tube.left
pub const height = tube.bottom + 1 - tube.top

const dots_per_ms = lines_per_ms * dots_per_line

// The target is the dash or the cross.
// A flash only tints what's under it. If it hid the ink, a full drawing would blink like a strobe.
// In slow motion, a paint is `struck` under the beam, and fades from there until it's `faint`.
table Paint   | color: Color       | struck: Color      | faint: Color {
  glass       | [0x07, 0x12, 0x0b] | [0x26, 0x30, 0x2a] | [0x07, 0x12, 0x0b]
  ink         | [0x7d, 0xff, 0x9c] | [0x7d, 0xff, 0x9c] | [0x26, 0x58, 0x33]
  target      | [0xff, 0x4c, 0xd6] | [0xff, 0x4c, 0xd6] | [0x60, 0x24, 0x52]
  flash       | [0x14, 0x24, 0x5c] | [0x24, 0x3c, 0x98] | [0x0d, 0x18, 0x38]
  flashed_ink | [0x7d, 0xf5, 0xe6] | [0x7d, 0xf5, 0xe6] | [0x26, 0x56, 0x54]
}

// Each paint has a shade for a whole frame, then one for each line from the beam's back to the
// millisecond's first, and then its faint one.
const beam_shade = 1
const faint_shade = beam_shade + lines_per_ms
const shades = faint_shade + 1

// After those come the colors that are drawn over the screen.
const ring = shades * Paint.all.size
const lit_ring = ring + 1
const beam = ring + 2

pub const palette: List<Color> = List.filled_by(beam + 1, index => match index {
  picture.ring => [0x80, 0x88, 0x98]
  picture.lit_ring => [0xff, 0xb0, 0x20]
  picture.beam => [0xf0, 0xf0, 0xf0]
  else => Paint.all[index % Paint.all.size].shade(index / Paint.all.size)
})

fn Paint.shade(self, shade: Int) -> Color {
  if shade < beam_shade { return @color }
  var color = @faint
  for part in 0..3 {
    glow = (Int(@struck[part]) - @faint[part]) * (faint_shade - shade) / lines_per_ms
    color[part] = u8(@faint[part] + glow)
  }

  color
}

pub fn of_frame(snapshot: Snapshot) -> List<u8> {
  var picture = screen(snapshot)
  add_ring(edit picture, snapshot.pen, is_lit: not snapshot.signal.pulses.is_empty())
  picture
}

// Passes a picture of each of the frame's milliseconds to `visit`, with the beam on the last of its
// lines. In the last three, that's below the tube.
pub fn each_millisecond<E>(snapshot: Snapshot, visit: fn(List<u8>) fails E) {
  paints = screen(snapshot)
  for ms, pose in snapshot.poses {
    var picture = copy paints
    beam_line = first_y + (ms + 1) * lines_per_ms - 1
    for y in tube.top..=tube.bottom {
      edit row = picture[index_of(Pixel { x: tube.left, y })..][..width]
      shade = if y <= beam_line {
        min(beam_shade + beam_line - y, faint_shade)
      } else {
        faint_shade
      }

      for edit pixel in row {
        is_beam = y == beam_line and Paint.all[pixel] is :glass | :flash
        pixel = u8(if is_beam { beam } else { shade * Paint.all.size + pixel })
      }
    }

    is_lit = snapshot.signal.pulses.any(each => each.pulse.rise / dots_per_ms == ms)
    add_ring(edit picture, pose.point, is_lit)
    visit(picture)
  }
}

fn screen(snapshot: Snapshot) -> List<u8> {
  overlay = snapshot.frame.overlay
  parts = overlay.parts()
  var picture = List.filled(width * height, u8(0))
  for y in tube.top..=tube.bottom {
    for x in tube.left..=tube.right {
      pixel = Pixel { x, y }
      is_lit = parts.any(part => part.has(pixel))
      paint = paint_of(overlay, is_lit, snapshot.artwork.has_ink(pixel))
      picture[index_of(pixel)] = u8(Int(paint))
    }
  }

  picture
}

table paint_of(overlay: Overlay, is_lit: Bool, has_ink: Bool) -> Paint {
  _         | false | false => :glass
  _         | false | true  => :ink
  :flash(_) | true  | false => :flash
  :flash(_) | true  | true  => :flashed_ink
  _         | true  | _     => :target
}

// The ring has the pixels that are within half a pixel of the rim of the pen's view.
fn add_ring(edit picture: [u8], pen: Point, is_lit: Bool) {
  color = u8(if is_lit { lit_ring } else { ring })
  (inner, outer) = (view_radius * fine - fine / 2, view_radius * fine + fine / 2)
  area = pen.nearest_pixel().around(view_reach, view_reach).overlap(tube)
  for y in area.top..=area.bottom {
    for x in area.left..=area.right {
      pixel = Pixel { x, y }
      if inner * inner <= pixel.center().squared_distance_to(pen) <= outer * outer {
        picture[index_of(pixel)] = color
      }
    }
  }
}

fn index_of(pixel: Pixel) -> Int { (pixel.y - tube.top) * width + pixel.x - tube.left }
