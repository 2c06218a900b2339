// Writes a looping animated PNG, a picture at a time. After the first, each holds only the
// rectangle in which it differs from the one before.
import ./png { Color, chunk, scale }
import ./raster { Rectangle }
import ./zlib

pub type Animation {
  width: Size,
  height: Size,
  ms_per_picture: u16,
  shown: List<u8>? = none,  // The last picture.
  chunks: u32 = 0,          // The pictures' chunks are numbered, except for the first one's pixels.
}

// The size is that of the pictures that are added, before they're scaled.
pub fn Animation.new(width: Size, height: Size, ms_per_picture: u16) -> Animation {
  Animation { width, height, ms_per_picture }
}

// Returns the start of the file. So many pictures have to follow, and then `png.end()`.
pub fn Animation.start(self, palette: [Color], pictures: Int) -> List<u8> {
  var control = List<u8>()
  control.put_be32(u32(pictures))
  control.put_be32(0)  // It's played without end.
  png.start(@width, @height, bits_per_pixel: 8, palette) + chunk("acTL", control)
}

// Returns the chunks of the next picture, which has an index in the palette for each pixel.
pub fn Animation.add(edit self, take picture: List<u8>) -> List<u8> {
  require picture.size == @width * @height

  area = match @shown {
    none => Rectangle { left: 0, top: 0, right: @width - 1, bottom: @height - 1 }

    // A picture can't be empty, so one that changes nothing repeats a pixel.
    some(shown) => @changed_area(shown, picture)
      else Rectangle { left: 0, top: 0, right: 0, bottom: 0 }
  }

  (across, down) = (area.right + 1 - area.left, area.bottom + 1 - area.top)
  var control = @next_number()
  for number in [across, down, area.left, area.top] { control.put_be32(u32(number * scale)) }
  control.put_be16(@ms_per_picture)
  control.put_be16(1000)
  control.extend([0, 0])  // It's left in place afterward, and replaces what was there.

  pixels = zlib.compressed(@scanlines(picture, area), row_size: 1 + across * scale)
  data = if @shown is none { chunk("IDAT", pixels) } else { chunk("fdAT", @next_number() + pixels) }
  @shown = picture
  chunk("fcTL", control) + data
}

fn Animation.next_number(edit self) -> List<u8> {
  var bytes = List<u8>()
  bytes.put_be32(@chunks)
  @chunks += 1
  bytes
}

fn Animation.changed_area(self, before: [u8], after: [u8]) -> Rectangle? {
  var area = Rectangle { left: @width, top: @height, right: -1, bottom: -1 }
  for y in 0..@height {
    (old_row, new_row) = (before[y * @width..][..@width], after[y * @width..][..@width])
    if old_row == new_row { continue }
    var right = @width - 1
    while old_row[right] == new_row[right] { right -= 1 }
    area = Rectangle {
      left: min(area.left, old_row.common_prefix(new_row).size),
      top: min(area.top, y),
      right: max(area.right, right),
      bottom: y,
    }
  }

  if area.is_empty() { none } else { area }
}

fn Animation.scanlines(self, picture: [u8], area: Rectangle) -> List<u8> {
  // A line's first byte is 0, for no filter.
  var all = List<u8>(), line = List.filled(1 + (area.right + 1 - area.left) * scale, u8(0))
  for y in area.top..=area.bottom {
    for x, color in picture[y * @width..][area.left..area.right + 1] {
      line[1 + x * scale..][..scale].fill(color)
    }

    for _ in 0..scale { all.extend(line) }
  }

  all
}
