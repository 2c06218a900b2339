// The visitor's drawing. Its bytes are private, and `draw` is the only way to change them.
import ./raster { Pixel, height, width }

pub const bytes_per_row = width / 8

// What the pen leaves in one frame.
pub type Mark = dot(Pixel) | line(from: Pixel, to: Pixel)

// One bit for each pixel, row by row. The lowest bit of a byte is its leftmost pixel.
pub type Artwork { bytes: List<u8> } where bytes.size == bytes_per_row * height

pub fn Artwork.new() -> Artwork {
  Artwork { bytes: List.filled(bytes_per_row * height, u8(0)) }
}

// There's never any ink outside the artwork.
pub fn Artwork.has_ink(self, pixel: Pixel) -> Bool {
  is_inside(pixel) and (@bytes[byte_index(pixel)] & bit(pixel)) != 0
}

// Returns the ink of 24 pixels from `first` rightward, with `first` in the lowest bit.
pub fn Artwork.ink_bits(self, first: Pixel) -> u32 {
  if not (0 <= first.y < height and -24 < first.x < width) { return 0 }

  // The four bytes that are loaded have to be in this row, so near its ends they're off center.
  byte = (first.x >> 3).clamp(0, bytes_per_row - 4)
  word = @bytes.load_le32(first.y * bytes_per_row + byte)
  skipped = first.x - 8 * byte
  (if skipped >= 0 { word >> skipped } else { word <<% -skipped }) & 0xff_ffff
}

// Any part of the mark that's outside the artwork is left out.
pub fn Artwork.draw(edit self, mark: Mark) {
  match mark {
    :dot(pixel) => @ink(pixel)
    :line(from, to) => @ink_line(from, to)
  }
}

// Bresenham's algorithm. `error` measures how far the pixel is to one side of the true line.
fn Artwork.ink_line(edit self, from: Pixel, to: Pixel) {
  across = (to.x - from.x).abs()
  down = (to.y - from.y).abs()
  var pixel = from, error = across - down
  @ink(pixel)
  while pixel != to {
    doubled = 2 * error
    if doubled > -down {
      error -= down
      pixel.x += (to.x - from.x).sign()
    }

    if doubled < across {
      error += across
      pixel.y += (to.y - from.y).sign()
    }

    @ink(pixel)
  }
}

fn Artwork.ink(edit self, pixel: Pixel) {
  if is_inside(pixel) { @bytes[byte_index(pixel)] |= bit(pixel) }
}

fn is_inside(pixel: Pixel) -> Bool { 0 <= pixel.x < width and 0 <= pixel.y < height }
fn byte_index(pixel: Pixel) -> Int { pixel.y * bytes_per_row + pixel.x / 8 }
fn bit(pixel: Pixel) -> u8 { u8(1) << (pixel.x % 8) }
