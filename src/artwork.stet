// The visitor's drawing. Its bytes are private, and `draw` is the only way to change them.
import ./raster { Pixel, height, width }

pub const bytes_per_row = width / 8

// What the pen leaves in one frame.
pub type Mark = dot(Pixel) | line(from: Pixel, to: Pixel)

// One bit for each pixel, row by row. The lowest bit of a byte is its leftmost pixel.
pub type Artwork { bytes: List<u8> } where bytes.size == bytes_per_row * height

pub fn Artwork.new() -> Artwork {
  Artwork { bytes: List.filled(bytes_per_row * height, u8(0)) }
}

// There's never any ink outside the artwork.
pub fn Artwork.has_ink(self, pixel: Pixel) -> Bool {
  is_inside(pixel) and (@bytes[byte_index(pixel)] & bit(pixel)) != 0
}

pub inline fn Artwork.row(self, y: Int) -> [u8] { @bytes[y * bytes_per_row..][..bytes_per_row] }

// Sets `count` rows from `first_row` to the ink of 24 pixels each, with the leftmost in the lowest
// bit. Row 0 starts at `corner`. Rows that are outside the artwork or the array are left alone.
pub inline fn Artwork.copy_ink<n>(
  self,
  corner: Pixel,
  first_row: Int,
  count: Int,
  edit rows: [u32; n],
) {
  if not (-24 < corner.x < width) { return }

  // The eight bytes that are loaded have to be in the row, so near its ends they're off center.
  byte = (corner.x >> 3).clamp(0, bytes_per_row - 8)
  skipped = corner.x - 8 * byte
  (down, up) = (max(skipped, 0), max(-skipped, 0))
  for row in max(max(first_row, -corner.y), 0)..min(min(first_row + count, height - corner.y), n) {
    word = @bytes.load_le64((corner.y + row) * bytes_per_row + byte)
    rows[row] = u32(((word >> down) <<% up) & 0xff_ffff)
  }
}

// Any part of the mark that's outside the artwork is left out.
pub fn Artwork.draw(edit self, mark: Mark) {
  match mark {
    :dot(pixel) => @ink(pixel)
    :line(from, to) => @ink_line(from, to)
  }
}

// Bresenham's algorithm. `error` measures how far the pixel is to one side of the true line.
fn Artwork.ink_line(edit self, from: Pixel, to: Pixel) {
  across = (to.x - from.x).abs()
  down = (to.y - from.y).abs()
  var pixel = from, error = across - down
  @ink(pixel)
  while pixel != to {
    doubled = 2 * error
    if doubled > -down {
      error -= down
      pixel.x += (to.x - from.x).sign()
    }

    if doubled < across {
      error += across
      pixel.y += (to.y - from.y).sign()
    }

    @ink(pixel)
  }
}

fn Artwork.ink(edit self, pixel: Pixel) {
  if is_inside(pixel) { @bytes[byte_index(pixel)] |= bit(pixel) }
}

fn is_inside(pixel: Pixel) -> Bool { 0 <= pixel.x < width and 0 <= pixel.y < height }
fn byte_index(pixel: Pixel) -> Int { pixel.y * bytes_per_row + pixel.x / 8 }
fn bit(pixel: Pixel) -> u8 { u8(1) << (pixel.x % 8) }
