// The visitor's drawing. Its bytes are private, and `draw` is the only way to change them.
import ./raster { Pixel, Rectangle, height, width }

pub const bytes_per_row = width / 8

pub const whole = Rectangle { left: 0, top: 0, right: width - 1, bottom: height - 1 }

// What the pen leaves in one frame.
pub type Mark = dot(Pixel) | line(from: Pixel, to: Pixel)

// One bit for each pixel, row by row. The lowest bit of a byte is its leftmost pixel.
pub type Artwork { bytes: List<u8> } where bytes.size == bytes_per_row * height

pub fn Artwork.new() -> Artwork {
  Artwork { bytes: List.filled(bytes_per_row * height, u8(0)) }
}

// There's never any ink outside the artwork.
pub fn Artwork.has_ink(self, pixel: Pixel) -> Bool {
  is_inside(pixel) and (@bytes[byte_index(pixel)] & bit(pixel)) != 0
}

pub inline fn Artwork.row(self, y: Int) -> [u8] { @bytes[y * bytes_per_row..][..bytes_per_row] }

// How to read the columns of an area that's up to 31 pixels wide.
pub type Strip {
  byte: Int where 0 <= it <= bytes_per_row - 8,
  turn: Int where 0 <= it < 64,
  columns: u32,
}

pub inline fn Strip.of(area: Rectangle) -> Strip {
  // The eight bytes that are loaded have to be in the row, so near its ends they're off center.
  byte = (area.left >> 3).clamp(0, bytes_per_row - 8)
  Strip { byte, turn: (area.left - 8 * byte) & 63, columns: area.bits_of(whole) }
}

// Returns the strip's ink in a row, with its leftmost column in the lowest bit. Sets a bit of
// `blanks` for each of its pixels there that's in the artwork, and has no ink.
pub inline fn Artwork.ink_in(self, strip: Strip, y: Int, edit blanks: u32) -> u32 {
  if not (0 <= y < height) { return 0 }
  bits = u32.wrap(@bytes.load_le64(y * bytes_per_row + strip.byte).rotate_right(strip.turn))
  blanks |= strip.columns & ~bits
  strip.columns & bits
}

// Any part of the mark that's outside the artwork is left out.
pub fn Artwork.draw(edit self, mark: Mark) { mark.each_pixel(pixel => @ink(pixel)) }

// Whether drawing the mark would change nothing.
pub fn Artwork.has(self, mark: Mark) -> Bool {
  var has_all = true
  mark.each_pixel(pixel => { has_all &= not is_inside(pixel) or @has_ink(pixel) })
  has_all
}

pub inline fn Mark.ends(self) -> (Pixel, Pixel) {
  match self {
    :dot(pixel) => (pixel, pixel)
    :line(from, to) => (from, to)
  }
}

// Bresenham's algorithm. `error` measures how far the pixel is to one side of the true line.
inline fn Mark.each_pixel(self, visit: fn(Pixel)) {
  (from, to) = @ends()
  across = (to.x - from.x).abs()
  down = (to.y - from.y).abs()
  var pixel = copy from, error = across - down
  for _ in 0..=max(across, down) {
    visit(pixel)
    (goes_across, goes_down) = (Int(2 * error > -down), Int(2 * error < across))
    error += goes_down * across - goes_across * down
    pixel.x += goes_across * (to.x - from.x).sign()
    pixel.y += goes_down * (to.y - from.y).sign()
  }
}

fn Artwork.ink(edit self, pixel: Pixel) {
  if is_inside(pixel) { @bytes[byte_index(pixel)] |= bit(pixel) }
}

fn is_inside(pixel: Pixel) -> Bool { 0 <= pixel.x < width and 0 <= pixel.y < height }
fn byte_index(pixel: Pixel) -> Int { pixel.y * bytes_per_row + pixel.x / 8 }
fn bit(pixel: Pixel) -> u8 { u8(1) << (pixel.x % 8) }
