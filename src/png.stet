// Writes the artwork as a PNG picture, green on black, with one bit for each pixel.
import crc
import ./artwork { Artwork }
import ./raster { Pixel, height, width }
import ./zlib

// Each pixel of the screen is a square of this size.
pub const scale = 3

// Red, green and blue.
pub type Color = [u8; 3]

const signature: [u8] = [0x89, 'P', 'N', 'G', '\r', '\n', 0x1a, '\n']
const drawing_palette: [Color; 2] = [[0x07, 0x12, 0x0b], [0x7d, 0xff, 0x9c]]

pub fn encode(artwork: Artwork) -> List<u8> {
  concat([
    start(width, height, bits_per_pixel: 1, drawing_palette),
    chunk("IDAT", zlib.stored(scanlines(artwork))),
    end(),
  ])
}

// Returns the start of any PNG file, whose size is given before it's scaled.
pub fn start(across: Int, down: Int, bits_per_pixel: u8, palette: [Color]) -> List<u8> {
  var header = List<u8>(), colors = List<u8>()
  header.put_be32(u32(across * scale))
  header.put_be32(u32(down * scale))
  header.extend([bits_per_pixel, 3, 0, 0, 0])  // It has a palette, and isn't interlaced.
  for color in palette { colors.extend(color) }
  concat([signature, chunk("IHDR", header), chunk("PLTE", colors)])
}

pub fn end() -> List<u8> { chunk("IEND", []) }

fn scanlines(artwork: Artwork) -> List<u8> {
  var all = List<u8>()
  for y in 0..height {
    // The first byte is 0, for no filter. In the others, the highest bit is the leftmost pixel.
    var line = [u8(0); 1 + width * scale / 8]
    for x in 0..width * scale {
      if artwork.has_ink(Pixel { x: x / scale, y }) { line[1 + x / 8] |= u8(0x80) >> (x % 8) }
    }

    for _ in 0..scale { all.extend(line) }
  }

  all
}

pub fn chunk(name: Str, contents: [u8]) -> List<u8> {
  var bytes = List<u8>()
  bytes.put_be32(u32(contents.size))
  bytes.extend(name)
  bytes.extend(contents)
  bytes.put_be32(crc.crc32(0, bytes[4..]))
  bytes
}

expect end() == [0, 0, 0, 0, 'I', 'E', 'N', 'D', 0xae, 0x42, 0x60, 0x82]
