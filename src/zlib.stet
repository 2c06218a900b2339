// Writes the zlib streams that hold a PNG's pixels (RFC 1950 and RFC 1951).
import cursor/low_bits

const header: [u8] = [0x78, 0x01]

// The most that one uncompressed block of DEFLATE can hold.
const max_block_size = 65_535

const shortest_match = 3
const longest_match = 258
const farthest_match = 32_768
const end_of_block = 256

// Wraps the bytes without compressing them.
pub fn stored(bytes: [u8]) -> List<u8> {
  require not bytes.is_empty()

  var stream = copy header
  for start in 0..bytes.size by max_block_size {
    end = min(start + max_block_size, bytes.size)
    stream.push(if end == bytes.size { 1 } else { 0 })
    stream.put_le16(u16(end - start))
    stream.put_le16(~u16(end - start))
    stream.extend(bytes[start..end])
  }

  stream.put_be32(adler32(bytes))
  stream
}

// Compresses the rows of a picture. Nearly every pixel is like the one before it or the one above,
// so those are the only places that are searched for a match.
pub fn compressed(bytes: [u8], row_size: Int) -> List<u8> {
  require 1 <= row_size <= farthest_match

  var out = low_bits.Writer.append_to(header), at = 0
  out.put(0b011, 3)  // This is the last block, and it has the fixed codes.
  while at < bytes.size {
    (before, above) = (match_length(bytes, at, 1), match_length(bytes, at, row_size))
    (length, distance) = if before >= above { (before, 1) } else { (above, row_size) }
    if length >= shortest_match {
      put_length(edit out, length)
      put_distance(edit out, distance)
      at += length
    } else {
      put_symbol(edit out, bytes[at])
      at += 1
    }
  }

  put_symbol(edit out, end_of_block)
  var stream = out.finish()
  stream.put_be32(adler32(bytes))
  stream
}

// Returns how many bytes from `at` on repeat those that are `distance` earlier.
fn match_length(bytes: [u8], at: Int, distance: Int) -> Int {
  if at < distance { return 0 }
  bytes[at..].first_items(longest_match).common_prefix(bytes[at - distance..]).size
}

// Each symbol stands for a range of lengths, and extra bits say which. The longest has its own.
fn put_length(edit out: low_bits.Writer, length: Int) {
  if length == longest_match { return put_symbol(edit out, 285) }
  rank = u32(length - shortest_match)
  extra_bits = max(rank.bit_width() - 3, 0)
  put_symbol(edit out, 257 + 4 * extra_bits + (rank >> extra_bits))
  out.put(rank, extra_bits)
}

fn put_distance(edit out: low_bits.Writer, distance: Int) {
  rank = u32(distance - 1)
  extra_bits = max(rank.bit_width() - 2, 0)
  put_code(edit out, 2 * extra_bits + (rank >> extra_bits), 5)
  out.put(rank, extra_bits)
}

fn put_symbol(edit out: low_bits.Writer, symbol: Int) {
  match symbol {
    0..=143 => put_code(edit out, 0x30 + symbol, 8)
    144..=255 => put_code(edit out, 0x190 + symbol - 144, 9)
    256..=279 => put_code(edit out, symbol - 256, 7)
    else => put_code(edit out, 0xc0 + symbol - 280, 8)
  }
}

// Unlike the other fields, a code starts with its highest bit.
fn put_code(edit out: low_bits.Writer, code: Int, bits: Int) {
  out.put(u16(code).reverse_bits() >> (16 - bits), bits)
}

fn adler32(bytes: [u8]) -> u32 {
  var low: u32 = 1, high: u32 = 0
  for byte in bytes {
    low = (low + byte) % 65_521
    high = (high + low) % 65_521
  }

  (high << 16) | low
}

expect adler32("Wikipedia") == 0x11e6_0398
