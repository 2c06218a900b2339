import random

// These are RFC 1951's tables, written out.
const length_starts = [
  3, 4, 5, 6, 7, 8, 9, 10, 11, 13, 15, 17, 19, 23, 27, 31, 35, 43, 51, 59, 67, 83, 99, 115, 131,
  163, 195, 227, 258,
]

const length_bits = [
  0, 0, 0, 0, 0, 0, 0, 0, 1, 1, 1, 1, 2, 2, 2, 2, 3, 3, 3, 3, 4, 4, 4, 4, 5, 5, 5, 5, 0,
]

const distance_starts = [
  1, 2, 3, 4, 5, 7, 9, 13, 17, 25, 33, 49, 65, 97, 129, 193, 257, 385, 513, 769, 1025, 1537, 2049,
  3073, 4097, 6145, 8193, 12_289, 16_385, 24_577,
]

fn read_code(edit input: low_bits.Reader, start: Int, bits: Int) -> Int {
  var code = start
  for _ in 0..bits { code = 2 * code + input.unsigned(1) }
  code
}

fn read_symbol(edit input: low_bits.Reader) -> Int {
  short = read_code(edit input, 0, 7)
  if short < 24 { return 256 + short }
  code = read_code(edit input, short, 1)
  if code < 192 { return code - 48 }
  if code < 200 { 280 + code - 192 } else { 144 + read_code(edit input, code, 1) - 400 }
}

// Reads a stream of one block, with the fixed codes.
pub fn inflated(stream: [u8]) -> List<u8> {
  var input = low_bits.reader(stream[2..stream.size - 4]), bytes = List<u8>()
  expect stream[..2] == [0x78, 0x01] and input.unsigned(1) == 1 and input.unsigned(2) == 1
  loop {
    symbol = read_symbol(edit input)
    if symbol == 256 { break }
    if symbol < 256 {
      bytes.push(u8(symbol))
      continue
    }

    length = length_starts[symbol - 257] + input.unsigned(length_bits[symbol - 257])
    code = read_code(edit input, 0, 5)
    distance = distance_starts[code] + input.unsigned(max(code / 2 - 1, 0))
    for _ in 0..length { bytes.push(bytes[bytes.size - distance]) }
  }

  expect input.remaining() < 8 and stream.be32(stream.size - 4) == plain_adler32(bytes)
  bytes
}

fn plain_adler32(bytes: [u8]) -> u32 {
  var low = 1, high = 0
  for byte in bytes {
    low = (low + byte) % 65_521
    high = (high + low) % 65_521
  }

  u32(high * 65_536 + low)
}

test "any bytes come back as they went in" (bytes: List<u8>, row_size: u8) {
  expect inflated(compressed(bytes, 1 + Int(row_size))) == bytes
}

test "so does a run of any length" {
  for length in 0..600 {
    run = List.filled(length, u8(255))
    expect inflated(compressed(run, 1000)) == run
  }
}

test "a row that's repeated takes little room, however long it is" {
  var rng = random.new(0)
  for start in distance_starts {
    for row_size in [start, max(start - 1, 1)] {
      row = List.filled_by(row_size, _ => u8(rng.below(256)))
      rows = concat([row, row, row])
      stream = compressed(rows, row_size)
      expect inflated(stream) == rows and stream.size <= row_size * 9 / 8 + 20
    }
  }
}

test "the checksum is right for a long run of the largest byte" {
  bytes = List.filled(1_000_000, u8(255))
  expect adler32(bytes) == plain_adler32(bytes)
}
