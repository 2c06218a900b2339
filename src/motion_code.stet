// Packs a motion into a few bytes. A whole script is held in memory while it's played, and this
// makes it several times smaller, and quicker to read.
//
// The code is a byte for the motion's kind, then its time, and then its shape's numbers. It leaves
// out when and where the motion starts, since that's when and where the last one ended.
part of hand

table ShapeTag | numbers: Int {
  rest         | 0
  line         | 2
  curve        | 4
  arc          | 3
}

const most_numbers = 4

// The kind's bits.
const shape_bits = 0b11
const is_pressed_bit = 0b100
const is_covered_bit = 0b1000
const is_long_bit = 0b1_0000

// A motion has the short layout, unless its time or any of its numbers doesn't fit in that.
data Layout { ms_bytes: Int, number_bytes: Int }

const short = Layout { ms_bytes: 2, number_bytes: 2 }
const long = Layout { ms_bytes: 4, number_bytes: 8 }

const kind_at = 0
const ms_at = 1

// Returns where a number starts, which is also the size of a code that has only those before it.
inline fn Layout.number_at(self, index: Int) -> Int { ms_at + @ms_bytes + @number_bytes * index }

const longest_code = long.number_at(most_numbers)

// Returns the code's size. It saves a branch by writing unused numbers too, past the code's end.
inline fn pack(motion: Motion, edit code: [u8]) -> Int {
  (tag, numbers): (ShapeTag, [Int; most_numbers]) = match motion.shape {
    :rest => (:rest, [0, 0, 0, 0])
    :line(to) => (:line, [to.x, to.y, 0, 0])
    :curve(bend, to) => (:curve, [to.x, to.y, bend.x, bend.y])
    :arc(center, degrees) => (:arc, [center.x, center.y, degrees, 0])
  }

  kind = u8(Int(tag))
    | (is_pressed_bit * u8(motion.from.is_pressed))
    | (is_covered_bit * u8(motion.from.is_covered))
  if motion.ms <= u16.max_value() and numbers.all(number => i16.of(number) is not none) {
    code[kind_at] = kind
    code.store_le16(ms_at, u16(motion.ms))
    for k in 0..most_numbers { code.store_le16(short.number_at(k), u16.wrap(numbers[k])) }
    short.number_at(tag.numbers)
  } else {
    code[kind_at] = kind | is_long_bit
    code.store_le32(ms_at, motion.ms)
    for k in 0..most_numbers { code.store_le64(long.number_at(k), u64.wrap(numbers[k])) }
    long.number_at(tag.numbers)
  }
}

// Returns the motion, which starts at this time and place, and its code's size.
inline fn unpack(code: [u8], start: Int, place: Point) -> (Motion, Int) {
  kind = code[kind_at]
  tag = ShapeTag.all[kind & shape_bits]
  var numbers = [0; most_numbers]
  (ms, size): (u32, Int) = if kind & is_long_bit == 0 {
    for k in 0..most_numbers { numbers[k] = i16.wrap(code.load_le16(short.number_at(k))) }
    (code.load_le16(ms_at), short.number_at(tag.numbers))
  } else {
    for k in 0..most_numbers { numbers[k] = Int.wrap(code.load_le64(long.number_at(k))) }
    (code.load_le32(ms_at), long.number_at(tag.numbers))
  }

  point = Point { x: numbers[0], y: numbers[1] }
  shape: Shape = match tag {
    :rest => :rest
    :line => :line(point)
    :curve => :curve(Point { x: numbers[2], y: numbers[3] }, point)
    :arc => :arc(point, i32(numbers[2]))
  }

  from = Pose {
    point: place,
    is_pressed: kind & is_pressed_bit != 0,
    is_covered: kind & is_covered_bit != 0,
  }

  (Motion { start, from, shape, ms }, size)
}
