// Reads a script, which has one command on each line, into the hand's motions.
import ./calibration { target }
import ./hand { Hand }
import ./motion { Motion, Shape }
import ./pen { Pose }
import ./raster { Pixel, Point, ms_per_frame }

// Pressing or lifting the pen takes 100 ms, and its switch changes halfway. That leaves a whole
// frame for ink at each end of a stroke.
const half_press_ms = 50

const max_operands = 5

const word_ends = ascii_set_where(byte => byte.is_space() or byte == '#')

// The most bytes that `add_simple_lines` looks at, for one line.
const simple_line_room = 64

table Command | operands: Str {
  move        | "X Y MS"
  curve       | "BEND_X BEND_Y X Y MS"
  arc         | "CENTER_X CENTER_Y DEGREES MS"
  wait        | "MS"
  down        | ""
  up          | ""
  cover       | ""
  uncover     | ""
  clear       | ""
}

pub type Mistake = unknown_command | wrong_operands(Command) | bad_number | bad_time | out_of_range

pub fn Mistake.message(self) -> Text {
  match self {
    :unknown_command => "expected one of {Command.all.map(command => command.name).join(", ")}"
    :wrong_operands(command) if command.operands.is_empty() => "{command.name} takes no numbers"
    :wrong_operands(command) => "expected {command.name} {command.operands}"
    :bad_number => "expected a whole number that fits in 32 bits"
    :bad_time => "a time can't be negative"
    :out_of_range => "the arc ends at a place that doesn't fit in 32 bits"
  }
}

pub type Script {
  hand: Hand = Hand(),
  pose: Pose = Pose { point: target.center() },  // Where the motions so far leave the pen.
}

pub fn Script.new() -> Script { Script {} }

// Returns the hand, which rests as the script left it until the last frame is over.
pub fn Script.finish(take self) -> Hand {
  spec end = (old @hand).ms
  claim result.ms % 20 == 0 and end <= result.ms < end + 20
  claim every ms in end..result.ms {
    result.timeline.motions[ms].from == old @pose and result.timeline.motions[ms].shape is :rest
  }

  ms = u32(@hand.frames() * ms_per_frame - @hand.ms)
  @hand.add(Motion { start: @hand.ms, from: @pose, shape: :rest, ms })
  @hand
}

pub fn Script.add_line(edit self, line: [u8]) {
  var at = 0
  name = next_word(line, edit at) else return
  command = command_named(name) else fail Mistake.unknown_command

  // Every word has to be a number, even past the most that any command takes.
  var numbers = [i32(0); max_operands + 1], count = 0
  while next_word(line, edit at) is some(word) {
    numbers[min(count, max_operands)] = parse_number(word)
    count = min(count + 1, numbers.size)
  }

  @add_command(command, numbers[..count])
}

// Adds the lines at the start of `text`, for as long as they're simple: a command, then short
// numbers with one space before each. It stops short of the end, and before a mistake, so that
// `add_line` has only to take the next line. Returns the count of bytes and of lines that it added.
pub simd fn Script.add_simple_lines(edit self, text: [u8]) -> (Int, Int) {
  var at = 0, lines = 0
  while at + simple_line_room <= text.size {
    at += @add_simple_line(text[at..][..simple_line_room]) else break
    lines += 1
  }

  (at, lines)
}

// Returns the size of the line, or none if it wasn't added.
inline fn Script.add_simple_line(edit self, text: [u8]) -> Int? {
  start = text.load_le64(0)
  if starts_with(start, "move") { return @add_simple<3>(text, :move) }
  if starts_with(start, "curve") { return @add_simple<5>(text, :curve) }
  if starts_with(start, "arc") { return @add_simple<4>(text, :arc) }
  if starts_with(start, "down") { return @add_simple<0>(text, :down) }
  if starts_with(start, "up") { return @add_simple<0>(text, :up) }
  if starts_with(start, "wait") { return @add_simple<1>(text, :wait) }
  none
}

inline fn starts_with(bytes: u64, name: [u8]) -> Bool {
  bytes & ((u64(1) << (8 * name.size)) - 1) == name.load_le64_padded()
}

inline fn Script.add_simple<count>(edit self, text: [u8], command: Command) -> Int? {
  var at = command.name.size, numbers = [i32(0); count]
  for edit number in numbers { number = try short_number(text, edit at) }
  end = at
  at += Int(text[at] == '\r')
  at += Int(text[at] == '\n')
  if at == end { return none }
  @add_command(command, numbers) catch _ { return none }
  at
}

// Reads a space and a number of up to seven digits, with no branch on how many there are.
inline fn short_number(text: [u8], edit at: Int) -> i32? {
  is_negative = text[at + 1] == '-'
  start = at + 1 + Int(is_negative)
  digits = text.load_le64(start) ^ 0x3030_3030_3030_3030
  others = (digits | (digits +% 0x7676_7676_7676_7676)) & 0x8080_8080_8080_8080
  count = others.trailing_zeros() / 8
  if text[at] != ' ' or not (1 <= count <= 7) { return none }
  at = start + count

  // Neighboring digits are joined into pairs, then fours, then all eight.
  aligned = digits <<% (64 - 8 * count)
  pairs = (aligned *% 10 +% (aligned >> 8)) & 0x00ff_00ff_00ff_00ff
  fours = (pairs *% 100 +% (pairs >> 16)) & 0x0000_ffff_0000_ffff
  number = i32((fours *% 10_000 +% (fours >> 32)) & 0x7ff_ffff)
  number * (1 - 2 * i32(is_negative))
}

// A mistake leaves the script as it was.
inline fn Script.add_command(edit self, command: Command, numbers: [i32]) {
  match (command, numbers) {
    (:move, [x, y, ms]) => @add_motion(:line(point(x, y)), ms)
    (:curve, [bend_x, bend_y, x, y, ms]) =>
      @add_motion(:curve(point(bend_x, bend_y), point(x, y)), ms)
    (:arc, [x, y, degrees, ms]) => @add_motion(:arc(point(x, y), degrees), ms)
    (:wait, [ms]) => @add_motion(:rest, ms)
    (:down, []) => @press(true)
    (:up, []) => @press(false)
    (:cover, []) => @pose.is_covered = true
    (:uncover, []) => @pose.is_covered = false
    (:clear, []) => @hand.press_clear()
    else => fail Mistake.wrong_operands(command)
  }
}

inline fn Script.press(edit self, is_pressed: Bool) {
  @add_motion(:rest, half_press_ms)
  @pose.is_pressed = is_pressed
  @add_motion(:rest, half_press_ms)
}

inline fn Script.add_motion(edit self, shape: Shape, ms: i32) {
  motion = Motion { start: @hand.ms, from: @pose, shape, ms: u32.of(ms) else fail Mistake.bad_time }
  end = motion.end()

  // Otherwise one arc after another could carry the pen away without limit.
  pixel = end.point.nearest_pixel()
  if i32.of(pixel.x) is none or i32.of(pixel.y) is none { fail Mistake.out_of_range }

  @hand.add(motion)
  @pose = end
}

// Returns the first word from `at` on, unless a comment comes first, and moves past it.
inline fn next_word(line: [u8], edit at: Int) -> [u8]? {
  while at < line.size and line[at].is_space() { at += 1 }
  start = at
  while at < line.size and not word_ends.has(line[at]) { at += 1 }
  if at > start { line[start..at] } else { none }
}

inline fn command_named(name: [u8]) -> Command? { Command.from_name(try name.utf8()) }

inline fn parse_number(word: [u8]) -> i32 {
  number = word.to_int() else fail Mistake.bad_number
  i32.of(number) else fail Mistake.bad_number
}

fn point(x: i32, y: i32) -> Point { Pixel { x, y }.center() }
