// Reads a script, which has one command on each line, into the hand's motions.
import ./calibration { target }
import ./hand { Hand, Motion, Shape }
import ./pen { Pose }
import ./raster { Pixel, Point }

// Pressing or lifting the pen takes 100 ms, and its switch changes halfway. That leaves a whole
// frame for ink at each end of a stroke.
const half_press_ms = 50

const max_operands = 5

const word_ends = ascii_set_where(byte => byte.is_space() or byte == '#')

table Command | operands: Str {
  move        | "X Y MS"
  curve       | "BEND_X BEND_Y X Y MS"
  arc         | "CENTER_X CENTER_Y DEGREES MS"
  wait        | "MS"
  down        | ""
  up          | ""
  cover       | ""
  uncover     | ""
}

pub type Mistake = unknown_command | wrong_operands(Command) | bad_number | bad_time | out_of_range

pub fn Mistake.message(self) -> Text {
  match self {
    :unknown_command => "expected one of {Command.all.map(command => command.name).join(", ")}"
    :wrong_operands(command) if command.operands.is_empty() => "{command.name} takes no numbers"
    :wrong_operands(command) => "expected {command.name} {command.operands}"
    :bad_number => "expected a whole number that fits in 32 bits"
    :bad_time => "a time can't be negative"
    :out_of_range => "the arc ends at a place that doesn't fit in 32 bits"
  }
}

pub type Script {
  pub readonly hand: Hand = Hand(),
  pose: Pose = Pose { point: target.center() },  // Where the motions so far leave the pen.
}

pub fn Script.new() -> Script { Script {} }

pub fn Script.add_line(edit self, line: [u8]) {
  var at = 0
  name = next_word(line, edit at) else return
  command = command_named(name) else fail Mistake.unknown_command

  // Every word has to be a number, even past the most that any command takes.
  var numbers = [i32(0); max_operands + 1], count = 0
  while next_word(line, edit at) is some(word) {
    numbers[min(count, max_operands)] = parse_number(word)
    count = min(count + 1, numbers.size)
  }

  match (command, numbers[..count]) {
    (:move, [x, y, ms]) => @add_motion(:line(point(x, y)), ms)
    (:curve, [bend_x, bend_y, x, y, ms]) =>
      @add_motion(:curve(point(bend_x, bend_y), point(x, y)), ms)
    (:arc, [x, y, degrees, ms]) => @add_motion(:arc(point(x, y), degrees), ms)
    (:wait, [ms]) => @add_motion(:rest, ms)
    (:down, []) => @press(true)
    (:up, []) => @press(false)
    (:cover, []) => @pose.is_covered = true
    (:uncover, []) => @pose.is_covered = false
    else => fail Mistake.wrong_operands(command)
  }
}

fn Script.press(edit self, is_pressed: Bool) {
  @add_motion(:rest, half_press_ms)
  @pose.is_pressed = is_pressed
  @add_motion(:rest, half_press_ms)
}

inline fn Script.add_motion(edit self, shape: Shape, ms: i32) {
  motion = Motion { start: @hand.ms, from: @pose, shape, ms: u32.of(ms) else fail Mistake.bad_time }
  end = motion.end()

  // Otherwise one arc after another could carry the pen away without limit.
  pixel = end.point.nearest_pixel()
  if i32.of(pixel.x) is none or i32.of(pixel.y) is none { fail Mistake.out_of_range }

  @hand.add(motion)
  @pose = end
}

// Returns the first word from `at` on, unless a comment comes first, and moves past it.
inline fn next_word(line: [u8], edit at: Int) -> [u8]? {
  while at < line.size and line[at].is_space() { at += 1 }
  start = at
  while at < line.size and not word_ends.has(line[at]) { at += 1 }
  if at > start { line[start..at] } else { none }
}

inline fn command_named(name: [u8]) -> Command? { Command.from_name(try name.utf8()) }

inline fn parse_number(word: [u8]) -> i32 {
  number = word.to_int() else fail Mistake.bad_number
  i32.of(number) else fail Mistake.bad_number
}

fn point(x: i32, y: i32) -> Point { Pixel { x, y }.center() }
