// Reads a script, which has one command on each line, into the hand's motions.
import ./calibration { target }
import ./hand { Motion, Shape }
import ./pen { Pose }
import ./raster { Pixel, Point }

// Pressing or lifting the pen takes 100 ms, and its switch changes halfway. That leaves a whole
// frame for ink at each end of a stroke.
const half_press_ms = 50

table Command | operands: Str {
  move        | "X Y MS"
  curve       | "BEND_X BEND_Y X Y MS"
  arc         | "CENTER_X CENTER_Y DEGREES MS"
  wait        | "MS"
  down        | ""
  up          | ""
  cover       | ""
  uncover     | ""
}

pub type Mistake = unknown_command | wrong_operands(Command) | bad_number | bad_time | out_of_range

pub fn Mistake.message(self) -> Text {
  match self {
    :unknown_command => "expected one of {Command.all.map(command => command.name).join(", ")}"
    :wrong_operands(command) if command.operands.is_empty() => "{command.name} takes no numbers"
    :wrong_operands(command) => "expected {command.name} {command.operands}"
    :bad_number => "expected a whole number that fits in 32 bits"
    :bad_time => "a time can't be negative"
    :out_of_range => "the arc ends at a place that doesn't fit in 32 bits"
  }
}

pub type Script {
  pub readonly motions: List<Motion> = [],
  pose: Pose = Pose { point: target.center() },  // Where the motions so far leave the pen.
}

pub fn Script.new() -> Script { Script {} }

pub fn Script.add_line(edit self, line: [u8]) {
  (before_comment, _) = line.cut('#')
  words = before_comment.words().list()
  name = words.first() else return
  command = Command.from_name(name.utf8_lossy()) else fail Mistake.unknown_command

  match (command, words[1..].map(word => parse_number(word))) {
    (:move, [x, y, ms]) => @add_motion(:line(point(x, y)), ms)
    (:curve, [bend_x, bend_y, x, y, ms]) =>
      @add_motion(:curve(point(bend_x, bend_y), point(x, y)), ms)
    (:arc, [x, y, degrees, ms]) => @add_motion(:arc(point(x, y), degrees), ms)
    (:wait, [ms]) => @add_motion(:rest, ms)
    (:down, []) => @press(true)
    (:up, []) => @press(false)
    (:cover, []) => @pose.is_covered = true
    (:uncover, []) => @pose.is_covered = false
    else => fail Mistake.wrong_operands(command)
  }
}

fn Script.press(edit self, is_pressed: Bool) {
  @add_motion(:rest, half_press_ms)
  @pose.is_pressed = is_pressed
  @add_motion(:rest, half_press_ms)
}

fn Script.add_motion(edit self, shape: Shape, ms: i32) {
  motion = Motion { from: @pose, shape, ms: u32.of(ms) else fail Mistake.bad_time }
  end = motion.end()

  // Otherwise one arc after another could carry the pen away without limit.
  pixel = end.point.nearest_pixel()
  if i32.of(pixel.x) is none or i32.of(pixel.y) is none { fail Mistake.out_of_range }

  @motions.push(motion)
  @pose = end
}

fn parse_number(word: [u8]) -> i32 {
  number = word.to_int() else fail Mistake.bad_number
  i32.of(number) else fail Mistake.bad_number
}

fn point(x: i32, y: i32) -> Point { Pixel { x, y }.center() }
