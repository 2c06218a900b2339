import random
import ./hand { motions_of }

pub fn script_of(text: Str) -> Script {
  var script = Script()
  for line in text.lines() { script.add_line(line) }
  script
}

pub fn elapsed_ms(script: Script) -> Int { script.hand.ms }

fn motions(text: Str) -> List<Motion> { motions_of(script_of(text).hand) }

test "each motion starts where the last one ended, and the first at the target" {
  expect motions(
    "move 10 -2 30\n\n  # a comment\ncurve 1 2 3 4 0\narc\t3 0 -90 7 # another\nwait 5"
  )
    == [
      Motion {
        start: 0,
        from: Pose { point: point(160, 120) },
        shape: :line(point(10, -2)),
        ms: 30,
      },
      Motion {
        start: 30,
        from: Pose { point: point(10, -2) },
        shape: :curve(point(1, 2), point(3, 4)),
        ms: 0,
      },
      Motion { start: 30, from: Pose { point: point(3, 4) }, shape: :arc(point(3, 0), -90), ms: 7 },
      Motion { start: 37, from: Pose { point: point(7, 0) }, shape: :rest, ms: 5 },
    ]
}

test "the switch changes halfway through down and up, and covering takes no time" {
  states = motions("down\ncover\nup\nuncover\nwait 1")
    .map(motion => { (motion.ms, motion.from.is_pressed, motion.from.is_covered) })

  expect states == [
    (50, false, false),
    (50, true, false),
    (50, true, true),
    (50, false, true),
    (1, false, false),
  ]
}

test "clearing takes no time, and leaves the pen as it was" {
  expect motions("down\ncover\nclear\nwait 1") == motions("down\ncover\nwait 1")
}

test "mistakes" {
  expect motions(each("jump 1", "MOVE 1 2 3", "12")) fails :unknown_command
  expect motions(each("move 1 2", "move 1 2 3 4")) fails :wrong_operands(:move)
  expect motions("down 1") fails :wrong_operands(:down)
  expect motions("clear 5") fails :wrong_operands(:clear)
  expect motions(each("wait soon", "wait 1.5", "wait 2147483648")) fails :bad_number
  expect motions("wait -1") fails :bad_time
  expect motions("arc 2147483647 0 180 1") fails :out_of_range
}

test "any bytes are read or refused" (line: List<u8>) {
  var script = Script()
  script.add_line(line) catch mistake { expect not mistake.message().is_empty() }
}

// Mostly a good line, and sometimes one with a byte or a number that's out of the ordinary.
fn random_line(edit rng: random.Rng) -> List<u8> {
  command = Command.all[rng.below(Command.all.size)]
  var line = command.name + ""
  for _ in command.operands.words() {
    limit = 10.pow([1, 3, 3, 4, 7, 8, 10][rng.below(7)])
    line += " {rng.between(-limit / 8, limit)}"
  }

  var bytes = (line + ["\n", "\r\n", "\r"][rng.below(3)]).into_bytes()
  if rng.chance(0.3) {
    odd: List<u8> = [' ', '\t', '\r', '-', '+', '0', '/', ':', '#', 'e', 0, 0xb1, 0xff]
    bytes.insert(rng.below(bytes.size), odd[rng.below(odd.size)])
  }

  bytes
}

test "a line that's taken as simple is read as any other would be" {
  var rng = random.new(5), quick = Script(), plain = Script(), simple_lines = 0
  for _ in 0..5000 {
    line = random_line(edit rng)
    (bytes, lines) = quick.add_simple_lines(concat([line, "#".repeat(64)]))
    if lines > 0 {
      end = line.find_where(byte => byte is '\r' | '\n') else panic("every line has an ending")
      plain.add_line(line[..end])
      expect lines == 1 and bytes == end + if line[end..].starts_with("\r\n") { 2 } else { 1 }
      simple_lines += 1
    }

    expect quick.pose == plain.pose and quick.hand.ms == plain.hand.ms
  }

  expect motions_of(quick.hand) == motions_of(plain.hand) and simple_lines > 1000
}
