import ./replay { snapshot_of }

fn explained(script: Str, ms: Int) -> List<Text> {
  explain(snapshot_of(script, ms)).lines().map(line => "{line}")
}

test "no pulse gives an x until calibration is over" {
  // The first flash put the pen at 160.5, so the last one is around 161.
  flash = explained("wait 100", 60)
  expect flash[0] == "Frame    at 0.06 s: flash from (129, 88) to (193, 152)"
  expect flash.last() == "Result   calibrating" and not flash.any(line => line.contains("x ="))
  expect explained("wait 100", 80).count(line => line.ends_with(", x = 160")) == 1
}

test "a pen is covered if it was for any of the frame, and pressed only if it was for all of it" {
  script = "wait {each(100..120)}\ncover\nwait 1\nuncover\nwait 40"
  expect explained(script, 100)[1] == "Pen      at (160, 120), lifted, covered"
  expect explained(script, 120)[1] == "Pen      at (160, 120), lifted"
  expect explained("wait 111\ndown", 160)[1] == "Pen      at (160, 120), lifted"
  expect explained("wait 111\ndown", 180)[1] == "Pen      at (160, 120), pressed"
}

test "rows that caused pulses are added below the close-up too" {
  jumped = explained("wait 12\nmove 160 20 0\nwait 100", 0)
  expect jumped.size == 27
  expect jumped[24] == "  31" and jumped[25] == " 120" + " ".repeat(48) + "61450 to 61462"
}

test "the close-up lines up, however far away the pen is" {
  lines = explained("wait 100\nmove 2147483647 -1000 0\nwait 20", 100)
  expect lines[1] == "Pen      at (2147483647, -1000), lifted"
  expect lines[3] == "-1010" + " ".repeat(23) + "." and lines[23] == " -990" + " ".repeat(23) + "."
}
