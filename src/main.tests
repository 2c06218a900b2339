// These tests run the real main on a simulated machine.
import random
import server/scenarios {
  CommandResult, read_file, read_file_bytes, run_command, start_command, write_file,
}

const stroke = "wait 100\ndown\nmove 200 120 400\nup\n"

// Runs a test's commands on a machine that starts with one script.
fn with_tool(scene: fn()) {
  scenarios.run(main, autostart: false, files: [("stroke.pen", stroke)], scene)
}

fn failure(exit_code: u8, message: Str) -> CommandResult {
  CommandResult { exit_code, stderr: "lightpen: {message}\n" }
}

test "it prints the drawing and the errors" with scenarios {
  with_tool(() => {
    result = run_command("stroke.pen --delay 1234")
    lines = result.stdout.lines()
    expect result.exit_code == 0 and result.stderr == "" and lines.size == 37
    expect lines[16] == " ".repeat(40) + "⠉".repeat(10) + "⠁"
    expect lines[32] == "Lag      1238.5 dots learned, for a delay of 1234"
    expect lines[33] == "Frames   35 in 0.70 s: 4 calibrating, 31 on the cross, 0 searching"
    expect lines[35] == "Ink      1 stroke, and 0 frames pressed without ink"
    expect run_command("--delay 1234", input: stroke.replace("\n", "\r\n")) == result
  })
}

test "it saves the drawing and the table of frames" with scenarios {
  with_tool(() => {
    expect run_command("stroke.pen --drawing a.png --errors a.csv") == run_command("stroke.pen")
    expect read_file_bytes("a.png") is some(picture) and picture[1..4] == "PNG".bytes

    csv = read_file("a.csv") else panic("the table should be saved")
    rows = csv.lines()
    expect rows.size == 36 and rows[0].starts_with("ms,showing,state,")
    expect rows[1] == "0,dash,calibrating,160,120,,,,0,"
    expect rows[9] == "160,cross,tracked,160,120,160,120,0.00,1,dot"
  })
}

test "several cores share a long script, and its rows come out in order" with scenarios {
  with_tool(() => {
    input = "wait 100\nmove 160 60 900\ndown\narc 160 120 7200 138900\n"
    result = run_command("--errors a.csv", input: input)
    expect result.stdout.contains("Frames   7,000 in 140.00 s: 4 calibrating, 6,996 on the cross")
    csv = read_file("a.csv") else panic("the table should be saved")
    expect csv.lines()[1..].map(row => row.cut(',').0.to_int())
      == List.filled_by(7000, n => some(20 * n))
  })
}

test "no output overwrites the script or the other output" with scenarios {
  with_tool(() => {
    write_file("stroke.txt", stroke)
    for outputs in ["--drawing stroke.txt", "--errors ./stroke.txt", "--drawing a --errors a"] {
      expect run_command("stroke.txt {outputs}")
        == failure(2, "the script, the drawing and the errors each need a file of their own")
    }

    for outputs in ["--drawing stroke.pen", "--errors ./stroke.pen"] {
      expect run_command("stroke.pen {outputs}") == failure(2, pen_refusal)
    }

    expect read_file("stroke.txt") == stroke and read_file("stroke.pen") == stroke
  })
}

const pen_refusal = "an output's name can't end in .pen, since it might be a script"

test "a script that comes by a pipe isn't replaced by its table" with scenarios {
  with_tool(() => {
    result = run_command("--errors stroke.pen", input: stroke)
    expect read_file("stroke.pen") == stroke
    expect result == failure(2, pen_refusal)
  })
}

test "a command that's refused leaves the last drawing as it was" with scenarios {
  with_tool(() => {
    expect run_command("stroke.pen --drawing a.png").exit_code == 0
    picture = read_file_bytes("a.png")
    expect run_command("stroke.pen --drawing a.png --errors a.png").exit_code == 2
    expect read_file_bytes("a.png") == picture
  })
}

test "an output that can't be saved" with scenarios {
  with_tool(() => {
    expect run_command("stroke.pen {each("--drawing", "--errors", "--film")} no/a")
      == failure(3, "\"no/a\": no such file or folder")
  })
}

test "a mistake in the script is reported with its line" with scenarios {
  with_tool(() => {
    expect run_command("", input: "wait 100\n\nmove 1 2\n")
      == failure(1, "line 3: expected move X Y MS")
    expect run_command(
      "",
      input: "\u{feff}" + "wait 1\n".repeat(3000) + "wait -1\n" + stroke.repeat(9),
    ) == failure(1, "line 3001: a time can't be negative")
    expect run_command("", input: "jump") == failure(
      1,
      "line 1: expected one of move, curve, arc, wait, down, up, cover, uncover, clear",
    )
  })
}

test "a pen that never sees the target can't draw" with scenarios {
  with_tool(() => {
    for input in ["", "move 0 0 0\n{stroke}", "cover\n{stroke}"] {
      result = run_command("", input: input)
      expect result.exit_code == 1 and result.stdout == ""
      expect result.stderr.contains("never rested on the target at (160, 120)")
    }
  })
}

test "a bad command line" with scenarios {
  with_tool(() => {
    expect run_command("x") == failure(2, "\"x\": no such file or folder")
    expect run_command("stroke.pen --delay 20001").exit_code == 2
    expect run_command("--help").stdout.contains("usage")
  })
}

test "a reader that goes away ends the tool with 141" with scenarios {
  with_tool(() => {
    process = start_command("stroke.pen")
    process.close_output()
    expect process.wait_for_exit(1m) == 141
  })
}

const line_output: [u8] = embed "cases/line.txt"
const flash_output: [u8] = embed "cases/flash.txt"
const dark_output: [u8] = embed "cases/dark.txt"
const dot_output: [u8] = embed "cases/dot.txt"
const uncalibrated_output: [u8] = embed "cases/uncalibrated.txt"

fn success(output: [u8]) -> CommandResult {
  CommandResult { exit_code: 0, stdout: output.utf8_lossy() }
}

fn pictures_in(name: Str) -> u32? {
  file = try read_file_bytes(name)
  file.be32(4 + try file.find_bytes("acTL"))
}

test "it explains a frame on the cross, a flash past the tube's edge, and a dark frame"
    with scenarios {
  with_tool(() => {
    drawn =
      "wait 100\nmove 100 80 400\ndown\nmove 180 120 600\nmove 140 70 400\nmove 140 130 400\nup\n"
    expect run_command("--explain 919", input: drawn) == success(line_output)

    jumped = "wait 100\nmove 30 20 500\nwait 100\nmove 2 -9 0\nwait 200\n"
    expect run_command("--delay 5000 --explain 720", input: jumped) == success(flash_output)

    covered = "wait 100\ndown\nmove 190 120 300\nup\ncover\nmove 185 123 300\nuncover\nwait 500\n"
    expect run_command("--explain 899", input: covered) == success(dark_output)
  })
}

// Its three strokes are in different stretches, and all pass near (160, 62).
const slow_strokes = "wait 100\nmove 60 60 600\ndown\nmove 260 60 1000\nup\nwait 85000\n"
  + "move 160 62 600\ndown\nmove 160 180 600\nup\nwait 45000\n"
  + "move 150 66 600\ndown\nmove 170 66 300\nup\n"

test "an explanation has the ink of earlier stretches, and none of later ones" with scenarios {
  with_tool(() => {
    expect run_command("--explain 87560", input: slow_strokes) == success(dot_output)
    expect run_command("--explain 87560 --film f.png --from 87000 --to 87999", input: slow_strokes)
      == success(dot_output)
    expect pictures_in("f.png") == 50
  })
}

const early_jump = "wait 12\nmove 40 200 0\nwait 100\n"

test "a pen that's never calibrated has its film saved, and its explanation printed alone"
    with scenarios {
  with_tool(() => {
    refused = run_command("", input: early_jump)
    expect refused.exit_code == 1
    expect run_command("--explain 0 --film f.png --drawing a.png", input: early_jump)
      == CommandResult { ..refused, stdout: uncalibrated_output.utf8_lossy() }
    expect read_file_bytes("a.png") is none and pictures_in("f.png") == 6
  })
}

test "only a time that's in a frame can be explained" with scenarios {
  with_tool(() => {
    ms = each(120, -1, Int.max_value(), Int.min_value())
    expect run_command("--explain {ms} --errors a.csv", input: "wait 101\n")
      == failure(2, "no frame holds {ms} ms, since the frames run from 0 to 119 ms")
    expect read_file("a.csv") is none
    expect run_command("--explain 119", input: "wait 101\n").stdout.contains("Frame    at 0.10 s")
    expect run_command("--explain 0", input: "")
      == failure(2, "the script takes no time, so it has no frames")
  })
}

test "a film that's refused leaves nothing printed or saved" with scenarios {
  with_tool(() => {
    options = each(
      "--from 0",
      "--to 0",
      "--slow",
      "--film f.png --slow --to 3000",
      "--film f.png --from 60020",
      "--film f.png --to 60020",
      "--film f.png --from -1",
      "--film f.png --from 40 --to 39",
      "--film f.png --to 20 --explain 60020",
      "--film f.png",
      "--film a.png --to 20",
      "--film ./a.csv --to 20",
    )

    result = run_command("--drawing a.png --errors a.csv {options}", input: "wait 60001")
    expect result.exit_code == 2 and result.stdout == ""
    expect ["a.png", "a.csv", "f.png"].all(name => read_file_bytes(name) is none)
  })
}

test "looking changes nothing" with scenarios {
  with_tool(() => {
    plain = run_command("stroke.pen --drawing a.png --errors a.csv")
    looking = "--explain 300 --film f.png --from 280 --to 340"
    looked = run_command("stroke.pen --drawing b.png --errors b.csv {looking}")
    expect looked.exit_code == 0 and looked.stdout.starts_with("{plain.stdout}\nFrame    at 0.30 s")
    expect read_file_bytes("b.png") == read_file_bytes("a.png")
    expect read_file("b.csv") == read_file("a.csv")
  })
}

test "a slow film has all of its first frame, which can make it too long" with scenarios {
  with_tool(() => {
    input = "wait 100\ndown\narc 160 150 360 2800\nup\n"
    expect run_command("--film f.png --slow --from 99", input: input) == failure(
      2,
      "the film would have 3020 pictures, and the most is 3000. Shorten it with --from and --to",
    )
  })
}

const next_visitor_output: [u8] = embed "cases/next_visitor.txt"
const blank_output: [u8] = embed "cases/blank.txt"
const wiped_at_1000_output: [u8] = embed "cases/wiped_at_1000.txt"
const not_yet_wiped_output: [u8] = embed "cases/not_yet_wiped.txt"
const wiped_at_1020_output: [u8] = embed "cases/wiped_at_1020.txt"
const cleared_thrice_output: [u8] = embed "cases/cleared_thrice.txt"

test "only what's drawn after the last clear is printed, and the summary covers it all"
    with scenarios {
  with_tool(() => {
    first = "wait 100\nmove 60 60 600\ndown\nmove 140 60 600\nmove 100 120 600\nup\n"
    second = "move 240 130 700\ndown\narc 240 170 360 1500\nup\n"
    expect run_command("", input: "{first}clear\n{second}") == success(next_visitor_output)
    expect run_command("", input: "wait 100\ndown\nmove 220 150 507\nclear\n")
      == success(blank_output)
  })
}

// A stroke that's under way at a `clear`, which comes at this time.
fn cleared_at(ms: Int) -> Text {
  "wait 100\nmove 100 165 500\ndown\nmove 160 120 {ms - 700}\nclear\nmove 160 60 600\nup\n"
}

test "a wipe waits for the next frame, and the stroke carries on" with scenarios {
  with_tool(() => {
    expect run_command("--explain 1000", input: cleared_at(1000)) == success(wiped_at_1000_output)
    expect run_command("--explain 1019", input: cleared_at(1001)) == success(not_yet_wiped_output)
    expect run_command("--delay 5000 --explain 1020", input: cleared_at(1001))
      == success(wiped_at_1020_output)
  })
}

test "every clear counts, even before calibration or while the pen is covered" with scenarios {
  with_tool(() => {
    input = "clear\nwait 100\ndown\nmove 100 120 500\ncover\nmove 220 60 300\n"
      + "clear\nclear  # pressed twice\nuncover\nwait 100\nmove 280 90 500\nup\n"
    expect run_command("", input: input) == success(cleared_thrice_output)
  })
}

test "the saved drawing is wiped too, and the table still has every frame" with scenarios {
  with_tool(() => {
    expect run_command("--drawing blank.png", input: "wait 100").exit_code == 0
    expect run_command("stroke.pen --drawing a.png --errors a.csv").exit_code == 0
    expect run_command("--drawing b.png --errors b.csv", input: "{stroke}clear").exit_code == 0
    expect read_file_bytes("b.png") == read_file_bytes("blank.png")
    expect read_file_bytes("b.png") != read_file_bytes("a.png")
    expect read_file("b.csv") == read_file("a.csv")
  })
}

test "clear takes no numbers, and has no other name" with scenarios {
  with_tool(() => {
    expect run_command("", input: "wait 100\nclear 5\n")
      == failure(1, "line 2: clear takes no numbers")
    expect run_command("", input: "wait 100\nwipe\n") == failure(
      1,
      "line 2: expected one of move, curve, arc, wait, down, up, cover, uncover, clear",
    )
  })
}

const last_cover_output: [u8] = embed "cases/last_cover.txt"
const last_jump_output: [u8] = embed "cases/last_jump.txt"

test "a script's last cover, uncover or jump is played" with scenarios {
  with_tool(() => {
    expect run_command("--explain 200", input: "wait 100\ndown\nmove 166 120 1\ncover\n")
      == success(last_cover_output)
    expect run_command("--explain 200", input: "wait 101\ndown\nmove 20 20 0\n")
      == success(last_jump_output)

    uncovered = run_command("", input: "wait 100\ndown\ncover\nwait 1\nuncover\n")
    expect uncovered.stdout.ends_with("Lost     0 times\n")
  })
}

table LastCommand | line: Str             | ms: Int {
  cover           | "cover"               | 0
  uncover         | "uncover"             | 0
  clear           | "clear"               | 0
  far_jump        | "move 20 20 0"        | 0
  near_jump       | "curve 0 0 163 124 0" | 0
  swing           | "arc 160 122 180 0"   | 0
  no_wait         | "wait 0"              | 0
  nudge           | "move 166 120 1"      | 1
  down            | "down"                | 100
  up              | "up"                  | 100
}

type LastCommands = List<LastCommand> where it.size <= 5

// Returns all that's printed and saved, with the frame that holds `ms` explained and filmed.
fn outputs_of(input: Str, ms: Int) -> (CommandResult, List<List<u8>?>) {
  looking = "--explain {ms} --film f.png --slow --from {ms}"
  result = run_command("--drawing a.png --errors a.csv {looking}", input: input)
  expect result.exit_code == 0
  (result, ["a.png", "a.csv", "f.png"].map(name => read_file_bytes(name)))
}

test "however a script ends, it gives just what it would with a wait to the frame's end" (
  pause: u8,
  commands: LastCommands,
) with scenarios {
  with_tool(() => {
    input = "wait 100\ndown\nwait {pause}\n" + commands.map(command => command.line).join("\n")
    ms = 200 + Int(pause) + commands.sum(command => command.ms)
    end = ms.round_up(20)
    outputs = outputs_of(input, end - 1)
    expect outputs.0.stdout.contains("Frames   {end / 20} in ")
    expect outputs == outputs_of("{input}\nwait {end - ms}", end - 1)
  })
}

const one_dot_output: [u8] = embed "cases/one_dot.txt"

test "a bare CR ends a line and its comment" with scenarios {
  with_tool(() => {
    expect run_command("", input: "wait 100 # rest\rdown\rup\r") == success(one_dot_output)
    expect run_command("", input: "wait 100\r\ndown # tip\r\rhop\n") == failure(
      1,
      "line 4: expected one of move, curve, arc, wait, down, up, cover, uncover, clear",
    )
  })
}

// Returns commands, comments and blank lines. A few are longer than the program reads at once.
fn random_lines(edit rng: random.Rng) -> List<Text> {
  List.filled_by(rng.below(200), _ => {
    place = "{rng.between(155, 165)} {rng.between(115, 125)}"
    commands: List<Text> = ["move {place} 9", "wait 7", "down", "up", "clear", " wait\t3 ", ""]
    comment = " # hop".repeat(if rng.chance(0.02) { rng.below(2000) } else { rng.below(2) })
    commands[rng.below(commands.size)] + comment
  })
}

test "any mixture of line endings gives the same results, and the same number for a line" (
  seed: Int,
) with scenarios {
  with_tool(() => {
    var rng = random.new(seed), mixed = ["", "\u{feff}"][rng.below(2)] + "wait 100\n"
    lines = random_lines(edit rng)
    for line in lines {
      mixed += line

      // An LF just after a CR would be part of the same ending.
      mixed += ["\r", "\r\n", "\n"][rng.below(if mixed.ends_with("\r") { 2 } else { 3 })]
    }

    expected = run_command("--errors a.csv", input: "wait 100\n" + lines.join("\n"))
    write_file("mixed.pen", mixed)
    expect expected.exit_code == 0
    expect run_command("mixed.pen --errors b.csv") == expected
    expect read_file("b.csv") == read_file("a.csv")
    expect run_command("", input: "{mixed}down 1")
      == failure(1, "line {lines.size + 2}: down takes no numbers")
  })
}

test "an ending counts once, even if it's split between two reads" with scenarios {
  with_tool(() => {
    // With one of these paddings or the other, each read stops just after a CR.
    blanks = each("", " ") + each("\r\n", "\r", "\n").repeat(20_000)
    write_file("blank.pen", "{blanks}down 1")
    expect run_command("blank.pen") == failure(1, "line 20001: down takes no numbers")
  })
}

const outside_output: [u8] = embed "cases/outside.txt"

// Its first stroke starts outside the artwork, and comes in twice, in different stretches.
const in_and_out = "wait 100\nmove 323 100 1000\ndown\nwait 45000\nmove 290 110 600\n"
  + "move 323 120 600\nwait 45000\nmove 290 130 600\nup\ndown\nup\n"

test "the summary doesn't count ink that's outside the artwork" with scenarios {
  with_tool(() => {
    expect run_command("", input: "wait 100\nmove 323 100 1000\ndown\nmove 323 140 600\nup\n")
      == success(outside_output)

    summary = run_command("", input: in_and_out).stdout
    expect summary.contains("Ink      2 strokes, and 4,519 frames pressed without ink\n")
  })
}

const in_and_out_output: [u8] = embed "cases/in_and_out.txt"
const many_losses_output: [u8] = embed "cases/many_losses.txt"

test "from 1,000, the summary's counts have commas, and its other numbers don't" with scenarios {
  with_tool(() => {
    expect run_command("", input: in_and_out) == success(in_and_out_output)
    blinks = "cover\nwait 20\nuncover\nwait 40\n".repeat(1011)
    expect run_command("", input: "wait 100\n{blinks}") == success(many_losses_output)

    input = "cover\nwait 20000\nuncover\nwait 20080\nmove 5000 0 0\nwait 1000000\n"
    lines = run_command("--delay 5000", input: input).stdout.lines()
    expect lines[32] == "Lag      5004.5 dots learned, for a delay of 5000"
    expect lines[33]
      == "Frames   52,004 in 1040.08 s: 1,004 calibrating, 1,000 on the cross, 50,000 searching"
    expect lines[37] == "         at 40.08 s near (5000, 0), and not tracked again"
  })
}
