// However a script's lines end, and wherever it stops, every command is played.
import random
import server/scenarios { CommandResult, read_file, read_file_bytes, run_command, write_file }
import ../main { failure, success, with_tool }
import ./mistakes { unknown_command }

const last_cover_output: [u8] = embed "../cases/last_cover.txt"
const last_jump_output: [u8] = embed "../cases/last_jump.txt"
const one_dot_output: [u8] = embed "../cases/one_dot.txt"

test "a bare CR ends a line and its comment" with scenarios {
  with_tool(() => {
    expect run_command("", input: "wait 100 # rest\rdown\rup\r") == success(one_dot_output)
    expect run_command("", input: "wait 100\r\ndown # tip\r\rhop\n") == unknown_command(line: 4)
  })
}

// Returns commands, comments and blank lines. A few are longer than the program reads at once.
fn random_lines(edit rng: random.Rng) -> List<Text> {
  List.filled_by(rng.below(200), _ => {
    place = "{rng.between(155, 165)} {rng.between(115, 125)}"
    commands: List<Text> = ["move {place} 9", "wait 7", "down", "up", "clear", " wait\t3 ", ""]
    comment = " # hop".repeat(if rng.chance(0.02) { rng.below(2000) } else { rng.below(2) })
    commands[rng.below(commands.size)] + comment
  })
}

test "any mixture of line endings gives the same results, and the same number for a line" (
  seed: Int,
) with scenarios {
  with_tool(() => {
    var rng = random.new(seed), mixed = ["", "\u{feff}"][rng.below(2)] + "wait 100\n"
    lines = random_lines(edit rng)
    for line in lines {
      mixed += line

      // An LF just after a CR would be part of the same ending.
      mixed += ["\r", "\r\n", "\n"][rng.below(if mixed.ends_with("\r") { 2 } else { 3 })]
    }

    expected = run_command("--errors a.csv", input: "wait 100\n" + lines.join("\n"))
    write_file("mixed.pen", mixed)
    expect expected.exit_code == 0
    expect run_command("mixed.pen --errors b.csv") == expected
    expect read_file("b.csv") == read_file("a.csv")
    expect run_command("", input: "{mixed}down 1")
      == failure(1, "line {lines.size + 2}: down takes no numbers")
  })
}

test "an ending counts once, even if it's split between two reads" with scenarios {
  with_tool(() => {
    // With one of these paddings or the other, each read stops just after a CR.
    blanks = each("", " ") + each("\r\n", "\r", "\n").repeat(20_000)
    write_file("blank.pen", "{blanks}down 1")
    expect run_command("blank.pen") == failure(1, "line 20001: down takes no numbers")
  })
}

test "a script's last cover, uncover or jump is played" with scenarios {
  with_tool(() => {
    expect run_command("--explain 200", input: "wait 100\ndown\nmove 166 120 1\ncover\n")
      == success(last_cover_output)
    expect run_command("--explain 200", input: "wait 101\ndown\nmove 20 20 0\n")
      == success(last_jump_output)

    uncovered = run_command("", input: "wait 100\ndown\ncover\nwait 1\nuncover\n")
    expect uncovered.stdout.ends_with("Lost     0 times\n")
  })
}

table LastCommand | line: Str             | ms: Int {
  cover           | "cover"               | 0
  uncover         | "uncover"             | 0
  clear           | "clear"               | 0
  far_jump        | "move 20 20 0"        | 0
  near_jump       | "curve 0 0 163 124 0" | 0
  swing           | "arc 160 122 180 0"   | 0
  no_wait         | "wait 0"              | 0
  nudge           | "move 166 120 1"      | 1
  down            | "down"                | 100
  up              | "up"                  | 100
}

type LastCommands = List<LastCommand> where it.size <= 5

// Returns all that's printed and saved, with the frame that holds `ms` explained and filmed.
fn outputs_of(input: Str, ms: Int) -> (CommandResult, List<List<u8>?>) {
  looking = "--explain {ms} --film f.png --slow --from {ms}"
  result = run_command("--drawing a.png --errors a.csv {looking}", input: input)
  expect result.exit_code == 0
  (result, ["a.png", "a.csv", "f.png"].map(name => read_file_bytes(name)))
}

test "however a script ends, it gives just what it would with a wait to the frame's end" (
  pause: u8,
  commands: LastCommands,
) with scenarios {
  with_tool(() => {
    input = "wait 100\ndown\nwait {pause}\n" + commands.map(command => command.line).join("\n")
    ms = 200 + Int(pause) + commands.sum(command => command.ms)
    end = ms.round_up(20)
    outputs = outputs_of(input, end - 1)
    expect outputs.0.stdout.contains("Frames   {end / 20} in ")
    expect outputs == outputs_of("{input}\nwait {end - ms}", end - 1)
  })
}
