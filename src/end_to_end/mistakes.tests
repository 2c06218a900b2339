// Mistakes in a script, and how they're reported.
import server/scenarios { CommandResult, read_file_bytes, run_command }
import ../main { failure, stroke, with_tool }

pub fn unknown_command(line: Int) -> CommandResult {
  failure(1, "line {line}: expected one of move, curve, arc, wait, down, up, cover, uncover, clear")
}

test "a mistake in the script is reported with its line" with scenarios {
  with_tool(() => {
    expect run_command("", input: "wait 100\n\nmove 1 2\n")
      == failure(1, "line 3: expected move X Y MS")
    expect run_command(
      "",
      input: "\u{feff}" + "wait 1\n".repeat(3000) + "wait -1\n" + stroke.repeat(9),
    ) == failure(1, "line 3001: a time can't be negative")
    expect run_command("", input: "wait 100\n# back in time\nwait -1\n")
      == failure(1, "line 3: a time can't be negative")
    expect run_command("", input: "jump") == unknown_command(line: 1)
  })
}

test "clear takes no numbers, and has no other name" with scenarios {
  with_tool(() => {
    expect run_command("", input: "wait 100\nclear 5\n")
      == failure(1, "line 2: clear takes no numbers")
    expect run_command("", input: "wait 100\nwipe\n") == unknown_command(line: 2)
  })
}

test "a pen that never sees the target can't draw" with scenarios {
  with_tool(() => {
    options = each("", "--drawing a.png")
    for input in ["", "move 0 0 0\n{stroke}", "cover\n{stroke}", "cover\nwait 500\ndown\nup\n"] {
      result = run_command(options, input: input)
      expect result.exit_code == 1 and result.stdout == ""
      expect result.stderr.contains("never rested on the target at (160, 120)")
      expect result.stderr.contains("wasn't calibrated") and read_file_bytes("a.png") is none
    }
  })
}
