// The summary's counts, and how they're written.
import server/scenarios { run_command }
import ../main { success, with_tool }

const outside_output: [u8] = embed "../cases/outside.txt"
const in_and_out_output: [u8] = embed "../cases/in_and_out.txt"
const many_losses_output: [u8] = embed "../cases/many_losses.txt"
const hasty_strokes_output: [u8] = embed "../cases/hasty_strokes.txt"

test "the summary doesn't count ink that's outside the artwork" with scenarios {
  with_tool(() => {
    expect run_command("", input: "wait 100\nmove 323 100 1000\ndown\nmove 323 140 600\nup\n")
      == success(outside_output)
  })
}

// Its first stroke starts outside the artwork, and comes in twice, in different stretches.
const in_and_out = "wait 100\nmove 323 100 1000\ndown\nwait 45000\nmove 290 110 600\n"
  + "move 323 120 600\nwait 45000\nmove 290 130 600\nup\ndown\nup\n"

test "a stroke that comes onto the artwork twice counts once" with scenarios {
  with_tool(() => {
    expect run_command("", input: in_and_out) == success(in_and_out_output)
  })
}

test "hasty strokes lose the pen, and each loss is listed" with scenarios {
  with_tool(() => {
    input = "wait 100\nmove 60 100 600\ndown\nmove 260 100 200\nup\n"
      + "move 60 140 800\ndown\nmove 260 140 150\nwait 200\nup\n"
    expect run_command("", input: input) == success(hasty_strokes_output)
  })
}

test "from 1,000, the summary's counts have commas, and its other numbers don't" with scenarios {
  with_tool(() => {
    blinks = "cover\nwait 20\nuncover\nwait 40\n".repeat(1011)
    expect run_command("", input: "wait 100\n{blinks}") == success(many_losses_output)

    input = "cover\nwait 20000\nuncover\nwait 20080\nmove 5000 0 0\nwait 1000000\n"
    lines = run_command("--delay 5000", input: input).stdout.lines()
    expect lines[32] == "Lag      5004.5 dots learned, for a delay of 5000"
    expect lines[33]
      == "Frames   52,004 in 1040.08 s: 1,004 calibrating, 1,000 on the cross, 50,000 searching"
    expect lines[37] == "         at 40.08 s near (5000, 0), and not tracked again"
  })
}
