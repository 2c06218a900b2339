// The button that wipes the drawing.
import server/scenarios { read_file, read_file_bytes, run_command }
import ../main { stroke, success, with_tool }

const next_visitor_output: [u8] = embed "../cases/next_visitor.txt"
const blank_output: [u8] = embed "../cases/blank.txt"
const wiped_at_1000_output: [u8] = embed "../cases/wiped_at_1000.txt"
const not_yet_wiped_output: [u8] = embed "../cases/not_yet_wiped.txt"
const wiped_at_1020_output: [u8] = embed "../cases/wiped_at_1020.txt"
const cleared_thrice_output: [u8] = embed "../cases/cleared_thrice.txt"
const cleared_before_up_output: [u8] = embed "../cases/cleared_before_up.txt"

test "only what's drawn after the last clear is printed, and the summary covers it all"
    with scenarios {
  with_tool(() => {
    first = "wait 100\nmove 60 60 600\ndown\nmove 140 60 600\nmove 100 120 600\nup\n"
    second = "move 240 130 700\ndown\narc 240 170 360 1500\nup\n"
    expect run_command("", input: "{first}clear\n{second}") == success(next_visitor_output)
    expect run_command("", input: "wait 100\ndown\nmove 220 150 507\nclear\n")
      == success(blank_output)
  })
}

// A stroke that's under way at a `clear`, which comes at this time.
fn cleared_at(ms: Int) -> Text {
  "wait 100\nmove 100 165 500\ndown\nmove 160 120 {ms - 700}\nclear\nmove 160 60 600\nup\n"
}

test "a wipe waits for the next frame, and the stroke carries on" with scenarios {
  with_tool(() => {
    expect run_command("--explain 1000", input: cleared_at(1000)) == success(wiped_at_1000_output)
    expect run_command("--explain 1019", input: cleared_at(1001)) == success(not_yet_wiped_output)
    expect run_command("--delay 5000 --explain 1020", input: cleared_at(1001))
      == success(wiped_at_1020_output)
  })
}

test "a clear just before up leaves a dot" with scenarios {
  with_tool(() => {
    expect run_command("", input: "wait 100\ndown\nmove 200 120 800\nclear\nup\n")
      == success(cleared_before_up_output)
  })
}

test "every clear counts, even before calibration or while the pen is covered" with scenarios {
  with_tool(() => {
    input = "clear\nwait 100\ndown\nmove 100 120 500\ncover\nmove 220 60 300\n"
      + "clear\nclear  # pressed twice\nuncover\nwait 100\nmove 280 90 500\nup\n"
    expect run_command("", input: input) == success(cleared_thrice_output)
  })
}

test "the saved drawing is wiped too, and the table still has every frame" with scenarios {
  with_tool(() => {
    expect run_command("--drawing blank.png", input: "wait 100").exit_code == 0
    expect run_command("stroke.pen --drawing a.png --errors a.csv").exit_code == 0
    expect run_command("--drawing b.png --errors b.csv", input: "{stroke}clear").exit_code == 0
    expect read_file_bytes("b.png") == read_file_bytes("blank.png")
    expect read_file_bytes("b.png") != read_file_bytes("a.png")
    expect read_file("b.csv") == read_file("a.csv")
  })
}
