// These tests run the real main on a simulated machine. The ones here try its main job, and
// end_to_end/ has a file for each other subject.
import server/scenarios { CommandResult, read_file, read_file_bytes, run_command, start_command }

const hill_output: [u8] = embed "cases/hill.txt"

pub const stroke = "wait 100\ndown\nmove 200 120 400\nup\n"

// Runs a test's commands on a machine that starts with one script.
pub fn with_tool(scene: fn()) {
  scenarios.run(main, autostart: false, files: [("stroke.pen", stroke)], scene)
}

pub fn failure(exit_code: u8, message: Str) -> CommandResult {
  CommandResult { exit_code, stderr: "lightpen: {message}\n" }
}

pub fn success(output: [u8]) -> CommandResult {
  CommandResult { exit_code: 0, stdout: output.utf8_lossy() }
}

test "it prints the drawing and the errors" with scenarios {
  with_tool(() => {
    result = run_command("stroke.pen --delay 1234")
    lines = result.stdout.lines()
    expect result.exit_code == 0 and result.stderr == "" and lines.size == 37
    expect lines[16] == " ".repeat(40) + "⠉".repeat(10) + "⠁"
    expect lines[32] == "Lag      1238.5 dots learned, for a delay of 1234"
    expect lines[33] == "Frames   35 in 0.70 s: 4 calibrating, 31 on the cross, 0 searching"
    expect lines[35] == "Ink      1 stroke, and 0 frames pressed without ink"
    expect run_command("--delay 1234", input: stroke.replace("\n", "\r\n")) == result
  })
}

test "it draws a curve and an arc with no delay, however the script is spaced" with scenarios {
  with_tool(() => {
    input = "\u{feff}wait 100\n\tmove 60 180  700\ndown\ncurve 160 -40 260 180 1500 # a hill\n"
      + "\narc 230 180 -270 1200\nup"
    expect run_command("--delay 0", input: input) == success(hill_output)
  })
}

test "it saves the drawing and the table of frames" with scenarios {
  with_tool(() => {
    expect run_command("stroke.pen --drawing a.png --errors a.csv") == run_command("stroke.pen")
    expect read_file_bytes("a.png") is some(picture) and picture[1..4] == "PNG".bytes

    csv = read_file("a.csv") else panic("the table should be saved")
    rows = csv.lines()
    expect rows.size == 36 and rows[0].starts_with("ms,showing,state,")
    expect rows[1] == "0,dash,calibrating,160,120,,,,0,"
    expect rows[9] == "160,cross,tracked,160,120,160,120,0.00,1,dot"
  })
}

test "several cores share a long script, and its rows come out in order" with scenarios {
  with_tool(() => {
    input = "wait 100\nmove 160 60 900\ndown\narc 160 120 7200 138900\n"
    result = run_command("--errors a.csv", input: input)
    expect result.stdout.contains("Frames   7,000 in 140.00 s: 4 calibrating, 6,996 on the cross")
    csv = read_file("a.csv") else panic("the table should be saved")
    expect csv.lines()[1..].map(row => row.cut(',').0.to_int())
      == List.filled_by(7000, n => some(20 * n))
  })
}

test "a reader that goes away ends the tool with 141" with scenarios {
  with_tool(() => {
    process = start_command("stroke.pen")
    process.close_output()
    expect process.wait_for_exit(1m) == 141
  })
}
