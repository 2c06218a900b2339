// Explaining and filming frames.
import server/scenarios { CommandResult, read_file, read_file_bytes, run_command }
import ../main { success, with_tool }

const line_output: [u8] = embed "../cases/line.txt"
const flash_output: [u8] = embed "../cases/flash.txt"
const dark_output: [u8] = embed "../cases/dark.txt"
const dot_output: [u8] = embed "../cases/dot.txt"
const uncalibrated_output: [u8] = embed "../cases/uncalibrated.txt"
const off_target_output: [u8] = embed "../cases/off_target.txt"

fn pictures_in(name: Str) -> u32? {
  file = try read_file_bytes(name)
  file.be32(4 + try file.find_bytes("acTL"))
}

test "it explains a frame on the cross, a flash past the tube's edge, and a dark frame"
    with scenarios {
  with_tool(() => {
    drawn =
      "wait 100\nmove 100 80 400\ndown\nmove 180 120 600\nmove 140 70 400\nmove 140 130 400\nup\n"
    expect run_command("--explain 919", input: drawn) == success(line_output)

    jumped = "wait 100\nmove 30 20 500\nwait 100\nmove 2 -9 0\nwait 200\n"
    expect run_command("--delay 5000 --explain 720", input: jumped) == success(flash_output)

    covered = "wait 100\ndown\nmove 190 120 300\nup\ncover\nmove 185 123 300\nuncover\nwait 500\n"
    expect run_command("--explain 899", input: covered) == success(dark_output)
  })
}

test "it explains a flash that calibrates a pen beside the target" with scenarios {
  with_tool(() => {
    expect run_command("--explain 60", input: "move 166 124 0\nwait 200\ndown\nup\n")
      == success(off_target_output)
  })
}

// Its three strokes are in different stretches, and all pass near (160, 62).
const slow_strokes = "wait 100\nmove 60 60 600\ndown\nmove 260 60 1000\nup\nwait 85000\n"
  + "move 160 62 600\ndown\nmove 160 180 600\nup\nwait 45000\n"
  + "move 150 66 600\ndown\nmove 170 66 300\nup\n"

test "an explanation has the ink of earlier stretches, and none of later ones" with scenarios {
  with_tool(() => {
    expect run_command("--explain 87560", input: slow_strokes) == success(dot_output)
    expect run_command("--explain 87560 --film f.png --from 87000 --to 87999", input: slow_strokes)
      == success(dot_output)
    expect pictures_in("f.png") == 50
  })
}

const early_jump = "wait 12\nmove 40 200 0\nwait 100\n"

test "a pen that's never calibrated has its film saved, and its explanation printed alone"
    with scenarios {
  with_tool(() => {
    refused = run_command("", input: early_jump)
    expect refused.exit_code == 1
    expect run_command("--explain 0 --film f.png --drawing a.png", input: early_jump)
      == CommandResult { ..refused, stdout: uncalibrated_output.utf8_lossy() }
    expect read_file_bytes("a.png") is none and pictures_in("f.png") == 6
  })
}

test "looking changes nothing" with scenarios {
  with_tool(() => {
    plain = run_command("stroke.pen --drawing a.png --errors a.csv")
    looking = "--explain 300 --film f.png --from 280 --to 340"
    looked = run_command("stroke.pen --drawing b.png --errors b.csv {looking}")
    expect looked.exit_code == 0 and looked.stdout.starts_with("{plain.stdout}\nFrame    at 0.30 s")
    expect read_file_bytes("b.png") == read_file_bytes("a.png")
    expect read_file("b.csv") == read_file("a.csv")
  })
}
