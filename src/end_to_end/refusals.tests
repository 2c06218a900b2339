// Command lines that are refused, for their options, their files or their times.
import server/scenarios { read_file, read_file_bytes, run_command, write_file }
import ../main { failure, stroke, with_tool }

const shared_refusal = "the script, the drawing and the errors each need a file of their own"
const pen_refusal = "an output's name can't end in .pen, since it might be a script"

test "a bad command line" with scenarios {
  with_tool(() => {
    expect run_command("x") == failure(2, "\"x\": no such file or folder")
    expect run_command("stroke.pen --delay 20001").exit_code == 2
    expect run_command("--help").stdout.contains("usage")
  })
}

test "no output overwrites the script or the other output" with scenarios {
  with_tool(() => {
    write_file("stroke.txt", stroke)
    for outputs in ["--drawing stroke.txt", "--errors ./stroke.txt", "--drawing a --errors a"] {
      expect run_command("stroke.txt {outputs}") == failure(2, shared_refusal)
    }

    for outputs in ["--drawing stroke.pen", "--errors ./stroke.pen"] {
      expect run_command("stroke.pen {outputs}") == failure(2, pen_refusal)
    }

    expect read_file("stroke.txt") == stroke and read_file("stroke.pen") == stroke
  })
}

test "a script isn't replaced by its table under another spelling of its name" with scenarios {
  with_tool(() => {
    script = "wait 100\ndown\nup\n"
    write_file("s.txt", script)
    expect run_command("s.txt --errors ./s.txt") == failure(2, shared_refusal)
    expect read_file("s.txt") == script
  })
}

test "a script that comes by a pipe isn't replaced by its table" with scenarios {
  with_tool(() => {
    result = run_command("--errors stroke.pen", input: stroke)
    expect read_file("stroke.pen") == stroke
    expect result == failure(2, pen_refusal)
  })
}

test "a command that's refused leaves the last drawing as it was" with scenarios {
  with_tool(() => {
    expect run_command("stroke.pen --drawing a.png").exit_code == 0
    picture = read_file_bytes("a.png")
    expect run_command("stroke.pen --drawing a.png --errors a.png").exit_code == 2
    expect read_file_bytes("a.png") == picture
  })
}

test "an output that can't be saved" with scenarios {
  with_tool(() => {
    expect run_command("stroke.pen {each("--drawing", "--errors", "--film")} no/a")
      == failure(3, "\"no/a\": no such file or folder")
  })
}

test "only a time that's in a frame can be explained" with scenarios {
  with_tool(() => {
    ms = each(120, -1, Int.max_value(), Int.min_value())
    expect run_command("--explain {ms} --errors a.csv", input: "wait 101\n")
      == failure(2, "no frame holds {ms} ms, since the frames run from 0 to 119 ms")
    expect read_file("a.csv") is none
    expect run_command("--explain 119", input: "wait 101\n").stdout.contains("Frame    at 0.10 s")
    expect run_command("--explain 0", input: "")
      == failure(2, "the script takes no time, so it has no frames")
  })
}

test "a film that's refused leaves nothing printed or saved" with scenarios {
  with_tool(() => {
    options = each(
      "--from 0",
      "--to 0",
      "--slow",
      "--film f.png --slow --to 3000",
      "--film f.png --from 60020",
      "--film f.png --to 60020",
      "--film f.png --from -1",
      "--film f.png --from 40 --to 39",
      "--film f.png --to 20 --explain 60020",
      "--film f.png",
      "--film a.png --to 20",
      "--film ./a.csv --to 20",
    )

    result = run_command("--drawing a.png --errors a.csv {options}", input: "wait 60001")
    expect result.exit_code == 2 and result.stdout == ""
    expect ["a.png", "a.csv", "f.png"].all(name => read_file_bytes(name) is none)
  })
}

test "a film's times can't be out of order, even within one frame" with scenarios {
  with_tool(() => {
    expect run_command("--film f.png --from 15 --to 5", input: "wait 100\n")
      == failure(2, "--from is later than --to")
    expect read_file_bytes("f.png") is none
  })
}

test "a slow film has all of its first frame, which can make it too long" with scenarios {
  with_tool(() => {
    input = "wait 100\ndown\narc 160 150 360 2800\nup\n"
    expect run_command("--film f.png --slow --from 99", input: input) == failure(
      2,
      "the film would have 3020 pictures, and the most is 3000. Shorten it with --from and --to",
    )
  })
}
