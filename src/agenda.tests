import random
import ./artwork { Artwork }
import ./cabinet { Signal }
import ./controller { Controller }
import ./frame { Frame }
import ./hand { motions_of }
import ./latch { Reading, latch_all }
import ./plain
import ./scan { RowPulse }
import ./script { Script, elapsed_ms }
import ./sheet { State }
import ./summary { summary_of }
import ./whole_screen

data Played {
  artwork: Artwork,
  controller: Controller,
  rows: Text,
  ink_line: Text,
  snapshots: List<Snapshot>,
}

// Frames from `first` to `last` are replayed, in one go.
data Clip { first: Int, last: Int }

// Plays one frame after another, with the plain hand and table, and the whole screen's light.
// `clears` has the time of each `clear`.
fn play_plainly(hand: Hand, clears: [Int], delay: Delay, clips: [Clip]) -> Played {
  var artwork = Artwork(), controller = Controller(), rows = "", frames = List<Frame>()
  var snapshots = clips.map(_ => List<Snapshot>())
  all_poses = plain.poses(motions_of(hand))
  for number in 0..all_poses.size / 20 {
    poses = all_poses[20 * number..][..20]
    (overlay, lag) = (controller.overlay(), controller.lag())
    is_tip_held = poses.all(pose => pose.is_pressed)
    pulses = whole_screen.pulses(artwork, overlay, poses, delay)
    latched = latch_all(pulses, controller.setting())
    decision = controller.read(Reading { pulses: latched, is_tip_held })

    frame = Frame { overlay, is_tip_held, contact: decision.contact, mark: decision.mark }
    ms = if plain.sighting(frame) is some(point) { (point.nearest_pixel().y + 16) / 16 } else { 19 }
    pen = poses[ms].point
    row = plain.table_row(number, frame, pen)
    rows += row
    frames.push(frame)
    for index, clip in clips {
      if not (clip.first <= number <= clip.last) { continue }
      listed = pulses.map(pulse => RowPulse { row: (pulse.rise - delay) / 448 - 16, pulse })
      signal = Signal { pulses: listed, latched }
      state = State.from_name(row.split(',').list()[2]) else panic("the row has a state")
      snapshots[index].push(Snapshot { number, artwork, lag, poses, signal, frame, state, pen })
    }

    if decision.mark is some(mark) { artwork.draw(mark) }

    // The frame's end is the first multiple of 20 ms that's at or after these times.
    if clears.any(time => 20 * number < time <= 20 * number + 20) { artwork = Artwork() }
  }

  ink_line = plain.ink_line(frames)
  Played { artwork, controller, rows, ink_line, snapshots: snapshots.flat_map(clip => clip) }
}

// Plays as several cores would, which take jobs and finish them in any order.
fn play(hand: Hand, delay: Delay, pace: Pace, clips: [Clip], edit rng: random.Rng) -> Played {
  var agenda = Agenda(hand, delay, pace, watched: clips.map(clip => clip.first))
  var text = "", running = List<Job>()
  while not agenda.is_done() {
    match rng.below(3) {
      0 => if agenda.next_job() is some(job) { running.push(job) }
      1 => if agenda.next_rows() is some(rows) {
        text += rows.bytes().utf8_lossy()
        agenda.give_back(rows)
      }
      else => if not running.is_empty() {
        var job = running.swap_remove(rng.below(running.size))
        job.run()
        agenda.finish(job)
      }
    }
  }

  outcome = agenda.take_outcome()
  var snapshots = List<Snapshot>()
  for clip in clips {
    var replay = outcome.replay(clip.first)
    for number in clip.first..=clip.last { snapshots.push(replay.snapshot(number)) }
  }

  cabinet = outcome.progress.cabinet
  summary = summary_of(outcome.progress.tally)
  ink_line = summary.lines().filter(line => line.starts_with("Ink")).join("")
  Played {
    artwork: cabinet.artwork,
    controller: cabinet.controller,
    rows: text,
    ink_line,
    snapshots,
  }
}

// Returns the whole script, its last frame, and some short clips.
fn random_clips(frames: Int, edit rng: random.Rng) -> List<Clip> {
  if frames == 0 { return [] }
  last = frames - 1
  var clips: List<Clip> = [Clip { first: 0, last }, Clip { first: last, last }]
  for _ in 0..4 {
    first = rng.below(frames)
    clips.push(Clip { first, last: min(first + rng.below(30), last) })
  }

  clips
}

fn expect_plain_results(text: Str, delay: Delay, pace: Pace, edit rng: random.Rng) {
  var script = Script(), clears = List<Int>()
  for line in text.lines() {
    if line == "clear" { clears.push(elapsed_ms(script)) }
    script.add_line(line)
  }

  hand = script.finish()
  clips = random_clips(hand.frames(), edit rng)
  expected = play_plainly(hand, clears, delay, clips)
  expect play(hand, delay, pace, clips, edit rng)
    == if pace.rows > 0 { expected } else { Played { ..expected, rows: "" } }
}

// A visitor who shades in a patch, which may be over an edge, and then scribbles on it and around
// it.
fn scribble(edit rng: random.Rng) -> Text {
  (x, y) = ([-10, 140, 290][rng.below(3)], [-10, 100, 210][rng.below(3)])
  var text = "cover\nwait {rng.below(900)}\nuncover\nwait 200\nmove {x} {y} 900\ndown\n"
  for row in y..y + rng.below(2) * 36 {
    text += "move {x + 40} {row} 200\nmove {x} {row + 1} 200\n"
  }

  for _ in 0..60 {
    places = [0; 2].map(_ => "{x + rng.between(-20, 60)} {y + rng.between(-20, 60)}")
    ms = rng.below([3, 60, 600, 600][rng.below(4)])
    text += match rng.below(12) {
      0 => "up\nmove {places[0]} {ms}\ndown\n"
      1 => "cover\nmove {places[0]} {ms}\nuncover\n"
      2 => "move {rng.between(-9000, 9000)} -50 {ms}\nwait {ms}\nmove {places[0]} {ms}\n"
      3 | 4 => "arc {places[0]} {rng.between(-360, 360)} {ms}\n"
      5 | 6 => "curve {places[0]} {places[1]} {ms}\n"
      else => "move {places[0]} {ms}\n"
    }
  }

  text
}

fn random_pace(edit rng: random.Rng) -> Pace {
  Pace {
    frames_per_draft: [1, 9, 64, max_frames][rng.below(4)],
    drafts: rng.between(1, 8),
    rows: rng.below(5),
    frames_per_copy: [1, 40, 500][rng.below(3)],
  }
}

test "however the work is divided, the results and replays are those of one frame after another" (
  seed: Int,
  delay: Delay,
) {
  var rng = random.new(seed)
  pace = random_pace(edit rng)
  expect_plain_results(scribble(edit rng), delay, pace, edit rng)
}

test "the same holds if the screen is cleared, seldom or often" (seed: Int, delay: Delay) {
  var rng = random.new(seed), text = ""
  share = [0.02, 0.1, 0.6][rng.below(3)]
  for line in scribble(edit rng).lines() {
    while rng.chance(share) { text += "clear\n" }
    text += "{line}\n"
  }

  pace = random_pace(edit rng)
  expect_plain_results(text, delay, pace, edit rng)
}

test "the same holds for strokes that wander in and out at a corner" (seed: Int) {
  var rng = random.new(seed)
  (x, y) = ([0, 319][rng.below(2)], [0, 239][rng.below(2)])
  var text = "wait 100\nmove {x} {y} 900\ndown\n"
  for _ in 0..150 {
    text += match rng.below(20) {
      0 | 1 => "up\ndown\n"
      2 => "cover\nwait 20\nuncover\n"
      3 => "clear\n"
      else => "move {x + rng.between(-4, 4)} {y + rng.between(-4, 4)} 0\nwait {rng.below(80)}\n"
    }
  }

  pace = random_pace(edit rng)
  expect_plain_results(text, 300, pace, edit rng)
}

test "a patch that's shaded, cleared and drawn over again has just the new ink" {
  var rng = random.new(each(0..3)), text = "wait 100\nmove 140 100 300\ndown\n"
  for row in 100..136 { text += "move 180 {row} 200\nmove 140 {row + 1} 200\n" }
  text += "move 160 118 300\nwait 2000\nclear\nwait 500\narc 160 122 720 2000\nup\n"
  pace = Pace { frames_per_draft: each(9, 64), drafts: 4, rows: 2, frames_per_copy: each(1, 700) }
  expect_plain_results(text, 300, pace, edit rng)
}

test "a clear comes at any moment of a frame, even the first or the last" {
  var rng = random.new(0)
  rest = each("", "wait 1", "move 190 110 100")
  text = "clear\nwait 30\nclear\nwait 70\ndown\nmove 170 130 {each(99..=121)}\nclear\n{rest}"
  expect_plain_results(text, 300, Pace { drafts: 3, rows: 3, frames_per_copy: 1 }, edit rng)
}

const boat: [u8] = embed "../examples/boat.pen"

test "the example, and scripts that are hardly there" {
  text = each(boat.utf8_lossy(), "", "wait 1", "move 0 0 0", "cover\nwait 9000")
  var rng = random.new(0)
  pace = Pace { frames_per_draft: each(50, max_frames), drafts: 3, rows: 3, frames_per_copy: 1 }
  expect_plain_results(text, 300, pace, edit rng)
}

test "a replay goes on past the end of its stretch" {
  var rng = random.new(0)
  pace = Pace { drafts: 2, rows: 0, frames_per_copy: 1 }
  expect_plain_results("wait 100\ndown\narc 160 90 3600 {max_frames * 20}", 300, pace, edit rng)
}
