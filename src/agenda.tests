import random
import ./artwork { Artwork }
import ./cabinet { Frame }
import ./controller { Controller }
import ./hand { motions_of }
import ./latch { Reading, latch_all }
import ./plain
import ./script { Script }
import ./whole_screen

data Played { artwork: Artwork, controller: Controller, rows: Text }

// Plays one frame after another, with the plain hand and table, and the whole screen's light.
fn play_plainly(hand: Hand, delay: Delay) -> Played {
  var artwork = Artwork(), controller = Controller(), rows = ""
  all_poses = plain.poses(motions_of(hand))
  for number in 0..all_poses.size / 20 {
    poses = all_poses[20 * number..][..20]
    overlay = controller.overlay()
    is_tip_held = poses.all(pose => pose.is_pressed)
    pulses = latch_all(whole_screen.pulses(artwork, overlay, poses, delay), controller.setting())
    decision = controller.read(Reading { pulses, is_tip_held })
    if decision.mark is some(mark) { artwork.draw(mark) }

    frame = Frame { overlay, is_tip_held, contact: decision.contact, mark: decision.mark }
    ms = if plain.sighting(frame) is some(point) { (point.nearest_pixel().y + 16) / 16 } else { 19 }
    rows += plain.table_row(number, frame, poses[ms].point)
  }

  Played { artwork, controller, rows }
}

// Plays as several cores would, which take jobs and finish them in any order.
fn play(hand: Hand, delay: Delay, pace: Pace, edit rng: random.Rng) -> Played {
  var agenda = Agenda(hand, delay, pace), text = "", running = List<Job>()
  while not agenda.is_done() {
    match rng.below(3) {
      0 => if agenda.next_job() is some(job) { running.push(job) }
      1 => if agenda.next_rows() is some(rows) {
        text += rows.bytes().utf8_lossy()
        agenda.give_back(rows)
      }
      else => if not running.is_empty() {
        var job = running.swap_remove(rng.below(running.size))
        job.run()
        agenda.finish(job)
      }
    }
  }

  cabinet = agenda.take_progress().cabinet
  Played { artwork: cabinet.artwork, controller: cabinet.controller, rows: text }
}

fn expect_plain_results(text: Str, delay: Delay, pace: Pace, edit rng: random.Rng) {
  var script = Script()
  for line in text.lines() { script.add_line(line) }
  expected = play_plainly(script.hand, delay)
  expect play(script.hand, delay, pace, edit rng)
    == if pace.rows > 0 { expected } else { Played { ..expected, rows: "" } }
}

// A visitor who shades in a patch, which may be over an edge, and then scribbles on it and around
// it.
fn scribble(edit rng: random.Rng) -> Text {
  (x, y) = ([-10, 140, 290][rng.below(3)], [-10, 100, 210][rng.below(3)])
  var text = "cover\nwait {rng.below(900)}\nuncover\nwait 200\nmove {x} {y} 900\ndown\n"
  for row in y..y + rng.below(2) * 36 {
    text += "move {x + 40} {row} 200\nmove {x} {row + 1} 200\n"
  }

  for _ in 0..60 {
    places = [0; 2].map(_ => "{x + rng.between(-20, 60)} {y + rng.between(-20, 60)}")
    ms = rng.below([3, 60, 600, 600][rng.below(4)])
    text += match rng.below(12) {
      0 => "up\nmove {places[0]} {ms}\ndown\n"
      1 => "cover\nmove {places[0]} {ms}\nuncover\n"
      2 => "move {rng.between(-9000, 9000)} -50 {ms}\nwait {ms}\nmove {places[0]} {ms}\n"
      3 | 4 => "arc {places[0]} {rng.between(-360, 360)} {ms}\n"
      5 | 6 => "curve {places[0]} {places[1]} {ms}\n"
      else => "move {places[0]} {ms}\n"
    }
  }

  text
}

test "however the work is divided, the results are those of one frame after another" (
  seed: Int,
  delay: Delay,
) {
  var rng = random.new(seed)
  pace = Pace {
    frames_per_draft: [1, 9, 64, max_frames][rng.below(4)],
    drafts: rng.between(1, 8),
    rows: rng.below(5),
    frames_per_copy: [1, 40, 500][rng.below(3)],
  }

  expect_plain_results(scribble(edit rng), delay, pace, edit rng)
}

const boat: [u8] = embed "../examples/boat.pen"

test "the example, and scripts that are hardly there" {
  text = each(boat.utf8_lossy(), "", "wait 1", "move 0 0 0", "cover\nwait 9000")
  var rng = random.new(0)
  pace = Pace { frames_per_draft: each(50, max_frames), drafts: 3, rows: 3, frames_per_copy: 1 }
  expect_plain_results(text, 300, pace, edit rng)
}
