import random
import ./artwork { Artwork }
import ./cabinet { Frame }
import ./controller { Controller }
import ./hand { motions_of }
import ./latch { Reading, latch_all }
import ./plain
import ./plain_scan
import ./script { Script }

data Played { artwork: Artwork, controller: Controller, rows: Text }

// Plays one frame after another, with the plain hand, scan and table.
fn play_plainly(hand: Hand, delay: Delay) -> Played {
  var artwork = Artwork(), controller = Controller(), rows = ""
  all_poses = plain.poses(motions_of(hand))
  for number in 0..all_poses.size / 20 {
    poses = all_poses[20 * number..][..20]
    overlay = controller.overlay()
    is_tip_held = poses.all(pose => pose.is_pressed)
    pulses = latch_all(plain_scan.pulses(artwork, overlay, poses, delay), controller.setting())
    decision = controller.read(Reading { pulses, is_tip_held })
    if decision.mark is some(mark) { artwork.draw(mark) }

    frame = Frame { overlay, is_tip_held, contact: decision.contact, mark: decision.mark }
    ms = if plain.sighting(frame) is some(point) { (point.nearest_pixel().y + 16) / 16 } else { 19 }
    rows += plain.table_row(number, frame, poses[ms].point)
  }

  Played { artwork, controller, rows }
}

fn play(hand: Hand, delay: Delay, pace: Pace) -> Played {
  var player = Player(hand, delay, pace), text = ""
  var rows = player.new_rows()
  while not player.is_done() {
    player.play_round(edit rows)
    for some_rows in rows { text += some_rows.bytes().utf8_lossy() }
  }

  Played { artwork: player.cabinet.artwork, controller: player.cabinet.controller, rows: text }
}

fn expect_plain_results(text: Str, delay: Delay, pace: Pace) {
  var script = Script()
  for line in text.lines() { script.add_line(line) }
  expect play(script.hand, delay, pace) == play_plainly(script.hand, delay)
}

// A visitor who shades in a patch, which may be over an edge, and then scribbles on it and around
// it.
fn scribble(edit rng: random.Rng) -> Text {
  (x, y) = ([-10, 140, 290][rng.below(3)], [-10, 100, 210][rng.below(3)])
  var text = "cover\nwait {rng.below(900)}\nuncover\nwait 200\nmove {x} {y} 900\ndown\n"
  for row in y..y + rng.below(2) * 36 {
    text += "move {x + 40} {row} 200\nmove {x} {row + 1} 200\n"
  }

  for _ in 0..60 {
    places = [0; 2].map(_ => "{x + rng.between(-20, 60)} {y + rng.between(-20, 60)}")
    ms = rng.below([3, 60, 600, 600][rng.below(4)])
    text += match rng.below(12) {
      0 => "up\nmove {places[0]} {ms}\ndown\n"
      1 => "cover\nmove {places[0]} {ms}\nuncover\n"
      2 => "move {rng.between(-9000, 9000)} -50 {ms}\nwait {ms}\nmove {places[0]} {ms}\n"
      3 | 4 => "arc {places[0]} {rng.between(-360, 360)} {ms}\n"
      5 | 6 => "curve {places[0]} {places[1]} {ms}\n"
      else => "move {places[0]} {ms}\n"
    }
  }

  text
}

test "however the work is divided, the results are those of one frame after another" (
  seed: Int,
  delay: Delay,
) {
  var rng = random.new(seed)
  pace = Pace {
    frames_per_draft: [1, 9, 64, max_frames][rng.below(4)],
    drafts_per_batch: rng.between(1, 4),
    frames_per_copy: [1, 40, 500][rng.below(3)],
  }

  expect_plain_results(scribble(edit rng), delay, pace)
}

const boat: [u8] = embed "../examples/boat.pen"

test "the example, and scripts that are hardly there" {
  text = each(boat.utf8_lossy(), "", "wait 1", "move 0 0 0", "cover\nwait 9000")
  expect_plain_results(text, 300, each(Pace {}, Pace { frames_per_draft: 50, frames_per_copy: 1 }))
}
