import random
import ./artwork { all_ink, inked }
import ./hand { motions_of }
import ./pen { Pose }
import ./plain
import ./raster { Pixel, Point }
import ./script { script_of }
import ./stretch { Stretch }

data Played { artwork: Artwork, frames: List<Frame>, poses: List<Pose> }

fn play(text: Str, delay: Delay = 1000) -> Played {
  hand = script_of(text).finish()
  var stretch = Stretch(), cabinet = Cabinet(delay), frames = List<Frame>()
  for first in 0..hand.frames() by 100 {
    stretch.fill(hand, first, min(100, hand.frames() - first))
    for index in 0..stretch.frames { frames.push(cabinet.run_frame(stretch.passage(index))) }
  }

  Played { artwork: cabinet.artwork, frames, poses: plain.poses(motions_of(hand)) }
}

fn has_ink_near(ink: [Pixel], point: Point) -> Bool {
  ink.any(pixel => pixel.center().distance_to(point) <= 1.5)
}

const circle = "wait 100\nmove 160 40 600\ndown\narc 160 120 360 3000\nup"

test "a circle is inked all the way round, and nowhere else" {
  played = play(circle)
  ink = inked(played.artwork)
  center = Pixel { x: 160, y: 120 }.center()
  expect ink.all(pixel => (pixel.center().distance_to(center) - 80.0).abs() <= 1.5)
  expect played.poses.all(pose => not pose.is_pressed or has_ink_near(ink, pose.point))
}

test "the drawing is the same, however late the sensor is" (delay: Delay) {
  expect play(circle, delay) == play(circle, 0)
}

test "a pen that sets off before it's calibrated still inks what's under it" {
  // It comes to rest just off the tube, or circles about once in two frames.
  start = each("move -24 158 697", "move 343 97 617", "move 117 -25 572", "arc 156 120 3203 489")
  played = play("{start}\nwait 400\nmove 100 100 1000\ndown\nup")
  expect inked(played.artwork) == [Pixel { x: 100, y: 100 }]
}

test "the pen can ink the very edges of the artwork" {
  played = play(
    "wait 100\nmove 0 0 900\ndown\nmove 319 0 900\nmove 319 239 900\nmove 0 239 900\nmove 0 0 900\nup"
  )
  ink = inked(played.artwork)
  expect played.poses.all(pose => not pose.is_pressed or has_ink_near(ink, pose.point))
}

test "down and up leave a dot, at any moment of a frame" {
  expect inked(play("wait {each(100..120)}\ndown\nup").artwork) == [Pixel { x: 160, y: 120 }]
}

test "a pen that's lost while pressed leaves a gap, and not a line" {
  getaway = each(
    "move 260 120 0",
    "move 260 120 30",
    "cover\nmove 260 120 25\nuncover",
    "cover\nmove 260 120 2000\nuncover",
    "move 160 -900 0\nwait 500\nmove 260 120 0",
  )

  ink = inked(play("wait {each(100..120)}\ndown\n{getaway}\nwait 200\nup").artwork)
  expect ink.has(Pixel { x: 160, y: 120 }) and ink.has(Pixel { x: 260, y: 120 })
  expect ink.all(pixel => pixel.x < 172 or pixel.x > 248)
}

test "a pen that's far off the screen is never seen, even if 16 bits would put it back on" {
  away = each(
    "move -28 120 0",
    "move 347 120 0",
    "move 160 -28 0",
    "move 160 267 0",
    "move 8352 120 0",
    "move 160 -8072 0",
    "move 160 65656 0\narc 160 120 360 2000",
  )

  played = play("wait 200\n{away}\ndown\nwait 500")
  expect played.frames[10..].all(frame => frame.contact is some(:lost))
  expect inked(played.artwork).is_empty()
}

test "the cross and the flashes pass over a drawing and leave it as it was" {
  drawn = play(circle)
  chased = play(circle + "\narc 160 120 360 2000\nmove 240 120 0\nwait 200\ncover\ndown\nwait 500")
  later = chased.frames[drawn.frames.size..]
  expect later.any(frame => frame.contact is some(:tracked(_)))
  expect later.any(frame => frame.contact is some(:found(_)))
  expect chased.artwork == drawn.artwork
}

test "a wipe leaves blank glass, with none of it mapped as solid" {
  var cabinet = Cabinet { ..Cabinet(300), artwork: all_ink }
  cabinet.find_solid_ink()
  dot = Mark.dot(Pixel { x: 160, y: 120 })
  expect not cabinet.adds_ink(dot)

  cabinet.wipe()
  expect cabinet.adds_ink(dot) and inked(cabinet.artwork).is_empty()
}

// A hand that mixes strokes, jerks and covering the pen, on and off the screen.
fn random_script(seed: Int) -> Text {
  var rng = random.new(seed), text = "wait 100\ndown\n"
  for _ in 0..30 {
    place = "{rng.between(-40, 360)} {rng.between(-40, 280)}"
    ms = rng.below([3, 60, 600, 1500][rng.below(4)])
    text += match rng.below(10) {
      0 => "down"
      1 => "up\nmove {place} {ms}\ndown"
      2 => "cover\nmove {place} {ms}\nuncover"
      3 => "wait {ms}"
      4 => "arc {place} {rng.between(-90, 90)} {ms}"
      5 => "curve {rng.below(320)} {rng.below(240)} {place} {ms}"
      else => "move {place} {ms}"
    }

    text += "\n"
  }

  text
}

// Whether the pen was pressed and uncovered near this pixel, at some time in the frame.
fn Played.touched(self, frame: Int, pixel: Pixel) -> Bool {
  @poses[20 * frame..20 * frame + 20].any(pose => {
    pose.is_pressed and not pose.is_covered and pose.point.distance_to(pixel.center()) <= 4.0
  })
}

test "however wild the hand, marks only join places that it pressed in two frames running" {
  set_time_limit(120s)
  for seed in 0..300 {
    played = play(random_script(seed))
    for index, frame in played.frames {
      match frame.mark {
        some(:dot(pixel)) => expect played.touched(index, pixel)
        some(:line(from, to)) =>
          expect played.touched(index - 1, from) and played.touched(index, to)
        none => {}
      }
    }
  }
}

const boat: [u8] = embed "../examples/boat.pen"

test "the example's boat is inked wherever the pen was pressed, but for the covered wave" {
  played = play(boat.utf8_lossy())
  ink = inked(played.artwork)
  pressed = played.poses.filter(pose => pose.is_pressed)
  expect ink.all(pixel => pressed.any(pose => pose.point.distance_to(pixel.center()) <= 1.5))
  expect not ink.any(pixel => 222 <= pixel.x <= 248 and pixel.y > 200)
  for pose in pressed {
    is_in_gap = 220 * 8 <= pose.point.x <= 250 * 8 and pose.point.y > 200 * 8
    expect is_in_gap or has_ink_near(ink, pose.point)
  }
}
