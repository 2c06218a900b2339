import random
import ./bench { Poses, latched, resting_at, right_lag, spots_of, with_further_ink }
import ./latch { latch_all }
import ./pen { Pose }
import ./phosphor { afterglow }
import ./raster { Rectangle, tube }
import ./whole_screen

// The plainest version shares only the phosphor's afterglow with `scan`.

// Returns the glow of a pixel that was struck on one dot, as it is on another.
fn plain_glow(struck: Int, now: Int) -> Int {
  if now < struck { return 0 }
  if now - struck < 10 { return 65536 >> (now - struck) }
  afterglow.get(now / 448 - struck / 448) else 0
}

data Seen { struck: Int, strength: Int }

// Searches the whole screen for the lit pixels that the pen can see.
fn plain_view(screen: [(Pixel, Int)], pose: Pose) -> List<Seen> {
  var view = List<Seen>()
  if pose.is_covered { return view }
  for (pixel, drive) in screen {
    across = pixel.x * 8 - pose.point.x
    down = pixel.y * 8 - pose.point.y
    sensitivity = min((7424 - across * across - down * down) / 128, 16)
    struck = (pixel.y + 16) * 448 + pixel.x + 64
    if sensitivity > 0 { view.push(Seen { struck, strength: sensitivity * drive }) }
  }

  view
}

fn every_dot(artwork: Artwork, overlay: Overlay, poses: Poses, delay: Delay) -> List<Pulse> {
  var screen = List<(Pixel, Int)>()
  for y in -16..256 {
    for x in -16..336 {
      drive = whole_screen.drive(artwork, overlay, Pixel { x, y })
      if drive > 0 { screen.push((Pixel { x, y }, drive)) }
    }
  }

  // The trigger's output on each dot, as it comes out of the delay.
  var signal = List.filled(delay, false), level = 0, is_on = false
  for ms, pose in poses {
    view = plain_view(screen, pose)
    for now in ms * 7168..(ms + 1) * 7168 {
      light = view.sum(seen => seen.strength * plain_glow(seen.struck, now)) / 4096
      level += (light - level).floor_div(4)
      is_on = level >= if is_on { 819 } else { 1024 }
      signal.push(is_on)
    }
  }

  var pulses = List<Pulse>(), rise = 0
  for now in 1..143_360 {
    if signal[now] and not signal[now - 1] { rise = now }
    if signal[now - 1] and not signal[now] { pulses.push(Pulse { rise, fall: now }) }
  }

  pulses
}

// Returns the whole screen's pulses, having checked that each of them can be latched and listed.
fn pulses_of(artwork: Artwork, overlay: Overlay, poses: Poses, delay: Delay) -> List<Pulse> {
  pulses = whole_screen.pulses(artwork, overlay, poses, delay)
  lag = right_lag(delay)
  lines = pulses.map(pulse => (pulse.rise - delay) / 448 - 16)
  for index in 0..=lines.size {
    setting = Setting { lag, timed_line: lines.get(index) }
    expect latched(poses, overlay, setting, delay, artwork) == latch_all(pulses, setting)
  }

  spots = spots_of(poses)
  listed = list_pulses(artwork, overlay, Passage { first_ms: 0, spots, pressed_ms: 0 }, delay)
  expect listed.map(each => each.pulse) == pulses and listed.map(each => each.row) == lines
  expect lines.is_sorted() and Set.of(lines).size == lines.size
  pulses
}

// Half of the places are close to an edge of the tube or the artwork.
fn random_place(edit rng: random.Rng, size: Int) -> Int {
  match rng.below(4) {
    0 => rng.between(-30, 12)
    1 => size + rng.between(-12, 30)
    else => rng.below(size)
  }
}

data Scene { center: Pixel, artwork: Artwork, overlay: Overlay, poses: Poses, delay: Delay }

fn random_scene(edit rng: random.Rng) -> Scene {
  center = Pixel { x: random_place(edit rng, 320), y: random_place(edit rng, 240) }
  near = [0; 40].map(_ => Pixel {
    x: center.x + rng.between(-14, 14),
    y: center.y + rng.between(-14, 14),
  })

  // Sometimes the ink is solid, but for a row or two.
  var artwork = Artwork.new()
  for i in 0..rng.below(39) { artwork.draw(:line(near[i], near[i + 1])) }
  if rng.chance(0.4) {
    for y in center.y - 24..center.y + 24 {
      if rng.chance(0.02) { continue }
      artwork.draw(:line(Pixel { x: center.x - 24, y }, Pixel { x: center.x + 24, y }))
    }
  }

  overlays: List<Overlay> = [
    :dash(near[0]),
    :cross(near[0]),
    :cross(center),
    :flash(Rectangle { left: near[0].x, top: near[0].y, right: 400, bottom: near[0].y + 20 }),
    :flash(Rectangle { left: -99, top: -99, right: near[0].x, bottom: near[1].y }),
    :flash(tube),
  ]
  overlay = overlays[rng.below(overlays.size)]

  // The pen shakes from one millisecond to the next, and is sometimes covered.
  var poses = resting_at(center.center())
  shake = [0, 4, 60][rng.below(3)]
  for edit pose in poses {
    pose.point.x += rng.between(-shake, shake)
    pose.point.y += rng.between(-shake, shake)
    pose.is_covered = rng.chance(0.1)
  }

  Scene { center, artwork, overlay, poses, delay: rng.below(20_001) }
}

test "light near the pen gives the same pulses as every pixel on every dot" {
  set_time_limit(120s)
  var rng = random.new(1), frames_with_pulses = 0
  for _ in 0..60 {
    Scene { artwork, overlay, poses, delay, .. } = random_scene(edit rng)
    pulses = pulses_of(artwork, overlay, poses, delay)
    expect pulses == every_dot(artwork, overlay, poses, delay)
    if not pulses.is_empty() { frames_with_pulses += 1 }
  }

  expect frames_with_pulses >= 30
}

test "every pulse is timed as the whole screen's light times it" (seed: Int) {
  var rng = random.new(seed)
  for _ in 0..20 {
    scene = random_scene(edit rng)
    _ = pulses_of(scene.artwork, scene.overlay, scene.poses, scene.delay)
  }
}

test "the longest delay still latches the tube's last pixels within the frame" {
  poses = resting_at(Pixel { x: 335, y: 255 }.center())
  pulses = pulses_of(Artwork.new(), :flash(tube), poses, 20_000)
  expect pulses.size == 10 and pulses == every_dot(Artwork.new(), :flash(tube), poses, 20_000)
}

test "the pen sees a flash on each line of its view" {
  poses = resting_at(Pixel { x: 100, y: 50 }.center())
  pulses = pulses_of(Artwork.new(), :flash(tube), poses, 0)
  expect pulses.map(pulse => pulse.rise / 448 - 16) == List.filled_by(21, i => 40 + i)
}

test "even solid ink is too dim to trigger the sensor" {
  var artwork = Artwork.new()
  for y in 0..100 { artwork.draw(:line(Pixel { x: 0, y }, Pixel { x: 200, y })) }
  expect pulses_of(artwork, :dark, resting_at(Pixel { x: 100, y: 50 }.center()), 0) == []
}

test "a pen that's far off the screen sees nothing" {
  place = Pixel { x: each(-(1 << 40), 100, 1 << 40), y: each(-(1 << 40), 1 << 40) }
  expect pulses_of(Artwork.new(), :flash(tube), resting_at(place.center()), 0) == []
}

// Returns whether the frame is settled and has a pulse, having checked what being settled promises.
fn check_settled(scene: Scene, timed_line: Int?, edit rng: random.Rng) -> Bool {
  Scene { center, artwork, overlay, poses, delay } = scene
  spots = spots_of(poses)
  passage = Passage { first_ms: 0, spots, pressed_ms: 0 }
  setting = Setting { lag: right_lag(delay), timed_line }
  var is_settled = true
  pulses = scan(artwork, Solid(), overlay, passage, delay, setting, edit is_settled)
  if not is_settled { return false }
  for later in with_further_ink(artwork, center, edit rng) {
    expect pulses == latched(poses, overlay, setting, delay, later)
    expect pulses == latch_all(whole_screen.pulses(later, overlay, poses, delay), setting)
  }

  pulses is not none
}

test "a frame that's settled is the same with any further ink" (seed: Int) {
  var rng = random.new(seed)
  for _ in 0..20 {
    scene = random_scene(edit rng)
    timed_line = if rng.chance(0.5) { some(scene.center.y) } else { none }
    _ = check_settled(scene, timed_line, edit rng)
  }
}

test "so is one with a single blank row or column near the pen, wherever that is" {
  var rng = random.new(0), settled = 0
  center = Pixel { x: 100, y: each(63, 71) }
  overlay: Overlay = each(:dash(center), :cross(center), :flash(center.around(5, 5)))
  for gap in -14..=14 {
    var without_row = Artwork.new(), without_column = Artwork.new()
    for y in center.y - 24..=center.y + 24 {
      for x in center.x - 24..=center.x + 24 {
        if y != center.y + gap { without_row.draw(:dot(Pixel { x, y })) }
        if x != center.x + gap { without_column.draw(:dot(Pixel { x, y })) }
      }
    }

    for artwork in [without_row, without_column] {
      scene = Scene { center, artwork, overlay, poses: resting_at(center.center()), delay: 0 }
      if check_settled(scene, center.y, edit rng) { settled += 1 }
    }
  }

  // Those are the gaps beyond the pen's view.
  expect settled >= 12
}
