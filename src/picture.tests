import ./replay { snapshot_of }

fn color_at(picture: [u8], x: Int, y: Int) -> Color { palette[picture[(y + 16) * 352 + x + 16]] }

fn pixels_in(picture: [u8], color: Color) -> List<Pixel> {
  var pixels = List<Pixel>()
  for at, index in picture {
    if palette[index] == color { pixels.push(Pixel { x: at % 352 - 16, y: at / 352 - 16 }) }
  }

  pixels
}

// As WCAG has it, from 0 to 1. A change of a tenth counts as a flash.
fn luminance(color: Color) -> F64 {
  linear = color.map(value => ((F64(value) / 255.0 + 0.055) / 1.055).pow(2.4))
  0.2126 * linear[0] + 0.7152 * linear[1] + 0.0722 * linear[2]
}

const stroke = "wait 100\ndown\nmove 220 120 600\nup\n"

test "a picture has the earlier ink, the cross over that, and a lit ring over both" {
  picture = of_frame(snapshot_of(stroke, 880))
  expect picture.size == 352 * 272
  expect pixels_in(picture, Paint.ink.color)
    == List.filled_by(38, x => Pixel { x: 160 + x, y: 120 })

  // The ring cuts each end of the flat arm, and of the upright's three columns.
  expect pixels_in(picture, Paint.target.color).size == 45 + 3 * 44 - 8
  expect color_at(picture, 242, 120) == Paint.target.color
  expect color_at(picture, 221, 98) == Paint.target.color
  expect color_at(picture, 230, 120) == palette[lit_ring]
  expect pixels_in(picture, palette[ring]).is_empty()
}

test "the ring is the rim of the pen's view, and is cut off at the tube's edge" {
  (x, y) = each((100, 50), (-20, -12), (340, 250), (2_000_000_000, -2_000_000_000))
  picture = of_frame(snapshot_of("cover\nmove {x} {y} 0\nwait 20", 0))
  var rim = List<Pixel>()
  for row in -16..256 {
    for column in -16..336 {
      distance = (F64(column - x).powi(2) + F64(row - y).powi(2)).sqrt()
      if 9.5 <= distance <= 10.5 { rim.push(Pixel { x: column, y: row }) }
    }
  }

  expect pixels_in(picture, palette[ring]) == rim
    and pixels_in(picture, palette[lit_ring]).is_empty()
  expect pixels_in(picture, Paint.target.color)
    == List.filled_by(7, i => Pixel { x: 157 + i, y: 120 })
}

test "a flash of the whole screen changes every pixel, but hardly its brightness" {
  script = stroke + "move 900 900 0\nwait 200"
  (flashed, dark) = (of_frame(snapshot_of(script, 960)), of_frame(snapshot_of(script, 980)))
  expect pixels_in(dark, Paint.ink.color).size == 61
    and pixels_in(flashed, Paint.flashed_ink.color) == pixels_in(dark, Paint.ink.color)
  for at in 0..dark.size {
    (on, off) = (palette[flashed[at]], palette[dark[at]])
    expect on != off and (luminance(on) - luminance(off)).abs() < 0.04
  }
}

fn slow_pictures(snapshot: Snapshot) -> List<List<u8>> {
  var pictures = List<List<u8>>()
  each_millisecond(snapshot, picture => pictures.push(picture))
  pictures
}

test "in slow motion, the beam's line shows on dark glass, until it's below the tube" {
  pictures = slow_pictures(snapshot_of("wait 100\nmove 900 900 0\nwait 200", each(160, 180)))
  expect pictures.size == 20
  for ms, picture in pictures {
    line = List.filled_by(if ms < 17 { 352 } else { 0 }, x => Pixel { x: x - 16, y: 16 * ms - 1 })
    expect pixels_in(picture, palette[beam]) == line
  }
}

test "the millisecond's lines fade behind the beam, and the rest of the frame is faint" {
  // The pen has drawn down column 160, and is out of the way, on the cross or in a flash.
  drawn = "wait 100\nmove 160 20 500\ndown\nmove 160 220 900\nup\n"
  (script, x, paint): (Text, Int, Paint) = each(
    (drawn + "move 60 100 900\nwait 100", 160, :ink),
    (drawn + "move 60 100 900\ncover\nwait 100", 160, :flashed_ink),
    (drawn + "move 60 100 900\ncover\nwait 100", 200, :flash),
  )

  picture = slow_pictures(snapshot_of(script, 2660))[7]
  for y in 20..=220 {
    color = color_at(picture, x, y)
    if 96 <= y <= 111 {
      expect luminance(color) > luminance(color_at(picture, x, y - 1))
    } else {
      expect color == paint.faint and luminance(color) < luminance(paint.color) / 2.0
    }
  }
}

test "the ring lights as late as the pulses reach the latch" {
  // Rows 111 to 129 make pulses, about 230 dots into lines 127 to 145.
  (delay, lit): (Int, List<Int>) = each((0, [7, 8, 9]), (300, [8, 9]), (20_000, [10, 11]))
  for ms, picture in slow_pictures(snapshot_of("wait 200", 100, delay)) {
    expect color_at(picture, 166, 128) == palette[if lit.has(ms) { lit_ring } else { ring }]
  }
}

test "the ring follows the hand through the frame, even while it's covered" {
  script = "wait 100\ncover\nwait 5\nmove 50 60 0\nwait 15"
  for ms, picture in slow_pictures(snapshot_of(script, 100)) {
    expect (color_at(picture, 170, 120) == palette[ring]) == (ms < 5)
    expect (color_at(picture, 60, 60) == palette[ring]) == (ms >= 5)
  }
}
