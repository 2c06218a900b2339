import ./replay { snapshot_of }

fn color_at(picture: [u8], x: Int, y: Int) -> Color { palette[picture[(y + 16) * 352 + x + 16]] }

fn pixels_in(picture: [u8], paint: Paint) -> List<Pixel> {
  var pixels = List<Pixel>()
  for at, index in picture {
    if palette[index] == paint.color { pixels.push(Pixel { x: at % 352 - 16, y: at / 352 - 16 }) }
  }

  pixels
}

// As WCAG has it, from 0 to 1. A change of a tenth counts as a flash.
fn luminance(color: Color) -> F64 {
  linear = color.map(value => ((F64(value) / 255.0 + 0.055) / 1.055).pow(2.4))
  0.2126 * linear[0] + 0.7152 * linear[1] + 0.0722 * linear[2]
}

const stroke = "wait 100\ndown\nmove 220 120 600\nup\n"

test "a picture has the earlier ink, the cross over that, and a lit ring over both" {
  picture = of_frame(snapshot_of(stroke, 880))
  expect picture.size == 352 * 272
  expect pixels_in(picture, :ink) == List.filled_by(38, x => Pixel { x: 160 + x, y: 120 })

  // The ring cuts each end of the flat arm, and of the upright's three columns.
  expect pixels_in(picture, :target).size == 45 + 3 * 44 - 8
  expect color_at(picture, 242, 120) == Paint.target.color
  expect color_at(picture, 221, 98) == Paint.target.color
  expect color_at(picture, 230, 120) == Paint.lit_ring.color
  expect pixels_in(picture, :ring).is_empty()
}

test "the ring is the rim of the pen's view, and is cut off at the tube's edge" {
  (x, y) = each((100, 50), (-20, -12), (340, 250), (2_000_000_000, -2_000_000_000))
  picture = of_frame(snapshot_of("cover\nmove {x} {y} 0\nwait 20", 0))
  var rim = List<Pixel>()
  for row in -16..256 {
    for column in -16..336 {
      distance = (F64(column - x).powi(2) + F64(row - y).powi(2)).sqrt()
      if 9.5 <= distance <= 10.5 { rim.push(Pixel { x: column, y: row }) }
    }
  }

  expect pixels_in(picture, :ring) == rim and pixels_in(picture, :lit_ring).is_empty()
  expect pixels_in(picture, :target) == List.filled_by(7, i => Pixel { x: 157 + i, y: 120 })
}

test "a flash of the whole screen changes every pixel, but hardly its brightness" {
  script = stroke + "move 900 900 0\nwait 200"
  (flashed, dark) = (of_frame(snapshot_of(script, 960)), of_frame(snapshot_of(script, 980)))
  expect pixels_in(dark, :ink).size == 61
    and pixels_in(flashed, :flashed_ink) == pixels_in(dark, :ink)
  for at in 0..dark.size {
    (on, off) = (palette[flashed[at]], palette[dark[at]])
    expect on != off and (luminance(on) - luminance(off)).abs() < 0.04
  }
}
