import random
import ./zlib { inflated }

fn number(bytes: [u8], at: Int) -> Int { bytes.be32(at) else panic("the chunk is too short") }

// Plays a file as a viewer would, and returns each picture at its full size.
fn pictures_in(file: [u8]) -> List<List<u8>> {
  (width, height) = (number(file, 16), number(file, 20))
  var canvas = List.filled(width * height, u8(0xff)), pictures = List<List<u8>>()
  var at = 8, control = List<u8>(), numbered = 0, promised = 0
  while at < file.size {
    (name, contents) = (file[at + 4..at + 8].utf8_lossy(), file[at + 8..][..number(file, at)])
    at += 12 + contents.size
    if name == "fcTL" or name == "fdAT" {
      expect number(contents, 0) == numbered
      numbered += 1
    }

    if name == "acTL" { promised = number(contents, 0) }
    if name == "fcTL" { control = contents }
    if name != "IDAT" and name != "fdAT" { continue }

    expect (name == "IDAT") == pictures.is_empty()
    lines = inflated(contents[if name == "IDAT" { 0 } else { 4 }..])
    (across, down) = (number(control, 4), number(control, 8))
    (left, top) = (number(control, 12), number(control, 16))
    expect across > 0 and down > 0 and lines.size == (1 + across) * down
    for y in 0..down {
      line = lines[y * (1 + across)..][..1 + across]
      expect line[0] == 0
      canvas[(top + y) * width..][..width][left..left + across].copy_from(line[1..])
    }

    pictures.push(canvas)
  }

  expect pictures.size == promised
  pictures
}

test "each picture comes back at three times its size, however little has changed" (seed: Int) {
  var rng = random.new(seed)
  (width, height) = (rng.between(1, 9), rng.between(1, 9))
  var animation = Animation(width, height, 20), picture = List.filled(width * height, u8(0))
  var file = animation.start([[0, 0, 0], [9, 9, 9], [255, 0, 0]], 12), expected = List<List<u8>>()
  for _ in 0..12 {
    for _ in 0..rng.below(4) { picture[rng.below(picture.size)] = u8(rng.below(3)) }
    file += animation.add(picture)
    expected.push(List.filled_by(9 * picture.size, at => {
      picture[at / (3 * width) / 3 * width + at % (3 * width) / 3]
    }))
  }

  expect pictures_in(file + png.end()) == expected
}

test "only the part that changed is saved" {
  var rng = random.new(0), animation = Animation(100, 100, 20)
  var picture = List.filled_by(100 * 100, _ => u8(rng.below(100)))
  expect animation.add(picture).size > 10_000
  picture[5050] = 200
  expect animation.add(picture).size < 80
}
