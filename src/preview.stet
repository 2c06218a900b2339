// Shows the artwork in a terminal, at half size, in 80 columns of Braille characters.
import ./artwork { Artwork }
import ./raster { Pixel, height, width }

// A character has 2 by 4 dots, and a dot stands for 2 by 2 pixels.
const cell_width = 4
const cell_height = 8

// Unicode's bit for each dot, by row and column.
const dot_bits: [[u32; 2]; 4] = [[0x01, 0x08], [0x02, 0x10], [0x04, 0x20], [0x40, 0x80]]
const blank_braille: u32 = 0x2800

pub fn preview(artwork: Artwork) -> Text {
  rule = "─".repeat(width / cell_width)
  var text = "{rule}\n"
  for top in 0..height by cell_height {
    var line = ""
    for left in 0..width by cell_width { line.push_char(cell(artwork, left, top)) }
    text += "{line.trim_end()}\n"
  }

  "{text}{rule}\n"
}

fn cell(artwork: Artwork, left: Int, top: Int) -> Char {
  var dots = u32(0)
  for y in 0..cell_height {
    for x in 0..cell_width {
      if artwork.has_ink(Pixel { x: left + x, y: top + y }) { dots |= dot_bits[y / 2][x / 2] }
    }
  }

  if dots == 0 {
    ' '
  } else {
    Char.of(blank_braille + dots) else panic("Braille has 256 patterns")
  }
}

test "ink shows in the right cells, out to the last corner" {
  var artwork = Artwork()
  artwork.draw(:line(Pixel { x: 4, y: 0 }, Pixel { x: 11, y: 7 }))
  artwork.draw(:dot(Pixel { x: 319, y: 239 }))
  text = preview(artwork)
  lines = text.lines()
  expect lines.size == 32 and lines[1] == " ⠑⢄" and lines[2] == ""
  expect lines[30] == " ".repeat(79) + "⢀"
}
