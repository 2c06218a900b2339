// The tube's geometry and timing, which every part of the cabinet shares.
//
// Everything runs on one dot clock of 7.168 MHz. In each tick the beam passes one pixel. A frame is
// 320 lines of 448 dots, and takes 20 ms. Pixels are named by their place in the artwork, so the
// border and the blanking above it and to its left have negative coordinates.

pub const dots_per_line = 448
pub const lines_per_frame = 320
pub const lines_per_ms = 16
pub const ms_per_frame = lines_per_frame / lines_per_ms

// The size of the artwork.
pub const width = 320
pub const height = 240

// The tube can light this many pixels around the artwork, so that a pen at the artwork's edge still
// has light in all of its view.
pub const border = 16

// The pixel that the beam would be at on a frame's first dot. It's blanked until the border.
pub const first_x = -64
pub const first_y = -border

// A Point has this many steps to a pixel.
pub const fine = 8

pub data Pixel { x: Int, y: Int }

// A place on the glass, in eighths of a pixel. A pixel's center is at a multiple of eight.
pub data Point { x: Int, y: Int }

// The pixels from one corner to the other, including both.
pub data Rectangle { left: Int, top: Int, right: Int, bottom: Int }

// Every pixel that the beam can light.
pub const tube = Rectangle {
  left: -border,
  top: -border,
  right: width + border - 1,
  bottom: height + border - 1,
}

// Returns how long so many frames take, which is when the next one starts.
pub fn time_text(frames: Int) -> Text {
  ms = frames * ms_per_frame
  "{ms / 1000}.{(ms % 1000 / 10).zero_pad(2)} s"
}

// Returns the tick of a frame at which the beam passes this pixel.
pub fn Pixel.dot(self) -> Int { (@y - first_y) * dots_per_line + (@x - first_x) }

pub fn Pixel.center(self) -> Point { Point { x: @x * fine, y: @y * fine } }

pub fn Point.nearest_pixel(self) -> Pixel {
  Pixel { x: (@x + fine / 2).floor_div(fine), y: (@y + fine / 2).floor_div(fine) }
}

// Whether this is that pixel, for claims.
pub spec fn Pixel.is_nearest_to(self, point: Point) -> Bool {
  -fine / 2 <= point.x - @x * fine < fine / 2 and -fine / 2 <= point.y - @y * fine < fine / 2
}

// Returns the square of the distance in a Point's steps, for points that are near the tube.
pub inline fn Point.squared_distance_to(self, other: Point) -> Int {
  (across, down) = (@x - other.x, @y - other.y)
  across * across + down * down
}

// Returns the distance in pixels.
pub fn Point.distance_to(self, other: Point) -> F64 {
  across = F64(@x - other.x)
  down = F64(@y - other.y)
  (across * across + down * down).sqrt() / F64(fine)
}

pub fn Rectangle.has(self, pixel: Pixel) -> Bool {
  @left <= pixel.x <= @right and @top <= pixel.y <= @bottom
}

pub inline fn Rectangle.is_empty(self) -> Bool { (@left > @right) | (@top > @bottom) }

pub inline fn Rectangle.overlap(self, other: Rectangle) -> Rectangle {
  Rectangle {
    left: max(@left, other.left),
    top: max(@top, other.top),
    right: min(@right, other.right),
    bottom: min(@bottom, other.bottom),
  }
}

// Returns the part that's in these rows, including both.
pub inline fn Rectangle.rows(self, top: Int, bottom: Int) -> Rectangle {
  Rectangle { ..self, top: max(@top, top), bottom: min(@bottom, bottom) }
}

// Returns a bit for each of its columns that `other` has too. It can be up to 31 wide.
pub inline fn Rectangle.bits_of(self, other: Rectangle) -> u32 {
  first = (other.left - @left).clamp(0, @right + 1 - @left)
  end = (other.right + 1 - @left).clamp(first, @right + 1 - @left)
  (u32(1) << end) - (u32(1) << first)
}

// Returns the rectangle that reaches this far from the pixel, each way.
pub inline fn Pixel.around(self, across: Int, down: Int) -> Rectangle {
  Rectangle { left: @x - across, top: @y - down, right: @x + across, bottom: @y + down }
}

expect Pixel { x: first_x, y: first_y }.dot() == 0
expect Pixel { x: 0, y: 0 }.dot() == 16 * 448 + 64
expect Point { x: -5, y: 4 }.nearest_pixel() == Pixel { x: -1, y: 1 }
expect Point { x: 0, y: 8 }.distance_to(Point { x: 24, y: 40 }) == 5.0
