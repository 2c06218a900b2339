// Explains one frame in words, with a close-up of the glass around the pen.
import ./artwork { Mark }
import ./frame_table { in_pixels }
import ./overlay { Overlay }
import ./pen { view_radius, view_reach, view_size }
import ./raster { Pixel, Point, time_text }
import ./replay { Snapshot }
import ./sighting

// A row's number takes at least this many columns, and each of its pixels takes two.
const label_width = 4
const close_up_width = label_width + 2 * view_size

pub fn explain(snapshot: Snapshot) -> Text {
  grip = if snapshot.frame.is_tip_held { "pressed" } else { "lifted" }
  cover = if snapshot.poses.any(pose => pose.is_covered) { ", covered" } else { "" }
  var text = "Frame    at {time_text(snapshot.number)}: {overlay_text(snapshot.frame.overlay)}\n"
  text += "Pen      at {point_text(snapshot.pen)}, {grip}{cover}\n"
  text += close_up(snapshot)
  text += "Result   {snapshot.state.name}"
  if snapshot.frame.contact is some(:tracked(seen) | :found(seen)) {
    text += " at {point_text(seen)}"
  }

  if snapshot.frame.mark is some(mark) { text += ", {mark_text(mark)}" }
  text + "\n"
}

// A pen that moved during the frame may have had pulses from other rows, which are added.
fn close_up(snapshot: Snapshot) -> Text {
  middle = snapshot.pen.nearest_pixel()
  view = middle.around(view_reach, view_reach)
  var rows = snapshot.signal.pulses.map(each => each.row)
  for y in view.top..=view.bottom { rows.push_unique(y) }

  // Far off the tube, the numbers are longer, and the pixels still have to line up.
  width = max(label_width, max("{view.top}".size, "{view.bottom}".size))
  var text = ""
  for y in rows.sorted() {
    var line = "{y}".pad_start(label_width)
    if view.top <= y <= view.bottom {
      line = line.pad_start(width)
      for x in view.left..=view.right { line += " {symbol(snapshot, middle, Pixel { x, y })}" }
    }

    line = "{line.pad_end(close_up_width)}  {pulse_text(snapshot, y) else ""}"
    text += "{line.trim_end()}\n"
  }

  text
}

fn symbol(snapshot: Snapshot, middle: Pixel, pixel: Pixel) -> Char {
  if snapshot.frame.overlay.parts().any(part => part.has(pixel)) { return '#' }
  if snapshot.artwork.has_ink(pixel) { return 'o' }
  (across, down) = (pixel.x - middle.x, pixel.y - middle.y)
  if across * across + down * down <= view_radius * view_radius { '.' } else { ' ' }
}

fn pulse_text(snapshot: Snapshot, row: Int) -> Text? {
  pulse = (try snapshot.signal.pulses.first_where(each => each.row == row)).pulse
  ticks = "{pulse.rise} to {pulse.fall}"
  if snapshot.lag is some(lag) and snapshot.signal.latched?.timed == pulse {
    "{ticks}, x = {in_pixels(sighting.column(pulse, lag))}"
  } else {
    ticks
  }
}

fn overlay_text(overlay: Overlay) -> Text {
  match overlay {
    :dark => "dark"
    :dash(center) => "dash at {pixel_text(center)}"
    :cross(center) => "cross at {pixel_text(center)}"
    :flash(area) => "flash from ({area.left}, {area.top}) to ({area.right}, {area.bottom})"
  }
}

fn mark_text(mark: Mark) -> Text {
  match mark {
    :dot(pixel) => "dot at {pixel_text(pixel)}"
    :line(from, to) => "line from {pixel_text(from)} to {pixel_text(to)}"
  }
}

fn pixel_text(pixel: Pixel) -> Text { "({pixel.x}, {pixel.y})" }
fn point_text(point: Point) -> Text { "({in_pixels(point.x)}, {in_pixels(point.y)})" }
