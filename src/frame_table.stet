// Writes the table of frames as CSV. Nearly every field is copied from a table of its texts.
import ./raster { fine, ms_per_frame }
import ./sheet { Ink, Sheet, Showing, State }

pub const header = "ms,showing,state,pen_x,pen_y,seen_x,seen_y,error,pressed,ink\n"

// A row whose fields all come from the tables fits in this, with what's written past its end.
const row_room = 128

const frames_per_second = 1000 / ms_per_frame

// Its buffer is kept from one use to the next.
pub type Rows { buffer: List<u8> = [], size: Size = 0 }

pub fn Rows.new() -> Rows { Rows {} }

pub fn Rows.bytes(self) -> [u8] { @buffer[..@size] }

pub fn Rows.clear(edit self) { @size = 0 }

pub fn Rows.add(edit self, sheet: Sheet) {
  var index = 0
  while index < sheet.samples.size {
    number = sheet.first_frame + index
    end = min(index + frames_per_second - number % frames_per_second, sheet.samples.size)
    if number >= frames_per_second { index = @add_listed(sheet, index, end) }
    if index < end {
      @add_any(sheet, index)
      index += 1
    }
  }
}

// Adds rows within one second, until one has a number that's not in the tables. Returns its index.
fn Rows.add_listed(edit self, sheet: Sheet, start: Int, end: Int) -> Int {
  number = sheet.first_frame + start
  seconds = Words.of("{number / frames_per_second}")
  first_fraction = number % frames_per_second - start
  @buffer.grow_to(@size + (end - start) * row_room, 0)

  var size = @size
  for index in start..end {
    sample = sheet.samples[index]
    is_sighted = sample.state is :tracked | :found
    (across, down) = (Int(sample.seen.x) - sample.pen.x, Int(sample.seen.y) - sample.pen.y)
    squared_error = across * across + down * down
    if not (is_listed(sample.pen.x) and is_listed(sample.pen.y))
        or is_sighted
          and not (is_listed(sample.seen.x)
            and is_listed(sample.seen.y)
            and squared_error < errors.size) {
      @size = size
      return index
    }

    edit row = @buffer[size..][..row_room]
    var at = put_words(edit row, 0, seconds)
    at = put(edit row, at, fractions[first_fraction + index])
    at = put_words(edit row, at, labels[Int(sample.showing) * State.all.size + Int(sample.state)])
    at = put(edit row, at, places[sample.pen.x - least_place])
    at = put(edit row, at, places[sample.pen.y - least_place])
    if is_sighted {
      at = put(edit row, at, places[sample.seen.x - least_place])
      at = put(edit row, at, places[sample.seen.y - least_place])
      at = put(edit row, at, errors[squared_error])
    } else {
      at = put(edit row, at, unsighted)
    }

    size += put(edit row, at, endings[Int(sample.is_tip_held) * Ink.all.size + Int(sample.ink)])
  }

  @size = size
  end
}

fn Rows.add_any(edit self, sheet: Sheet, index: Int) {
  sample = sheet.samples[index]
  (pen, seen) = (sheet.pen(index), sample.seen.point())
  sighting = if sample.state is :tracked | :found {
    "{place(seen.x)}{place(seen.y)}{error(seen.distance_to(pen))}"
  } else {
    ",,"
  }

  ms = (sheet.first_frame + index) * ms_per_frame
  row = "{ms}{label(sample.showing, sample.state)}{place(pen.x)}{place(pen.y)}{sighting}{ending(sample.is_tip_held, sample.ink)}"
  @buffer.grow_to(@size + row.size, 0)
  @buffer[@size..][..row.size].copy_from(row.bytes)
  @size += row.size
}

// Writes one of a Point's coordinates.
pub fn in_pixels(steps: Int) -> Text { "{F64(steps) / F64(fine)}" }

fn label(showing: Showing, state: State) -> Text { ",{showing.name},{state.name}," }
fn place(steps: Int) -> Text { "{in_pixels(steps)}," }
fn error(pixels: F64) -> Text { pixels.to_fixed(2) }

fn ending(is_tip_held: Bool, ink: Ink) -> Text {
  ",{Int(is_tip_held)},{if ink is :blank { "" } else { ink.name }}\n"
}

// From 99 pixels before the artwork, a place's text fits in a word.
const least_place = -99 * fine
const places: List<u64> = List.filled_by(768 * fine, index => word(place(least_place + index)))

inline fn is_listed(steps: Int) -> Bool { 0 <= steps - least_place < places.size }

// By the square of the error, in a Point's steps.
const errors: List<u64> =
  List.filled_by(1024, squared => word(error(F64(squared).sqrt() / F64(fine))))

const unsighted = word(",,")

const fractions: List<u64> =
  List.filled_by(frames_per_second, frame => word((frame * ms_per_frame).zero_pad(3)))

const labels: List<Words> =
  Showing.all.flat_map(showing => State.all.map(state => Words.of(label(showing, state))))

const endings: List<u64> =
  [false, true].flat_map(is_held => Ink.all.map(ink => word(ending(is_held, ink))))

// Returns up to eight bytes as a number, with the first lowest.
fn word(text: [u8]) -> u64 {
  require text.size <= 8

  text.load_le64_padded()
}

// Writes a word, and returns where its text ends.
inline fn put(edit row: [u8], at: Int, text: u64) -> Int {
  row.store_le64(at, text)
  at + (text.bit_width() + 7) / 8
}

// A text of up to 24 bytes.
data Words { words: [u64; 3], size: Int where 0 <= it <= 24 }

fn Words.of(text: [u8]) -> Words {
  var words = [u64(0); 3]
  for at in 0..text.size by 8 { words[at / 8] = word(text[at..min(at + 8, text.size)]) }
  Words { words, size: text.size }
}

inline fn put_words(edit row: [u8], at: Int, text: Words) -> Int {
  for index in 0..3 { row.store_le64(at + 8 * index, text.words[index]) }
  at + text.size
}
