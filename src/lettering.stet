// Fits words into an outline, as large as they'll go.
// A size is the height of a capital, in millimetres.
part last_resort

import unicode
import ./alphabet
import ./geometry { Point, Rect, point }
import ./line_breaks { Word }
import ./typesetting { Line }

pub const smallest_size = 2.2

// How far ink keeps from the edge of the area that it was given.
pub const margin = 1.2

pub data PlacedLine { line: Line, origin: Point }

// It isn't even if the text only fits with some lines much longer than others.
pub type Lettering {
  pub readonly text: Text,
  pub readonly size: F64,
  pub readonly is_even: Bool,
  pub readonly lines: List<PlacedLine>,
}

pub fn PlacedLine.on_page(self, size: F64, box: Rect) -> Rect {
  scale = size / alphabet.baseline
  Rect {
    left: @origin.x + box.left * scale,
    top: @origin.y + box.top * scale,
    right: @origin.x + box.right * scale,
    bottom: @origin.y + box.bottom * scale,
  }
}

pub fn Lettering.line_count(self) -> Int { @lines.size }

// The space on the page that has all of a line's ink in it.
pub fn Lettering.ink(self, line: Int) -> Rect {
  require 0 <= line < @lines.size

  @lines[line].on_page(@size, @lines[line].line.ink)
}

pub fn Lettering.is_inside(self, area: [Point]) -> Bool {
  @lines.all(
    placed => geometry.encloses(area, placed.on_page(@size, placed.line.ink).outline(), margin)
  )
}

// Whether the words float in the middle of their area, or keep to its top or bottom edge.
pub type Rest = ceiling | middle | floor

fn height_of(lines: [Line], size: F64) -> F64 {
  var height = 0.0
  for line in lines { height += line.ink.height() * (size / alphabet.baseline) }
  height
}

// Where the top of some lines goes, if together they're `height` millimetres high.
fn top_of(height: F64, size: F64, room: Rect, rest: Rest) -> F64 {
  match rest {
    :ceiling => room.top + margin + size / 2.0
    :middle => room.center().y - height / 2.0
    :floor => room.bottom - margin - size / 8.0 - height
  }
}

// `outermost_box` works out the same for one line. Change both together, as a test compares them.
fn place(lines: [Line], size: F64, room: Rect, rest: Rest) -> List<PlacedLine> {
  scale = size / alphabet.baseline
  var placed = List<PlacedLine>(), y = top_of(height_of(lines, size), size, room, rest)
  for line in lines {
    origin = point(room.center().x - line.ink.center().x * scale, y - line.ink.top * scale)
    placed.push(PlacedLine { line, origin })
    y += line.ink.height() * scale
  }

  placed
}

// Where `place` puts a line's ink at the smallest size, if it's the furthest line from the edge
// that they rest on, and the others are `used` high. Lines in the middle count from the top.
fn outermost_box(ink: Rect, used: F64, room: Rect, rest: Rest) -> Rect {
  scale = smallest_size / alphabet.baseline
  top = top_of((used + ink.height()) * scale, smallest_size, room, rest)
    + if rest == :floor { 0.0 } else { used * scale }
  left = room.center().x - ink.width() * scale / 2.0
  Rect { left, top, right: left + ink.width() * scale, bottom: top + ink.height() * scale }
}

// Whether that line would pass `Lettering.is_inside`. If this disagreed with `place`, the last
// resort would refuse a text that has room.
fn has_place(ink: Rect, used: F64, area: [Point], room: Rect, rest: Rest) -> Bool {
  geometry.encloses(area, outermost_box(ink, used, room, rest).outline(), margin)
}

// The first of the layouts that fits, at the largest size at which any does.
fn largest_fit(
  text: Str,
  layouts: [List<Line>],
  is_even: Bool,
  area: [Point],
  largest: F64,
  rest: Rest,
) -> Lettering? {
  claim if result is some(fitted) {
    fitted.is_inside(area) and fitted.text == text and fitted.size >= 2.2
  }

  room = geometry.bounds([copy area])
  var size = largest
  while size >= smallest_size {
    for lines in layouts {
      if lines.any(line => line.ink.width() * size / alphabet.baseline > room.width()) { continue }
      if height_of(lines, size) > room.height() { continue }
      fitted = Lettering { text, size, is_even, lines: place(lines, size, room, rest) }
      if fitted.is_inside(area) { return fitted }
    }

    if size == smallest_size { break }
    size = max(size * 0.96, smallest_size)
  }

  none
}

// Whether the text would cover more than the whole area, even at the smallest size. This saves
// laying out a whole book, only to find that it doesn't fit. The margins make up for each line's
// last gap.
fn overflows(text: Str, area: [Point]) -> Bool {
  var left = geometry.area(area).abs() * (alphabet.baseline / smallest_size).powi(2)
  for word in unicode.words(text) {
    left -= typesetting.least_area(" ")
    for grapheme in unicode.graphemes(word) {
      left -= typesetting.least_area(grapheme)
      if left < 0.0 { return true }
    }
  }

  false
}

// Returns none if the text would be too small to read. `lead` is a name that the text begins with,
// which reads as it would by itself.
pub fn fit(
  text: Str,
  area: [Point],
  largest: F64,
  rest: Rest = :middle,
  lead: Str? = none,
) -> Lettering? {
  require if lead is some(name) { text.starts_with(name) }
  claim if result is some(fitted) { fitted.is_inside(area) }
  claim if result is some(fitted) { fitted.text == text and fitted.size >= 2.2 }

  if overflows(text, area) { return none }
  room = geometry.bounds([copy area])
  words = line_breaks.split_words(text, lead)
  most_lines = (room.height() / smallest_size).to_int_clamped(1, max(words.size, 1))
  even = List.filled_by(most_lines, index => line_breaks.balanced(words, index + 1))
  if largest_fit(text, even, is_even: true, area, largest, rest) is some(fitted) { return fitted }
  largest_fit(text, [try tightest(words, area, room, rest)], is_even: false, area, largest, rest)
}
