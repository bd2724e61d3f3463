// Fits words into an outline, as large as they'll go, and writes them.
// A size is the height of a capital, in millimetres.
part last_resort

import unicode
import ./alphabet
import ./geometry { Point, Rect, point }
import ./pen { Ink, Pen }
import ./picture { Mark }
import ./reading_order
import ./typesetting { Line, Phrase, bounce, nib, phrase_of, set_line, spread, word_gap }

pub const smallest_size = 2.2

// How far ink keeps from the edge of the area that it was given.
pub const margin = 1.2

// A piece of text that isn't broken across lines.
data Word { phrase: Phrase, width: F64, starts_line: Bool }

// Such a mark keeps to the word before it.
fn is_closing(grapheme: Str) -> Bool {
  grapheme != "&" and grapheme.chars.all(c => unicode.category(c) == :other_punctuation)
}

// Korean and full-width Latin are as wide as Chinese, but they have spaces between their words.
fn needs_no_space(grapheme: Str) -> Bool {
  unicode.display_width(grapheme) == 2
    and not grapheme.chars.any(c => unicode.script(c) is :hangul | :latin)
}

// A line can break after a space, a hyphen, or a character of a script that has no spaces.
fn can_break(before: Str, rest: [Str]) -> Bool {
  require not rest.is_empty()

  // After a space, a mark opens a word, as in "#tag", unless it stands alone, as in "Bravo !".
  if before == " " {
    return not rest[..rest.find(" ") else rest.size].all(is_closing)
  }

  (before == "-" or needs_no_space(before)) and rest[0] != " " and not is_closing(rest[0])
}

fn split_line(text: Str, lead: Str) -> List<Word> {
  spaced = unicode.words(text).join(" ")
  graphemes = unicode.graphemes(spaced).list()
  flow = reading_order.flow_of(text)
  var depths = phrase_of(lead).depths
  depths.append(reading_order.depths(graphemes[depths.size..], flow))
  var phrases = List<Phrase>()
  for at, grapheme in graphemes {
    if at == 0 or can_break(graphemes[at - 1], graphemes[at..]) {
      phrases.push(Phrase { text: "", depths: [], flow })
    }

    edit phrase = phrases[phrases.size - 1]
    phrase.text.add(grapheme)
    phrase.depths.push(depths[at])
  }

  List.filled_by(phrases.size, i => Word {
    phrase: phrases[i],
    width: typesetting.width(phrases[i].text),
    starts_line: i == 0,
  })
}

fn split_words(text: Str, lead: Str = "") -> List<Word> {
  var words = List<Word>()
  for at, line in text.lines() {
    words.append(split_line(line, if at == 0 { lead } else { "" }))
  }

  words
}

// The words of one written line, without the space after the last.
fn joined(words: [Word]) -> Phrase {
  text = words.map(word => word.phrase.text[..]).join("")
  var depths = words.flat_map(word => word.phrase.depths)
  depths.truncate(unicode.grapheme_count(text.trim()))
  Phrase { text: text.trim(), depths, flow: words[0].phrase.flow }
}

// Lines are evenly spaced, whether or not their letters have tails.
fn with_tail(ink: Rect, is_last: Bool) -> Rect {
  if is_last {
    ink
  } else {
    Rect { ..ink, bottom: max(ink.bottom, alphabet.tail + spread) }
  }
}

fn line_of(words: [Word], is_last: Bool) -> Line {
  var line = set_line(joined(words))
  line.ink = with_tail(line.ink, is_last)
  line
}

fn wrap(words: [Word], limit: F64) -> List<[Word]> {
  var lines = List<[Word]>(), start = 0, used = 0.0
  for at, word in words {
    if at > 0 and (word.starts_line or used + word.width > limit) {
      lines.push(words[start..at])
      start = at
      used = 0.0
    }

    used += word.width + word_gap
  }

  if not words.is_empty() { lines.push(words[start..]) }
  lines
}

// The most even way to break the words into `count` lines, or as near to that as they allow.
fn balanced(words: [Word], count: Int) -> List<Line> {
  var narrow = 0.0, wide = 1.0
  for word in words { wide += word.width + word_gap }
  for _ in 0..20 {
    middle = (narrow + wide) / 2.0
    if wrap(words, middle).size <= count { wide = middle } else { narrow = middle }
  }

  lines = wrap(words, wide)
  List.filled_by(lines.size, at => line_of(lines[at], is_last: at == lines.size - 1))
}

data PlacedLine { line: Line, origin: Point }

// It isn't even if the text only fits with some lines much longer than others.
pub type Lettering {
  pub readonly text: Text,
  pub readonly size: F64,
  pub readonly is_even: Bool,
  lines: List<PlacedLine>,
}

fn PlacedLine.on_page(self, size: F64, box: Rect) -> Rect {
  scale = size / alphabet.baseline
  Rect {
    left: @origin.x + box.left * scale,
    top: @origin.y + box.top * scale,
    right: @origin.x + box.right * scale,
    bottom: @origin.y + box.bottom * scale,
  }
}

pub fn Lettering.line_count(self) -> Int { @lines.size }

// The space on the page that has all of a line's ink in it.
pub fn Lettering.ink(self, line: Int) -> Rect {
  require 0 <= line < @lines.size

  @lines[line].on_page(@size, @lines[line].line.ink)
}

pub fn Lettering.is_inside(self, area: [Point]) -> Bool {
  @lines.all(
    placed => geometry.encloses(area, placed.on_page(@size, placed.line.ink).outline(), margin)
  )
}

// Whether the words float in the middle of their area, or keep to its top or bottom edge.
pub type Rest = ceiling | middle | floor

fn height_of(lines: [Line], size: F64) -> F64 {
  var height = 0.0
  for line in lines { height += line.ink.height() * (size / alphabet.baseline) }
  height
}

// Where the top of some lines goes, if together they're `height` millimetres high.
fn top_of(height: F64, size: F64, room: Rect, rest: Rest) -> F64 {
  match rest {
    :ceiling => room.top + margin + size / 2.0
    :middle => room.center().y - height / 2.0
    :floor => room.bottom - margin - size / 8.0 - height
  }
}

fn place(lines: [Line], size: F64, room: Rect, rest: Rest) -> List<PlacedLine> {
  scale = size / alphabet.baseline
  var placed = List<PlacedLine>(), y = top_of(height_of(lines, size), size, room, rest)
  for line in lines {
    origin = point(room.center().x - line.ink.center().x * scale, y - line.ink.top * scale)
    placed.push(PlacedLine { line, origin })
    y += line.ink.height() * scale
  }

  placed
}

// The first of the layouts that fits, at the largest size at which any does.
fn largest_fit(
  text: Str,
  layouts: [List<Line>],
  is_even: Bool,
  area: [Point],
  largest: F64,
  rest: Rest,
) -> Lettering? {
  claim if result is some(fitted) {
    fitted.is_inside(area) and fitted.text == text and fitted.size >= 2.2
  }

  room = geometry.bounds([copy area])
  var size = largest
  while size >= smallest_size {
    for lines in layouts {
      if lines.any(line => line.ink.width() * size / alphabet.baseline > room.width()) { continue }
      if height_of(lines, size) > room.height() { continue }
      fitted = Lettering { text, size, is_even, lines: place(lines, size, room, rest) }
      if fitted.is_inside(area) { return fitted }
    }

    if size == smallest_size { break }
    size = max(size * 0.96, smallest_size)
  }

  none
}

// Returns none if the text would be too small to read. `lead` is a name that the text begins with,
// which reads as it would by itself.
pub fn fit(
  text: Str,
  area: [Point],
  largest: F64,
  rest: Rest = :middle,
  lead: Str = "",
) -> Lettering? {
  require text.starts_with(lead)
  claim if result is some(fitted) { fitted.is_inside(area) }
  claim if result is some(fitted) { fitted.text == text and fitted.size >= 2.2 }

  if overflows(text, area) { return none }
  room = geometry.bounds([copy area])
  words = split_words(text, lead)
  most_lines = (room.height() / smallest_size).to_int_clamped(1, max(words.size, 1))
  even = List.filled_by(most_lines, index => balanced(words, index + 1))
  if largest_fit(text, even, is_even: true, area, largest, rest) is some(fitted) { return fitted }
  largest_fit(text, [try tightest(words, area, room, rest)], is_even: false, area, largest, rest)
}

pub fn write(edit pen: Pen, lettering: Lettering, ink: Ink) {
  scale = lettering.size / alphabet.baseline
  start = pen.picture.size
  for placed in lettering.lines {
    var paths = List<List<Point>>()
    for strokes in placed.line.letters {
      origin = placed.origin.plus(point(0.0, pen.between(-bounce, bounce) * scale))
      paths.append(strokes.map(stroke => stroke.map(spot => origin.plus(spot.times(scale)))))
    }

    if not paths.is_empty() { pen.lines(paths, ink.color(), nib * scale, opacity: 1.0) }
    for run in placed.line.runs {
      box = placed.on_page(lettering.size, run.box)
      frame = placed.on_page(lettering.size, run.frame)
      pen.picture.push(:typeset(run.text, box, frame, ink.color(), run.flow))
    }
  }

  marks = pen.picture.split_off(start)
  pen.picture.push(Mark.words(lettering.text.replace("\n", " "), marks))
}
