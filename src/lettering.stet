// Fits words into an outline, as large as they'll go, and writes them.
//
// A line is set in the alphabet's units, where a capital is 10 high. Sizes elsewhere are the height
// of a capital in millimetres.
part last_resort

import unicode
import ./alphabet
import ./bidi { Depth, Flow }
import ./font
import ./geometry { Point, Rect, point }
import ./pen { Ink, Pen, wobble }
import ./picture { Mark }
import ./reading_order

pub const smallest_size = 2.2

// How far ink keeps from the edge of the area that it was given.
pub const margin = 1.2

const letter_gap = 2.6
const word_gap = 4.2
const nib = 1.55
const bounce = 0.35

// How far ink can reach beyond a letter's ideal strokes.
const spread = nib / 2.0 + nib * wobble + bounce

// Strokes that are this far apart have paper between them, unless the hand shakes its worst.
const least_gap = 2.25

// Text that the felt-tip can't write is set in the viewer's own font, squeezed into `box`. Its
// marks may reach as far as `frame`.
data Typeset { text: Text, box: Rect, frame: Rect, flow: Flow }

// `ink` has everything in it, however the hand shakes.
data Line { letters: List<List<List<Point>>>, runs: List<Typeset>, ink: Rect }

fn is_unknown(grapheme: Str) -> Bool { grapheme != " " and alphabet.strokes(grapheme) is none }

// Unicode counts some symbols as letters, such as µ and ℹ, but gives them no script of their own.
type Kind = latin_letter | other_letter | no_letter

fn kind_of(grapheme: Str) -> Kind {
  letter = grapheme.chars.first_where(c => unicode.is_letter(c)) else return :no_letter
  match unicode.script(letter) {
    :latin => :latin_letter
    :common => :no_letter
    else => :other_letter
  }
}

// Says of each character whether it's set in the font. Scripts that join up or read from right to
// left have to stay whole, so the font also gets what lies between two of their letters.
fn set_in_font(graphemes: [Str]) -> List<Bool> {
  // A Latin letter is in the font only if the felt-tip doesn't know it, whatever is around it.
  claim result.size == graphemes.size
  claim every at in 0..graphemes.size {
    if kind_of(graphemes[at]) == :latin_letter { result[at] == is_unknown(graphemes[at]) }
  }

  var in_font = graphemes.map(grapheme => is_unknown(grapheme)), previous: Int? = none
  for at, grapheme in graphemes {
    invariant if previous is some(start) {
      0 <= start < at and every i in start..at { kind_of(graphemes[i]) != :latin_letter }
    }

    match kind_of(grapheme) {
      :latin_letter => previous = none
      :other_letter => {
        for between in (previous else at)..at { in_font[between] = true }
        previous = at
      }
      :no_letter => if grapheme == " " and 0 < at < graphemes.size - 1 {
        // A space doesn't split a run, so an Arabic name keeps its Arabic digits on its left.
        in_font[at] = in_font[at - 1] and in_font[at + 1]
      }
    }
  }

  in_font
}

// A letter of the felt-tip, a run of the font that all goes one way, or a space.
type Shape = letter(List<List<Point>>) | run(Text) | space
data Piece { shape: Shape, depth: Depth }

// A typed line or a part of one, with the flow of that whole line and each character's depth in it.
data Phrase { text: Text, depths: List<Depth>, flow: Flow }

fn phrase_of(line: Str) -> Phrase {
  flow = reading_order.flow_of(line)
  Phrase { text: line, depths: reading_order.depths(unicode.graphemes(line).list(), flow), flow }
}

// The room that the font has for a narrow character.
const font_cell = Rect { left: 0.0, top: -4.0, right: 6.8, bottom: 14.0 }

fn run_width(run: Str) -> F64 { font_cell.right * F64(max(unicode.display_width(run), 1)) }

fn run_box(run: Str, left: F64) -> Rect { Rect { ..font_cell, left, right: left + run_width(run) } }

// How much room its marks need on each side of a run.
fn side_room(run: Str) -> F64 { -font.frame(run, run_box(run, 0.0)).left }

// A space at either end isn't part of the run.
fn add_run(edit pieces: List<Piece>, graphemes: [Str], depth: Depth) {
  start = if graphemes.first() == " " { 1 } else { 0 }
  end = if graphemes[start..].last() == " " { graphemes.size - 1 } else { graphemes.size }
  if start > 0 { pieces.push(Piece { shape: :space, depth }) }
  if start < end {
    pieces.push(Piece { shape: :run(graphemes[start..end].join("")), depth })
  }

  if end < graphemes.size { pieces.push(Piece { shape: :space, depth }) }
}

// They're in the order that they were typed.
fn pieces_of(phrase: Phrase) -> List<Piece> {
  graphemes = unicode.graphemes(phrase.text).list()
  in_font = set_in_font(graphemes)
  depths = phrase.depths
  run_depths = reading_order.run_depths(graphemes, in_font, depths, phrase.flow)
  var pieces = List<Piece>()
  for stretch in List
      .filled_by(graphemes.size, at => at)
      .chunks_by(at => (in_font[at], run_depths[at])) {
    (start, end, depth) = (stretch[0], stretch[0] + stretch.size, run_depths[stretch[0]])
    if not in_font[start] {
      for grapheme in graphemes[start..end] {
        strokes = alphabet.strokes(reading_order.facing(grapheme, depth))
        pieces.push(Piece { shape: strokes.map(paths => Shape.letter(paths)) else :space, depth })
      }
    } else if reading_order.is_shown_right(
      graphemes[start..end],
      depths[start..end],
      bidi.flow_at(depth),
    ) {
      add_run(edit pieces, graphemes[start..end], depth)
    } else {
      for part in stretch.chunks_by(
        at => (depths[at], reading_order.turns_neighbors(graphemes[at]))
      ) {
        add_run(edit pieces, graphemes[part[0]..part[0] + part.size], depths[part[0]])
      }
    }
  }

  pieces
}

// Whether two letters could run together, if the second starts `apart` to the right of the first.
fn would_touch(first: [List<Point>], second: [List<Point>], apart: F64) -> Bool {
  placed = geometry.moved(second, point(apart, 0.0))
  geometry.comes_near(first, placed, least_gap) or geometry.comes_near(placed, first, least_gap)
}

// Where each piece starts along the line.
fn lefts_of(pieces: [Piece]) -> List<F64> {
  var lefts = List.filled(pieces.size, 0.0), x = 0.0, previous: Int? = none
  for at in bidi.from_left(pieces.map(piece => piece.depth)) {
    // An accent can be wider than its letter, as in ĩ, which then has to keep off what's before it.
    if pieces[at].shape is :letter(strokes) and previous is some(before) {
      overhang = -geometry.bounds(strokes).left
      match pieces[before].shape {
        :run(_) => x += max(overhang + spread - letter_gap, 0.0)
        :letter(other) => if letter_gap - overhang < least_gap
            and would_touch(other, strokes, x - lefts[before]) {
          x += overhang
        }
        :space => {}
      }
    }

    lefts[at] = x
    previous = at
    x += match pieces[at].shape {
      :letter(strokes) => geometry.bounds(strokes).right + letter_gap
      :run(run) => run_width(run) + 2.0 * side_room(run) + letter_gap
      :space => word_gap
    }
  }

  lefts
}

fn set_line(phrase: Phrase) -> Line {
  pieces = pieces_of(phrase)
  var letters = List<List<List<Point>>>(), runs = List<Typeset>()
  for at, left in lefts_of(pieces) {
    match pieces[at].shape {
      :letter(strokes) => letters.push(geometry.moved(strokes, point(left, 0.0)))
      :run(run) => {
        box = run_box(run, left + side_room(run))
        flow = bidi.flow_at(pieces[at].depth)
        runs.push(Typeset { text: run, box, frame: font.frame(run, box), flow })
      }
      :space => {}
    }
  }

  var extent = letters.flat_map(strokes => strokes)
  extent.push([point(0.0, 0.0), point(0.0, alphabet.baseline)])
  for typeset in runs { extent.push(typeset.frame.outline()) }
  Line { letters, runs, ink: geometry.bounds(extent).grown(spread) }
}

// How wide the text is on one line, in the alphabet's units.
pub fn width(text: Str) -> F64 { set_line(phrase_of(text)).ink.width() }

// A piece of text that isn't broken across lines.
data Word { phrase: Phrase, width: F64, starts_line: Bool }

// Such a mark keeps to the word before it.
fn is_closing(grapheme: Str) -> Bool {
  grapheme != "&" and grapheme.chars.all(c => unicode.category(c) == :other_punctuation)
}

// Korean and full-width Latin are as wide as Chinese, but they have spaces between their words.
fn needs_no_space(grapheme: Str) -> Bool {
  unicode.display_width(grapheme) == 2
    and not grapheme.chars.any(c => unicode.script(c) is :hangul | :latin)
}

// A line can break after a space, a hyphen, or a character of a script that has no spaces.
fn can_break(before: Str, rest: [Str]) -> Bool {
  require not rest.is_empty()

  // After a space, a mark opens a word, as in "#tag", unless it stands alone, as in "Bravo !".
  if before == " " {
    return not rest[..rest.find(" ") else rest.size].all(is_closing)
  }

  (before == "-" or needs_no_space(before)) and rest[0] != " " and not is_closing(rest[0])
}

fn split_line(text: Str, lead: Str) -> List<Word> {
  spaced = unicode.words(text).join(" ")
  graphemes = unicode.graphemes(spaced).list()
  flow = reading_order.flow_of(text)
  var depths = phrase_of(lead).depths
  depths.append(reading_order.depths(graphemes[depths.size..], flow))
  var phrases = List<Phrase>()
  for at, grapheme in graphemes {
    if at == 0 or can_break(graphemes[at - 1], graphemes[at..]) {
      phrases.push(Phrase { text: "", depths: [], flow })
    }

    edit phrase = phrases[phrases.size - 1]
    phrase.text.add(grapheme)
    phrase.depths.push(depths[at])
  }

  List.filled_by(phrases.size, i => Word {
    phrase: phrases[i],
    width: width(phrases[i].text),
    starts_line: i == 0,
  })
}

fn split_words(text: Str, lead: Str = "") -> List<Word> {
  var words = List<Word>()
  for at, line in text.lines() {
    words.append(split_line(line, if at == 0 { lead } else { "" }))
  }

  words
}

// The words of one written line, without the space after the last.
fn joined(words: [Word]) -> Phrase {
  text = words.map(word => word.phrase.text[..]).join("")
  var depths = words.flat_map(word => word.phrase.depths)
  depths.truncate(unicode.grapheme_count(text.trim()))
  Phrase { text: text.trim(), depths, flow: words[0].phrase.flow }
}

// Lines are evenly spaced, whether or not their letters have tails.
fn with_tail(ink: Rect, is_last: Bool) -> Rect {
  if is_last {
    ink
  } else {
    Rect { ..ink, bottom: max(ink.bottom, alphabet.tail + spread) }
  }
}

fn line_of(words: [Word], is_last: Bool) -> Line {
  var line = set_line(joined(words))
  line.ink = with_tail(line.ink, is_last)
  line
}

fn wrap(words: [Word], limit: F64) -> List<[Word]> {
  var lines = List<[Word]>(), start = 0, used = 0.0
  for at, word in words {
    if at > 0 and (word.starts_line or used + word.width > limit) {
      lines.push(words[start..at])
      start = at
      used = 0.0
    }

    used += word.width + word_gap
  }

  if not words.is_empty() { lines.push(words[start..]) }
  lines
}

// The most even way to break the words into `count` lines, or as near to that as they allow.
fn balanced(words: [Word], count: Int) -> List<Line> {
  var narrow = 0.0, wide = 1.0
  for word in words { wide += word.width + word_gap }
  for _ in 0..20 {
    middle = (narrow + wide) / 2.0
    if wrap(words, middle).size <= count { wide = middle } else { narrow = middle }
  }

  lines = wrap(words, wide)
  List.filled_by(lines.size, at => line_of(lines[at], is_last: at == lines.size - 1))
}

data PlacedLine { line: Line, origin: Point }

// It isn't even if the text only fits with some lines much longer than others.
pub type Lettering {
  pub readonly text: Text,
  pub readonly size: F64,
  pub readonly is_even: Bool,
  lines: List<PlacedLine>,
}

fn PlacedLine.on_page(self, size: F64, box: Rect) -> Rect {
  scale = size / alphabet.baseline
  Rect {
    left: @origin.x + box.left * scale,
    top: @origin.y + box.top * scale,
    right: @origin.x + box.right * scale,
    bottom: @origin.y + box.bottom * scale,
  }
}

pub fn Lettering.line_count(self) -> Int { @lines.size }

// The space on the page that has all of a line's ink in it.
pub fn Lettering.ink(self, line: Int) -> Rect {
  require 0 <= line < @lines.size

  @lines[line].on_page(@size, @lines[line].line.ink)
}

pub fn Lettering.is_inside(self, area: [Point]) -> Bool {
  @lines.all(
    placed => geometry.encloses(area, placed.on_page(@size, placed.line.ink).outline(), margin)
  )
}

// Whether the words float in the middle of their area, or keep to its top or bottom edge.
pub type Rest = ceiling | middle | floor

fn height_of(lines: [Line], size: F64) -> F64 {
  var height = 0.0
  for line in lines { height += line.ink.height() * (size / alphabet.baseline) }
  height
}

// Where the top of some lines goes, if together they're `height` millimetres high.
fn top_of(height: F64, size: F64, room: Rect, rest: Rest) -> F64 {
  match rest {
    :ceiling => room.top + margin + size / 2.0
    :middle => room.center().y - height / 2.0
    :floor => room.bottom - margin - size / 8.0 - height
  }
}

fn place(lines: [Line], size: F64, room: Rect, rest: Rest) -> List<PlacedLine> {
  scale = size / alphabet.baseline
  var placed = List<PlacedLine>(), y = top_of(height_of(lines, size), size, room, rest)
  for line in lines {
    origin = point(room.center().x - line.ink.center().x * scale, y - line.ink.top * scale)
    placed.push(PlacedLine { line, origin })
    y += line.ink.height() * scale
  }

  placed
}

// The first of the layouts that fits, at the largest size at which any does.
fn largest_fit(
  text: Str,
  layouts: [List<Line>],
  is_even: Bool,
  area: [Point],
  largest: F64,
  rest: Rest,
) -> Lettering? {
  claim if result is some(fitted) {
    fitted.is_inside(area) and fitted.text == text and fitted.size >= 2.2
  }

  room = geometry.bounds([copy area])
  var size = largest
  while size >= smallest_size {
    for lines in layouts {
      if lines.any(line => line.ink.width() * size / alphabet.baseline > room.width()) { continue }
      if height_of(lines, size) > room.height() { continue }
      fitted = Lettering { text, size, is_even, lines: place(lines, size, room, rest) }
      if fitted.is_inside(area) { return fitted }
    }

    if size == smallest_size { break }
    size = max(size * 0.96, smallest_size)
  }

  none
}

// Returns none if the text would be too small to read. `lead` is a name that the text begins with,
// which reads as it would by itself.
pub fn fit(
  text: Str,
  area: [Point],
  largest: F64,
  rest: Rest = :middle,
  lead: Str = "",
) -> Lettering? {
  require text.starts_with(lead)
  claim if result is some(fitted) { fitted.is_inside(area) }
  claim if result is some(fitted) { fitted.text == text and fitted.size >= 2.2 }

  if overflows(text, area) { return none }
  room = geometry.bounds([copy area])
  words = split_words(text, lead)
  most_lines = (room.height() / smallest_size).to_int_clamped(1, max(words.size, 1))
  even = List.filled_by(most_lines, index => balanced(words, index + 1))
  if largest_fit(text, even, is_even: true, area, largest, rest) is some(fitted) { return fitted }
  largest_fit(text, [try tightest(words, area, room, rest)], is_even: false, area, largest, rest)
}

pub fn write(edit pen: Pen, lettering: Lettering, ink: Ink) {
  scale = lettering.size / alphabet.baseline
  start = pen.picture.size
  for placed in lettering.lines {
    var paths = List<List<Point>>()
    for strokes in placed.line.letters {
      origin = placed.origin.plus(point(0.0, pen.between(-bounce, bounce) * scale))
      paths.append(strokes.map(stroke => stroke.map(spot => origin.plus(spot.times(scale)))))
    }

    if not paths.is_empty() { pen.lines(paths, ink.color(), nib * scale, opacity: 1.0) }
    for run in placed.line.runs {
      box = placed.on_page(lettering.size, run.box)
      frame = placed.on_page(lettering.size, run.frame)
      pen.picture.push(:typeset(run.text, box, frame, ink.color(), run.flow))
    }
  }

  marks = pen.picture.split_off(start)
  pen.picture.push(Mark.words(lettering.text.replace("\n", " "), marks))
}
