// Sets one line: chooses the felt-tip or the font for each character, and says where it stands.
// Lengths are in the alphabet's units, where a capital is 10 high.
import unicode
import ./alphabet
import ./bidi { Depth, Flow }
import ./font
import ./geometry { Point, Rect, point }
import ./pen { wobble }
import ./reading_order

const letter_gap = 2.6
pub const word_gap = 4.2
pub const nib = 1.55
pub const bounce = 0.35

// How far ink can reach beyond a letter's ideal strokes.
pub const spread = nib / 2.0 + nib * wobble + bounce

// Strokes that are this far apart have paper between them, unless the hand shakes its worst.
const least_gap = 2.25

// Text that the felt-tip can't write is set in the viewer's own font, squeezed into `box`. Its
// marks may reach as far as `frame`.
pub data Typeset { text: Text, box: Rect, frame: Rect, flow: Flow }

// `ink` has everything in it, however the hand shakes.
pub data Line { letters: List<List<List<Point>>>, runs: List<Typeset>, ink: Rect }

fn is_unknown(grapheme: Str) -> Bool { grapheme != " " and alphabet.strokes(grapheme) is none }

// Unicode counts some symbols as letters, such as µ and ℹ, but gives them no script of their own.
type Kind = latin_letter | other_letter | no_letter

fn kind_of(grapheme: Str) -> Kind {
  letter = grapheme.chars.first_where(c => unicode.is_letter(c)) else return :no_letter
  match unicode.script(letter) {
    :latin => :latin_letter
    :common => :no_letter
    else => :other_letter
  }
}

// Says of each character whether it's set in the font. Scripts that join up or read from right to
// left have to stay whole, so the font also gets what lies between two of their letters.
fn set_in_font(graphemes: [Str]) -> List<Bool> {
  // A Latin letter is in the font only if the felt-tip doesn't know it, whatever is around it.
  claim result.size == graphemes.size
  claim every at in 0..graphemes.size {
    if kind_of(graphemes[at]) == :latin_letter { result[at] == is_unknown(graphemes[at]) }
  }

  var in_font = graphemes.map(grapheme => is_unknown(grapheme)), previous: Int? = none
  for at, grapheme in graphemes {
    invariant if previous is some(start) {
      0 <= start < at and every i in start..at { kind_of(graphemes[i]) != :latin_letter }
    }

    match kind_of(grapheme) {
      :latin_letter => previous = none
      :other_letter => {
        for between in (previous else at)..at { in_font[between] = true }
        previous = at
      }
      :no_letter => if grapheme == " " and 0 < at < graphemes.size - 1 {
        // A space doesn't split a run, so an Arabic name keeps its Arabic digits on its left.
        in_font[at] = in_font[at - 1] and in_font[at + 1]
      }
    }
  }

  in_font
}

// A letter of the felt-tip, a run of the font that all goes one way, or a space.
type Shape = letter(List<List<Point>>) | run(Text) | space
data Piece { shape: Shape, depth: Depth }

// A typed line or a part of one, with the flow of that whole line and each character's depth in it.
pub data Phrase { text: Text, depths: List<Depth>, flow: Flow }

pub fn phrase_of(line: Str) -> Phrase {
  flow = reading_order.flow_of(line)
  Phrase { text: line, depths: reading_order.depths(unicode.graphemes(line).list(), flow), flow }
}

// The room that the font has for a narrow character.
const font_cell = Rect { left: 0.0, top: -4.0, right: 6.8, bottom: 14.0 }

fn run_width(run: Str) -> F64 { font_cell.right * F64(max(unicode.display_width(run), 1)) }

fn run_box(run: Str, left: F64) -> Rect { Rect { ..font_cell, left, right: left + run_width(run) } }

// How much room its marks need on each side of a run.
fn side_room(run: Str) -> F64 { -font.frame(run, run_box(run, 0.0)).left }

// A space at either end isn't part of the run.
fn add_run(edit pieces: List<Piece>, graphemes: [Str], depth: Depth) {
  start = if graphemes.first() == " " { 1 } else { 0 }
  end = if graphemes[start..].last() == " " { graphemes.size - 1 } else { graphemes.size }
  if start > 0 { pieces.push(Piece { shape: :space, depth }) }
  if start < end {
    pieces.push(Piece { shape: :run(graphemes[start..end].join("")), depth })
  }

  if end < graphemes.size { pieces.push(Piece { shape: :space, depth }) }
}

fn add_letters(edit pieces: List<Piece>, graphemes: [Str], depth: Depth) {
  for grapheme in graphemes {
    strokes = alphabet.strokes(reading_order.facing(grapheme, depth))
    pieces.push(Piece { shape: strokes.map(paths => Shape.letter(paths)) else :space, depth })
  }
}

// They're in the order that they were typed.
fn pieces_of(phrase: Phrase) -> List<Piece> {
  graphemes = unicode.graphemes(phrase.text).list()
  in_font = set_in_font(graphemes)
  var pieces = List<Piece>()
  for stretch in reading_order.stretches(graphemes, in_font, phrase.depths, phrase.flow) {
    if in_font[stretch.start] {
      add_run(edit pieces, graphemes[stretch.start..stretch.end], stretch.depth)
    } else {
      add_letters(edit pieces, graphemes[stretch.start..stretch.end], stretch.depth)
    }
  }

  pieces
}

// Whether two letters could run together, if the second starts `apart` to the right of the first.
fn would_touch(first: [List<Point>], second: [List<Point>], apart: F64) -> Bool {
  placed = geometry.moved(second, point(apart, 0.0))
  geometry.comes_near(first, placed, least_gap) or geometry.comes_near(placed, first, least_gap)
}

// Where each piece starts along the line. If you set anything closer, lower `least_room` to match.
fn lefts_of(pieces: [Piece]) -> List<F64> {
  var lefts = List.filled(pieces.size, 0.0), x = 0.0, previous: Int? = none
  for at in bidi.visual_order(pieces.map(piece => piece.depth)) {
    // An accent can be wider than its letter, as in ĩ, which then has to keep off what's before it.
    if pieces[at].shape is :letter(strokes) and previous is some(before) {
      overhang = -geometry.bounds(strokes).left
      match pieces[before].shape {
        :run(_) => x += max(overhang + spread - letter_gap, 0.0)
        :letter(other) => if letter_gap - overhang < least_gap
            and would_touch(other, strokes, x - lefts[before]) {
          x += overhang
        }
        :space => {}
      }
    }

    lefts[at] = x
    previous = at
    x += match pieces[at].shape {
      :letter(strokes) => geometry.bounds(strokes).right + letter_gap
      :run(run) => run_width(run) + 2.0 * side_room(run) + letter_gap
      :space => word_gap
    }
  }

  lefts
}

pub fn set_line(phrase: Phrase) -> Line {
  pieces = pieces_of(phrase)
  var letters = List<List<List<Point>>>(), runs = List<Typeset>()
  for at, left in lefts_of(pieces) {
    match pieces[at].shape {
      :letter(strokes) => letters.push(geometry.moved(strokes, point(left, 0.0)))
      :run(run) => {
        box = run_box(run, left + side_room(run))
        flow = bidi.flow_at(pieces[at].depth)
        runs.push(Typeset { text: run, box, frame: font.frame(run, box), flow })
      }
      :space => {}
    }
  }

  var extent = letters.flat_map(strokes => strokes)
  extent.push([point(0.0, 0.0), point(0.0, alphabet.baseline)])
  for typeset in runs { extent.push(typeset.frame.outline()) }
  Line { letters, runs, ink: geometry.bounds(extent).grown(spread) }
}

// How wide the text is on one line, in the alphabet's units.
pub fn width(text: Str) -> F64 { set_line(phrase_of(text)).ink.width() }

pub const no_room = Rect { left: 0.0, top: 0.0, right: 0.0, bottom: alphabet.baseline }

// The least room that a character takes on any line, with the gap after it. A digit or a mark may
// be in felt-tip or in the font, depending on the words around it.
//
// A text is refused by this without being set, so it must never exceed what `lefts_of` and
// `set_line` give. A test compares them.
fn least_room(grapheme: Str) -> Rect {
  if grapheme == " " { return Rect { ..no_room, right: word_gap } }
  strokes = alphabet.strokes(grapheme) else {
    right = font_cell.right * F64(unicode.display_width(grapheme.trim()))
    return Rect { ..font.frame(grapheme, font_cell), left: 0.0, right }
  }

  drawn = geometry.bounds(strokes)
  if kind_of(grapheme) == :latin_letter {
    beside(no_room, Rect { ..drawn, right: drawn.right + letter_gap })
  } else {
    Rect { ..no_room, right: min(drawn.right + letter_gap, font_cell.right) }
  }
}

pub fn beside(first: Rect, second: Rect) -> Rect {
  Rect {
    left: 0.0,
    top: min(first.top, second.top),
    right: first.right + second.right,
    bottom: max(first.bottom, second.bottom),
  }
}

// This is much quicker to add up than a line is to set.
pub fn least_room_for(word: Str) -> Rect {
  graphemes = unicode.graphemes(word).list()
  var room = no_room
  for grapheme in graphemes { room = beside(room, least_room(grapheme)) }

  // After the font, a space is either in the run or beyond a gap.
  if graphemes.last_items(2) is [last, " "] and is_unknown(last) { room.right += letter_gap }
  room
}

// The least that the ink of a line takes, if its words need this room. No gap follows the last.
pub fn least_ink(room: Rect) -> Rect {
  Rect { ..room, right: room.right - word_gap - letter_gap }.grown(spread)
}

// The least area that a character covers, with the gap after it.
pub fn least_area(grapheme: Str) -> F64 {
  room = least_room(grapheme)
  room.right * room.grown(spread).height()
}
