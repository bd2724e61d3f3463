// Reads a text from printed ink, by the shape and the place of every stroke, and never by its
// label. `typed` is always the whole text that was given to be written.
//
// Lengths are in the alphabet's units, where a capital is 10 high, unless they're on the page.
import random
import unicode
import ./alphabet
import ./geometry { Point, Rect, point }
import ./handwriting
import ./lettering { Lettering }
import ./pen { Pen }
import ./picture { Page }
import ./printout { Printout, Setting, Words }
import ./svg

const nib = 1.55

// A letter, or a run of the font. It starts at `left`, though an accent may reach `overhang`
// further back, and `on_page` has all of its ink.
data Found { left: F64, overhang: F64 = 0.0, right: F64, baseline: F64, on_page: Rect }

fn distance_to_side(spot: Point, from: Point, to: Point) -> F64 {
  along = to.minus(from)
  share = spot.minus(from).dot(along) / max(along.dot(along), 1e-12)
  spot.distance(from.toward(to, share.clamp(0.0, 1.0)))
}

// How far the spot is from the middle of the nearest stroke.
pub fn distance_to(strokes: [List<Point>], spot: Point) -> F64 {
  var nearest = F64.infinity()
  for path in strokes {
    for i in 1..path.size {
      nearest = min(nearest, distance_to_side(spot, path[i - 1], path[i]))
    }
  }

  nearest
}

fn follows(path: [Point], other: [Point], within: F64) -> Bool {
  path.all(spot => any i in 1..other.size {
    distance_to_side(spot, other[i - 1], other[i]) <= within
  })
}

fn landmarks(path: List<Point>) -> List<Point> {
  box = geometry.bounds([path])
  [path[0], path[path.size - 1], point(box.left, box.top), point(box.right, box.bottom)]
}

// Where the letter's origin is, if these strokes are its own in an unsteady hand. A stroke may
// stray by half a unit each way, and the printed width of the nib gives the scale to 1.5%.
fn origin_of(ideal: [List<Point>], drawn: [List<Point>]) -> Point? {
  size = geometry.bounds(ideal)
  slack = 1.0 + 0.015 * max(size.width(), size.height())
  (expected, seen) =
    (ideal.flat_map(path => landmarks(path)), drawn.flat_map(path => landmarks(path)))
  shifts = geometry.bounds([List.filled_by(seen.size, i => seen[i].minus(expected[i]))])
  if max(shifts.width(), shifts.height()) > slack { return none }
  for i, path in drawn {
    moved = path.map(spot => spot.minus(shifts.center()))
    if not (follows(moved, ideal[i], slack) and follows(ideal[i], moved, slack)) { return none }
  }

  shifts.center()
}

fn letter_in(strokes: [(List<Point>, F64)], ideal: [List<Point>]) -> Found? {
  if strokes.size < ideal.size { return none }
  (paths, spread) = (strokes[..ideal.size].map(((path, _)) => path), strokes[0].1)
  origin = try origin_of(ideal, paths.map(path => path.map(spot => spot.times(nib / 2.0 / spread))))
  Found {
    left: origin.x,
    overhang: -geometry.bounds(ideal).left,
    right: origin.x + geometry.bounds(ideal).right,
    baseline: origin.y + 10.0,
    on_page: geometry.bounds(paths).grown(spread),
  }
}

// A bracket that faces the other way.
fn turned_in(strokes: [(List<Point>, F64)], grapheme: Str) -> Found? {
  letter_in(strokes, try alphabet.strokes(grapheme.chars.map(c => "{mirrored(c)}").join("")))
}

// The font is 12.6 units high, and stands 0.32 above the felt-tip's baseline.
fn scale_of(setting: Setting) -> F64 { setting.font_size / 12.6 }

fn run_in(box: Rect, setting: Setting, scale: F64) -> Found {
  Found {
    left: box.left / scale,
    right: box.right / scale,
    baseline: (box.top + setting.drop) / scale + 0.32,
    on_page: box,
  }
}

// A letter or a run, with what it was read as, and the character that was typed before it.
data Written { found: Found, read_as: Text, before: Text }

fn Written.follows_space(self) -> Bool { @before == " " }

// Whether `next` stands a space after `last`, or just after it. It's none if it does neither.
fn is_spaced(last: Found, next: Found) -> Bool? {
  gap = next.left - last.right
  if 5.5 < gap < 8.0 {
    true
  } else if 1.4 < gap < max(4.5, 3.4 + next.overhang) {
    false
  } else {
    none
  }
}

fn is_in_typed_order(line: [Written]) -> Bool {
  every i in 1..line.size {
    is_spaced(line[i - 1].found, line[i].found) == line[i].follows_space()
  }
}

// Among Hebrew or Arabic, this asks for the right gaps, and that Latin words go from left to right.
// `seen_lines` gives the whole order.
fn is_in_mixed_order(line: [Written]) -> Bool {
  on_page = line.map(each_one => each_one.found).sorted_by(found => found.left)
  gaps = List.filled_by(line.size - 1, i => is_spaced(on_page[i], on_page[i + 1]))
  not gaps.has(none)
    and gaps.count(gap => gap == true) == line[1..].count(each_one => each_one.follows_space())
    and line
      .split_where(each_one => not each_one.read_as.chars.all(c => unicode.script(c) == :latin))
      .all(latin => is_in_typed_order(latin))
}

// Of the wide letters, only Chinese and Japanese ones are written without spaces.
fn can_break_after(before: Str) -> Bool {
  is_in_a_word = before.chars.any(c => {
    unicode.is_letter(c)
      and unicode.script(c) is not :han | :hiragana | :katakana | :bopomofo | :yi | :common
  })

  before is " " | "\n" | "-" or (unicode.display_width(before) == 2 and not is_in_a_word)
}

// Whether some of it goes from the right, as what's between two Arabic numbers does too.
fn mixes_directions(typed: Str) -> Bool {
  typed.chars.any(is_hebrew_or_arabic) or typed.char_list().count(c => c is '٠'..='٩') > 1
}

// Finds each letter and run in the ink, in the order typed. It's none if one is missing, or if any
// ink is left over.
fn find_each(words: Words, typed: Str) -> List<Written>? {
  (strokes, boxes) = (words.strokes(), words.boxes())
  scale = if strokes.is_empty() {
    scale_of(try words.settings.first())
  } else {
    2.0 * strokes[0].1 / nib
  }

  may_turn = mixes_directions(typed)
  var all = List<Written>(), at = 0, next_stroke = 0, next_box = 0
  while unicode.graphemes(typed[at..]).first() is some(grapheme) {
    before = unicode.graphemes(typed[..at]).last() else ""
    if grapheme is " " | "\n" {
      at += 1
    } else if words.in_font.get(next_box) is some(run) and typed[at..].starts_with(run) {
      found = run_in(boxes[next_box], words.settings[next_box], scale)
      all.push(Written { found, read_as: run, before })
      at += run.size
      next_box += 1
    } else {
      (ideal, drawn) = (try alphabet.strokes(grapheme), strokes[next_stroke..])
      found = letter_in(drawn, ideal) else if may_turn { turned_in(drawn, grapheme) } else { none }
      all.push(Written { found: try found, read_as: grapheme, before })
      at += grapheme.size
      next_stroke += ideal.size
    }
  }

  if next_stroke == strokes.size and next_box == boxes.size { all } else { none }
}

// Groups them by their baselines. It's none if a line breaks where it may not, or goes on past a
// typed line break.
fn in_lines(all: [Written]) -> List<List<Written>>? {
  var lines = List<List<Written>>(), baseline = 0.0
  for one in all {
    drop = one.found.baseline - baseline
    if lines.is_empty() or (drop > 10.0 and can_break_after(one.before)) {
      lines.push([])
    } else if drop.abs() >= 2.0 or one.before == "\n" {
      return none
    }

    lines[lines.size - 1].push(one)
    baseline = one.found.baseline
  }

  lines
}

// The room that each line takes on the page, or none unless the ink is just what was typed: every
// character once and in order, with its spaces, and with lines that only break where they may.
pub fn lines_of(words: Words, typed: Str) -> List<Rect>? {
  lines = try in_lines(try find_each(words, typed))
  is_in_order = if mixes_directions(typed) {
    lines.all(line => is_in_mixed_order(line))
  } else {
    lines.all(line => is_in_typed_order(line))
  }

  if not is_in_order { return none }
  lines.map(line => geometry.bounds(line.map(each_one => each_one.found.on_page.outline())))
}

pub fn spells(words: Words, typed: Str) -> Bool { lines_of(words, typed) is not none }

fn is_hebrew_or_arabic(c: Char) -> Bool {
  unicode.script(c) is :hebrew | :arabic and not unicode.is_digit(c)
}

table mirrored(c: Char) -> Char {
  '('  => ')'
  ')'  => '('
  '«'  => '»'
  '»'  => '«'
  else => c
}

// How a viewer shows a run, from left to right. Unless it's told to start at the right, it only
// turns round what's between the first Hebrew or Arabic letter and the last. A viewer would keep a
// number among them as it is, which this doesn't.
fn as_shown(run: Str, is_from_right: Bool) -> Text {
  var chars = run.char_list()
  first = if is_from_right { 0 } else { chars.find_where(is_hebrew_or_arabic) else return run }
  last = if is_from_right {
    chars.size - 1
  } else {
    chars.find_last_where(is_hebrew_or_arabic) else 0
  }

  chars[first..=last].reverse()
  for edit c in chars[first..=last] { c = mirrored(c) }
  chars.map(c => "{c}").join("")
}

// What you see on each line, from left to right and without its spaces. `typed` only says which
// letters to look for.
pub fn seen_lines(words: Words, typed: Str) -> List<Text> {
  (strokes, boxes) = (words.strokes(), words.boxes())
  var seen = List.filled_by(boxes.size, i => {
    found = run_in(boxes[i], words.settings[i], scale_of(words.settings[0]))
    (found, as_shown(words.in_font[i], words.from_right[i]))
  })

  shapes = "{typed}()".char_list()
    .filter_map(c => alphabet.strokes("{c}").map(ideal => (c, ideal)))
    .sorted_by(((_, ideal)) => -ideal.size)
  var used = 0
  while used < strokes.size {
    (c, ideal) = shapes.first_where(((_, guess)) => letter_in(strokes[used..], guess) is not none)
      else panic("some ink is no letter")
    seen.push((letter_in(strokes[used..], ideal) else panic("it was found"), "{c}"))
    used += ideal.size
  }

  var lines = List<List<(Found, Text)>>(), baseline = -F64.infinity()
  for item in seen.sorted_by(((found, _)) => found.baseline) {
    if item.0.baseline > baseline + 8.0 { lines.push([]) }
    lines[lines.size - 1].push(item)
    baseline = item.0.baseline
  }

  lines.map(line => {
    line
      .sorted_by(((found, _)) => found.on_page.center().x)
      .map(((_, text)) => text.replace(" ", ""))
      .join("")
  })
}

// An editor would turn Hebrew and Arabic round, so what's seen is built from this.
pub fn backward(word: Str) -> Text { word.char_list().reversed().map(c => "{c}").join("") }

// Writes on a page of its own, and reads that page's SVG.
pub fn written_out(fitted: Lettering, seed: Int) -> Words {
  var pen = Pen { rng: random.new(seed) }
  handwriting.write(edit pen, fitted, :navy)
  view = Rect { left: 0.0, top: 0.0, right: 100.0, bottom: 100.0 }
  [words] = Printout { svg: svg.document(Page { name: "", view, picture: pen.picture }) }.words()
    else panic("the words are one mark")
  words
}

fn written(typed: Str, size: F64 = 4.0) -> Words {
  area = Rect { left: 0.0, top: 0.0, right: 100.0, bottom: 100.0 }.outline()
  written_out(lettering.fit(typed, area, size) else panic("there's room"), 1)
}

test "characters aren't read as each other" {
  others = "‘“–ıßøØłŁæ♥àáâãäåāăȧǎőöạąçșễ".char_list()
  characters = List.filled_by(94, i => "{Char(u8(33 + i))}") + others.map(c => "{c}")
  var misread = List<(Text, Text)>()
  for character in characters {
    words = written("H{character}", 2.2)
    for guess in characters {
      is_the_same = guess == character
        or (alphabet.strokes(guess) is some(shape) and alphabet.strokes(character) == shape)
      if spells(words, "H{guess}") != is_the_same { misread.push((character, guess)) }
    }
  }

  // These two accents differ by less than the hand shakes.
  expect misread == [("ă", "ǎ"), ("ǎ", "ă")]
}

test "a text isn't read with anything added, dropped, moved or spaced differently" {
  words = written("Jo Ann ★ 李明")
  expect spells(words, "Jo Ann ★ 李明")
  expect not spells(
    words,
    each(
      "Jo Anne ★ 李明",
      "Jo An ★ 李明",
      "Jo nAn ★ 李明",
      "JoAnn ★ 李明",
      "Jo A nn ★ 李明",
      "Jo ★ Ann 李明",
      "Jo Ann ★ 明李",
      "Jo Ann ★",
      "Jo\nAnn ★ 李明",
      "",
    ),
  )
}

test "a line can't break inside a word" {
  words = written("Jo\nAnn")
  expect spells(words, "Jo\nAnn") and spells(words, "Jo Ann") and not spells(words, "JoAnn")
}
