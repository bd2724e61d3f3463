// Which way the characters of a line go, when some of them are Hebrew, Arabic or the like. The
// felt-tip places each of its marks itself, so this can't be left to the viewer.
import unicode
import ./bidi { Depth, Flow }
import ./bidi_class { Class }

fn is_arabic_digit(c: Char) -> Bool { c is '٠'..='٩' | '۰'..='۹' }

// Digits, symbols and shared punctuation have no flow of their own.
fn own_flow(grapheme: Str) -> Flow? {
  first = try grapheme.chars.first()
  if is_arabic_digit(first) { return none }
  if bidi_class.is_from_right(first) { return :from_right }
  if unicode.is_letter(first) and unicode.script(first) != :common { :from_left } else { none }
}

// A line goes from the right if its first letter does, and at least half of them do. So an English
// sentence can start with a Hebrew greeting.
pub fn flow_of(line: Str) -> Flow {
  flows = unicode.graphemes(line).filter_map(grapheme => own_flow(grapheme))
  is_mostly = 2 * flows.count(flow => flow == :from_right) >= flows.size
  if flows.first() == :from_right and is_mostly { :from_right } else { :from_left }
}

// N'Ko and Adlam write their numbers from the right, like their words.
fn is_digit(grapheme: Str) -> Bool {
  grapheme.chars.any(c => unicode.is_digit(c)) and own_flow(grapheme) is none
}

fn is_unit(c: Char) -> Bool {
  c is '%' | '٪' | '#' | '°' or unicode.category(c) == :currency_symbol
}

// A number has its digits, the marks between them, and a unit on either side.
fn is_in_number(graphemes: [Str], at: Int) -> Bool {
  follows_digit = graphemes.get(at - 1) is some(last) and is_digit(last)
  leads_digit = graphemes.get(at + 1) is some(next) and is_digit(next)
  match graphemes[at] {
    "." | "," | ":" | "/" | "-" | "٫" | "٬" => follows_digit and leads_digit
    unit if unit.chars.all(is_unit) => follows_digit or leads_digit
    other => is_digit(other)
  }
}

// All of a number takes one class, so that nothing can part it.
fn keep_numbers_whole(edit classes: [Class], graphemes: [Str]) {
  var start = 0
  for end in 0..=graphemes.size {
    if end < graphemes.size and is_in_number(graphemes, end) { continue }
    if [Class.arabic_digit, :left, :digit].first_where(class => classes[start..end].has(class))
        is some(class) {
      for at in start..end { classes[at] = class }
    }

    start = end + 1
  }
}

// Whether it can only belong to a Hebrew or Arabic part, unlike the digits 0 to 9.
fn is_never_english(c: Char) -> Bool {
  bidi_class.of(c) is :right | :arabic_letter | :digit | :arabic_digit and c is not '0'..='9'
}

// How long the Hebrew or Arabic part is, of a stretch in which nothing goes from the left. It ends
// with its last letter or closing bracket, or a number of its own.
fn part_size(classes: [Class], chars: [Char]) -> Int {
  last_own = chars.find_last_where(is_never_english) else return 0
  var end = max(last_own, classes.find_last_where(class => class == :right) else 0) + 1
  while end < classes.size and bidi.is_number(classes[end - 1]) and bidi.is_number(classes[end]) {
    end += 1
  }

  end
}

fn keep_later_digits_with_english(edit classes: [Class], chars: [Char]) {
  var start = 0
  for end in 0..=classes.size {
    if end < classes.size and classes[end] != :left { continue }
    for at in start + part_size(classes[start..end], chars[start..end])..end {
      if classes[at] != :neutral { classes[at] = :left }
    }

    start = end + 1
  }
}

table as_bracket(c: Char) -> Char {
  '«'  => '⟪'
  '»'  => '⟫'
  '‹'  => '⟨'
  '›'  => '⟩'
  else => c
}

fn bases_of(graphemes: [Str]) -> List<Char> {
  graphemes.map(grapheme => grapheme.chars.first() else panic("a grapheme isn't empty"))
}

// The depths of a whole typed line, which its characters keep wherever it wraps. They're a
// browser's, but for numbers, guillemets, and digits that follow Hebrew or Arabic in an English
// line.
pub fn depths(graphemes: [Str], line: Flow) -> List<Depth> {
  claim result.size == graphemes.size

  chars = bases_of(graphemes)
  var classes = bidi.with_numbers(chars, line)
  keep_numbers_whole(edit classes, graphemes)
  bidi.join_digits_to_words(edit classes, line)
  bidi.settle_brackets(edit classes, chars.map(c => as_bracket(c)), line)
  if line == :from_left { keep_later_digits_with_english(edit classes, chars) }
  bidi.depths_of(classes, line)
}

// Some characters that stand together at one depth. They're all in felt-tip, or one run of the
// font.
pub data Stretch { start: Int, end: Int, depth: Depth }

fn stretch_of(positions: [Int], depth: Depth) -> Stretch {
  Stretch { start: positions[0], end: positions[0] + positions.size, depth }
}

// Divides a written line into stretches, in the order that they were typed.
//
// The viewer orders a run of the font for itself, and sees nothing outside it. A run is kept as
// long as it can be, since the font joins and spaces only what's in one run. But it's split if the
// viewer, given just that run, wouldn't show it as it stands in the whole line.
pub fn stretches(graphemes: [Str], in_font: [Bool], wanted: [Depth], line: Flow) -> List<Stretch> {
  joined = run_depths(graphemes, in_font, wanted, line)
  var all = List<Stretch>()
  for positions in List
      .filled_by(graphemes.size, at => at)
      .chunks_by(at => (in_font[at], joined[at])) {
    whole = stretch_of(positions, joined[positions[0]])
    if not in_font[whole.start] or is_shown_right(whole, graphemes, wanted) {
      all.push(whole)
      continue
    }

    for part in positions.chunks_by(at => (wanted[at], turns_neighbors(graphemes[at]))) {
      all.push(stretch_of(part, wanted[part[0]]))
    }
  }

  all
}

// The same depths, except that what can join the run around it has that run's depth.
fn run_depths(graphemes: [Str], in_font: [Bool], wanted: [Depth], line: Flow) -> List<Depth> {
  claim result.size == wanted.size

  shallowest = if line == :from_left { 0 } else { 1 }
  var joined = copy wanted
  for outer in reverse shallowest..2 {
    for inner in List.filled_by(wanted.size, at => at).chunks_by(at => wanted[at] > outer) {
      (start, end) = (inner[0], inner[0] + inner.size)
      if wanted[start] > outer
          and can_join(outer, graphemes[start..end], in_font[start..end], wanted[start..end]) {
        for at in inner { joined[at] = outer }
      }
    }
  }

  joined
}

// Whether these characters can join what's around them at the `outer` depth, though they're deeper.
// A flag in a Hebrew phrase can, and so can some Arabic numbers in an English one.
fn can_join(outer: Depth, graphemes: [Str], in_font: [Bool], wanted: [Depth]) -> Bool {
  // A word never joins a run that goes the other way, nor a number one that goes from the right.
  needs_own_run = graphemes.any(grapheme => {
    own_flow(grapheme) is not none or (outer == 1 and is_digit(grapheme))
  })

  if needs_own_run { return false }

  // What's two deeper is turned round twice, and so stands as it was typed. Anything else has to be
  // turned, and the viewer can only do that if it's all in the font.
  wanted.all(depth => depth == outer + 2) or not in_font.has(false)
}

// Whether a viewer that's given just this run shows it at the line's depths, or as good as.
fn is_shown_right(run: Stretch, graphemes: [Str], line_depths: [Depth]) -> Bool {
  wanted = line_depths[run.start..run.end]
  shown = bidi.depths(bases_of(graphemes[run.start..run.end]), bidi.flow_at(run.depth))
  bidi.visual_order(shown) == bidi.visual_order(wanted)
    and shown.map(depth => bidi.flow_at(depth)) == wanted.map(depth => bidi.flow_at(depth))
}

// In a run of one depth, the viewer only goes wrong between two of these.
fn turns_neighbors(grapheme: Str) -> Bool {
  grapheme.chars.any(c => bidi_class.of(c) == :arabic_digit)
}

// A bracket opens toward what it holds. The font turns its own.
pub fn facing(grapheme: Str, depth: Depth) -> Text {
  match (grapheme[0], bidi.flow_at(depth)) {
    ('(', :from_right) => ")" + grapheme[1..]
    (')', :from_right) => "(" + grapheme[1..]
    else => grapheme
  }
}
