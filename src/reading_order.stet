// Which way the characters of a line go, when some of them are Hebrew, Arabic or the like. The
// felt-tip places each of its marks itself, so this can't be left to the viewer.
import unicode

pub type Flow = from_left | from_right

// What goes against the flow around it is one deeper. Even depths go from the left.
pub type Depth = Int where 0 <= it <= 2

pub fn flow_at(depth: Depth) -> Flow {
  if depth % 2 == 0 { :from_left } else { :from_right }
}

fn is_arabic_digit(c: Char) -> Bool { c is '٠'..='٩' | '۰'..='۹' }

// Unicode keeps these blocks for the scripts that go from the right, and for their punctuation.
fn is_from_right(c: Char) -> Bool {
  Int(c) is 0x590..=0x8ff | 0xfb1d..=0xfdff | 0xfe70..=0xfefc | 0x10800..=0x10fff
    | 0x1e800..=0x1efff
}

// Digits, symbols and shared punctuation have no flow of their own.
fn own_flow(grapheme: Str) -> Flow? {
  first = try grapheme.chars.first()
  if is_arabic_digit(first) { return none }
  if is_from_right(first) { return :from_right }
  if unicode.is_letter(first) and unicode.script(first) != :common { :from_left } else { none }
}

// A line goes from the right if its first letter does, and at least half of them do. So an English
// sentence can start with a Hebrew greeting.
pub fn flow_of(line: Str) -> Flow {
  flows = unicode.graphemes(line).filter_map(grapheme => own_flow(grapheme))
  is_mostly = 2 * flows.count(flow => flow == :from_right) >= flows.size
  if flows.first() == :from_right and is_mostly { :from_right } else { :from_left }
}

// N'Ko and Adlam write their numbers from the right, like their words.
fn is_digit(grapheme: Str) -> Bool {
  grapheme.chars.any(c => unicode.is_digit(c)) and own_flow(grapheme) is none
}

fn is_unit(c: Char) -> Bool {
  c is '%' | '٪' | '#' | '°' or unicode.category(c) == :currency_symbol
}

// A number has its digits, the marks between them, and a unit on either side.
fn is_in_number(graphemes: [Str], at: Int) -> Bool {
  follows_digit = graphemes.get(at - 1) is some(last) and is_digit(last)
  leads_digit = graphemes.get(at + 1) is some(next) and is_digit(next)
  match graphemes[at] {
    "." | "," | ":" | "/" | "-" | "٫" | "٬" => follows_digit and leads_digit
    unit if unit.chars.all(is_unit) => follows_digit or leads_digit
    other => is_digit(other)
  }
}

// Marks each stretch that goes against the line. It runs from one contrary letter to the last of
// them, and on to any Arabic number that follows, or to a bracket that it has to close.
fn against(graphemes: [Str], line: Flow) -> List<Bool> {
  var is_against = List.filled(graphemes.size, false), reached: Int? = none, open_brackets = 0
  for at, grapheme in graphemes {
    flow = own_flow(grapheme)
    if flow == line {
      reached = none
      open_brackets = 0
      continue
    }

    if flow is none and reached is none { continue }
    closes = open_brackets > 0 and grapheme is ")" | "]" | "»"
    if closes { open_brackets -= 1 }
    if grapheme is "(" | "[" | "«" { open_brackets += 1 }
    if flow is not none or closes or grapheme.chars.any(is_arabic_digit) {
      for between in (reached else at)..=at { is_against[between] = true }
      reached = at
    }
  }

  is_against
}

pub fn depths(graphemes: [Str], line: Flow) -> List<Depth> {
  claim result.size == graphemes.size

  is_against = against(graphemes, line)
  List.filled_by(graphemes.size, at => {
    if line == :from_left and not is_against[at] { return 0 }
    if is_in_number(graphemes, at) or (line == :from_right and is_against[at]) { 2 } else { 1 }
  })
}

// The positions of things at these depths, as they stand on the page from left to right.
pub fn from_left(all: [Depth]) -> List<Int> {
  var order = List.filled_by(all.size, at => at)
  for depth in [2, 1] {
    order = order
      .chunks_by(at => all[at] >= depth)
      .flat_map(stretch => if all[stretch[0]] >= depth { stretch.reversed() } else { copy stretch })
  }

  order
}

// A bracket opens toward what it holds. The font turns its own.
pub fn facing(grapheme: Str, depth: Depth) -> Str {
  match (grapheme, flow_at(depth)) {
    ("(", :from_right) => ")"
    (")", :from_right) => "("
    else => grapheme
  }
}

expect from_left([0, 1, 1, 2, 2, 1, 0]) == [0, 5, 3, 4, 2, 1, 6]
