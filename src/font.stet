// How far marks reach in DejaVu Sans, whether the viewer has its bold or thickens the plain one.
// Lengths are in the alphabet's units, where a capital is 10 high. They were measured, and a letter
// that joins has those of its largest form. test/marks.py holds them to what Chromium draws.
import unicode
import ./geometry { Rect }

// Shares of a run's box: the font's size and its baseline by the height, and its text by the width.
pub const size = 0.7
pub const baseline = 0.76
pub const length = 0.96

// Where the first mark above a letter starts, over the baseline, and where the first one below
// does. An editor would turn a row of Arabic letters round, so these are their codes.
table perch_above(letter: Int) -> F64 {
  0x628 or 0x62c or 0x62d or 0x62f or 0x631 or 0x633 or 0x635 or 0x645 => 6.05
  0x648..=0x64a or 0x67e or 0x686 or 0x6cc  => 6.05
  0x621 or 0x629 or 0x62a or 0x632 or 0x636 or 0x639 or 0x640 or 0x646 or 0x647 => 7.3
  0x624 or 0x626 or 0x62b or 0x62e or 0x630 or 0x634 or 0x698 => 8.2
  0x63a or 0x641..=0x643 or 0x6a9           => 9.45
  0x625 or 0x627 or 0x637 or 0x638 or 0x644 => 10.05
  0x600..=0x77f or 0xfb50..=0xfefc          => 13.45
  0xe9d or 0xe9f or 0xea2 or 0xeaf or 0xeb0 or 0xebd..=0xec6 => 12.1
  0xe80..=0xeff                             => 7.0
  else                                      => 9.7
}

table perch_below(letter: Int) -> F64 {
  0x621..=0x623 or 0x627 or 0x629..=0x62b or 0x62f or 0x630 or 0x637 or 0x638 => 1.35
  0x640 or 0x641 or 0x643 or 0x6a9 or 0x6af => 1.35
  0x626 or 0x628 or 0x649 or 0x6cc          => 2.5
  0x621..=0x64a or 0x67e or 0x686 or 0x698  => 4.4
  0x600..=0x77f or 0xfb50..=0xfefc          => 5.8
  0xe80..=0xeff                             => 3.7
  else                                      => 2.7
}

const fatha = 0x64e
const kasra = 0x650
const fathatan = 0x64b
const kasratan = 0x64d
const shadda = 0x651
const tatweel = 0x640
const lam = 0x644
const alef_with_madda = 0x622

// How much a mark adds above its letter, or below it if it's negative. Hebrew and N'Ko points stay
// within the box's height, and the font lacks any others.
table height_of(mark: Int) -> F64 {
  font.fatha              => 1.85
  font.kasra              => -1.85
  font.fathatan           => 3.35
  font.kasratan or 0x655  => -3.2
  0x657 or 0x670          => 4.25
  0x615 or 0x64c..=0x65a  => 3.95
  0x316..=0x319 or 0x31c..=0x333 or 0x339..=0x33c or 0x345 or 0x347..=0x349 => -3.9
  0x34d or 0x34e or 0x353 or 0x35a or 0x35c or 0x35f or 0x362 => -3.9
  0x300..=0x30c           => 3.9
  0x30d..=0x362 or 0x483..=0x489 or 0x1dc4..=0x1dc9 or 0x20d0..=0x20e1 => 4.8
  0xeb8 or 0xeb9 or 0xebc => -3.9
  0xeb1..=0xebb           => 2.0
  0xec8..=0xecd           => 4.6
  else                    => 0.0
}

// Where a letter is in its run. A lam and an alef are drawn as one, so both may be last.
type End = first | last | last_pair

// Whether a letter of the Arabic alphabet is as narrow as an alef, at this end of a word.
table is_narrow(letter: Int, end: End) -> Bool {
  0x626 or 0x628 or 0x62a or 0x62b or 0x631 or 0x632 | :first => true
  0x644 or 0x646 or 0x649 or 0x64a | :first                   => true
  0x645                            | :last                    => true
  _                                | _                        => false
}

fn is_alef(letter: Int) -> Bool { letter is 0x622 | 0x623 | 0x625 | 0x627 }

// How far a mark can stick out at one end of an Arabic or Lao run, however that's stretched.
fn overhang(letter: Int, mark: Int, end: End) -> F64 {
  if end == :last_pair { return 2.2 }
  if letter == tatweel and end == :first { return 11.0 }
  if letter is 0x66e..=0x77f | 0xfb50..=0xfefc | 0xe80..=0xeff { return 4.2 }
  if not (is_alef(letter) or is_narrow(letter, end)) { return 0.0 }
  if mark is font.fatha | font.kasra | font.fathatan | font.kasratan { 0.65 } else { 1.6 }
}

// A letter and then the marks that don't combine with it.
fn codes_of(grapheme: Str) -> List<Int> { unicode.nfc(grapheme).chars.map(c => Int(c)) }

fn reach_beside(graphemes: [Str]) -> F64 {
  last = codes_of(graphemes[graphemes.size - 1])
  var ends: List<(List<Int>, End)> = [(codes_of(graphemes[0]), :first), (last, :last)]
  if is_alef(last[0])
      and graphemes.get(graphemes.size - 2) is some(before)
      and codes_of(before)[0] == lam {
    ends.append([(codes_of(before), :last_pair), (last, :last_pair)])
  }

  // A mark on a tatweel slips back, past a narrow first letter.
  if graphemes.get(1) is some(second) and codes_of(second)[0] == tatweel {
    ends.push((codes_of(second), :first))
  }

  var most = 0.0
  for (codes, end) in ends {
    if codes[0] == alef_with_madda { most = max(most, 1.3) }
    for mark in codes[1..].filter(code => height_of(code) != 0.0) {
      most = max(most, overhang(codes[0], mark, end))
    }
  }

  most
}

// How far a letter and its marks reach above and below the baseline, if that could leave the box.
fn reach(grapheme: Str) -> (F64, F64) {
  codes = codes_of(grapheme)
  (letter, marks) = (codes[0], codes[1..])

  // A few letters leave it by their own accents or dots.
  own_above = if letter == 0x1eb2 { 14.2 } else { 0.0 }
  own_below = if letter is 0x6b8 | 0x6b9 | 0x6bc | 0x6d0 | 0xfbe4 | 0xfbe5 { 5.5 } else { 0.0 }
  if marks.all(mark => height_of(mark) == 0.0) { return (own_above, own_below) }

  // Marks stack on a letter's own accents. An Arabic letter's perch already has those.
  stack = if letter is 0x600..=0x77f {
    copy marks
  } else {
    unicode.nfd(grapheme).chars.map(c => Int(c))
  }

  has_shadda = marks.has(shadda)
  var above = 0.0, below = 0.0
  for mark in stack {
    height = height_of(mark)

    // A shadda may take a kasra up with it.
    if height > 0.0 or (has_shadda and mark is font.kasra | font.kasratan) { above += height.abs() }
    if height < 0.0 { below -= height }
  }

  (
    if above > 0.0 { perch_above(letter) + above } else { own_above },
    if below > 0.0 { perch_below(letter) + below } else { own_below },
  )
}

// What's cut by less than this only loses some of its blur.
const unseen = 0.15

fn room_for(needed: F64, room: F64) -> F64 {
  if needed > room + unseen { needed - room + 2.0 * unseen } else { 0.0 }
}

// What shows of a run that's stretched to `box`. It's the box itself, unless marks would be cut
// off.
pub fn frame(run: Str, box: Rect) -> Rect {
  require not run.is_empty()

  graphemes = unicode.graphemes(run).list()
  var above = 0.0, below = 0.0
  for (up, down) in graphemes.map(grapheme => reach(grapheme)) {
    above = max(above, up)
    below = max(below, down)
  }

  beside = room_for(reach_beside(graphemes), box.width() * (1.0 - length) / 2.0)
  Rect {
    left: box.left - beside,
    top: box.top - room_for(above, box.height() * baseline),
    right: box.right + beside,
    bottom: box.bottom + room_for(below, box.height() * (1.0 - baseline)),
  }
}

test "a run only gets more room if its marks need it" {
  box = Rect { left: 0.0, top: -4.0, right: 27.2, bottom: 14.0 }
  for whole in [
    "محمد",
    "مُحَمَّد",
    "شكراً",
    "דָּוִד",
    "שָׁלוֹם",
    "Ива\u{301}н",
    "ượ",
    "7\u{fe0f}\u{20e3}",
    "สวัสดี",
  ] {
    expect frame(whole, box) == box
  }

  expect frame("أَحْمَد", box).top < box.top and frame("خَيْرٍ", box).bottom > box.bottom
  expect frame("أهلاً", box).left < box.left
}
