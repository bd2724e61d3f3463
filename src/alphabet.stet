// The felt-tip's handwriting. Capitals run from y = 0 down to the baseline at 10, small letters
// start at about 3.5, and tails reach 13. Each letter starts at x = 0.
//
// A new or changed shape also goes in golden/alphabet.html, which the tests compare with.
import unicode
import ./geometry { Point, moved, point }
import ./notation

pub const baseline = 10.0
pub const tail = 13.0

table letter(c: Char) -> Str? {
  'A'                => "0,10 3.6,0 7.2,10; 1.3,6.8 5.9,6.6"
  'B'                => "~ 0,10! 0,0! 3.4,0.2 5,2.3 2,4.7! 4.8,5.4 5.8,7.6 3.8,9.7 0,10"
  'C'                => "~ 6.6,1.4 4,0 1,1.7 0,5.2 1.2,8.8 4,10 6.8,8.5"
  'D'                => "~ 0,0! 3.4,0.5 6,2.8 6.4,6 4,9.3 0,10! z"
  'E'                => "5.3,0 0,0 0,10 5.5,10; 0,4.9 4.4,4.8"
  'F'                => "5.3,0 0,0 0,10; 0,5 4.2,4.9"
  'G'                => "~ 6.4,1.2 4,0 1,1.7 0,5.2 1.2,8.8 4,10 6.3,8.7 7,5.7! 3.8,5.8"
  'H'                => "0,0 0,10; 6,0 6,10; 0,5.2 6,5"
  'I'                => "1.6,0 1.6,10; 0,0 3.2,0; 0,10 3.2,10"
  'J'                => "~ 1.8,0! 4.6,0! 4.6,7 2.5,10 0,7.8"
  'K'                => "0,0 0,10; 5.6,0 0.2,5.6; 1.8,4.2 6,10"
  'L'                => "0,0 0,10 5,10"
  'M'                => "0,10 0.6,0 4.2,7 7.8,0 8.4,10"
  'N'                => "0,10 0,0 6.3,10 6.3,0"
  'O'                => "o 3.8,5 3.8,5"
  'P'                => "~ 0,10! 0,0! 3.7,0.3 5.6,2.9 3.7,5.5 0,6"
  'Q'                => "o 3.8,5 3.8,5; 4.4,7 7.8,10.8"
  'R'                => "~ 0,10! 0,0! 3.7,0.3 5.4,2.7 3.7,5 0.6,5.5! 6,10"
  'S'                => "~ 5.5,1.1 3,0 0.4,2.2 2.9,4.8 5.8,7.4 3,10 0,8.7"
  'T'                => "0,0 7,0; 3.5,0 3.5,10"
  'U'                => "~ 0,0 0.2,7 3.1,10 6,7 6.2,0"
  'V'                => "0,0 3.4,10 6.8,0"
  'W'                => "0,0 2.3,10 5,2.8 7.7,10 10,0"
  'X'                => "0,0 6.3,10; 6.3,0 0,10"
  'Y'                => "0,0 3.3,5.3 6.6,0; 3.3,5.3 3.3,10"
  'Z'                => "0.2,0 6,0 0,10 6.2,10"
  'a'                => "~ 4.8,4.5 2.6,3.5 0,6.8 2.1,10 4.8,8; 4.8,3.6 5.1,10"
  'b'                => "0,0 0,10; ~ 0,5.4 2.6,3.5 5,6.7 2.6,10 0,8.9"
  'c'                => "~ 4.5,4.3 2.7,3.5 0,6.8 2.6,10 4.7,9.1"
  'd'                => "~ 4.9,4.7 2.5,3.5 0,6.8 2.2,10 4.9,8.2; 4.9,0 5,10"
  'e'                => "~ 0.2,6.9! 4.9,6.3! 2.6,3.5 0,6.7 2.6,10 4.8,9.2"
  'f'                => "~ 4.2,0.4 2.8,0 1.4,2.4 1.4,10; 0,4.2 3.8,4"
  'g'                => "~ 4.9,4.6 2.5,3.5 0,6.5 2.2,9.4 4.9,7.7; ~ 4.9,3.6 4.9,10.6 2.6,13 0.4,12.2"
  'h'                => "0,0 0,10; ~ 0,6 2.7,3.5 4.6,5.6 4.7,10"
  'i'                => "0,3.9 0,10; 0,0.7 0.1,0.9"
  'j'                => "~ 2.2,3.9 2.2,11 1.2,12.9 0,12.8; 2.2,0.7 2.3,0.9"
  'k'                => "0,0 0,10; 4.2,3.6 0.1,7.2; 1.5,6.2 4.6,10"
  'l'                => "~ 0,0 0,8.4 1.2,10"
  'm'                => "0,3.6 0,10; ~ 0,5.8 2.2,3.5 3.8,5.5 3.8,9.8; ~ 3.8,5.8 6,3.5 7.6,5.5 7.7,10"
  'n'                => "0,3.6 0,10; ~ 0,6 2.7,3.5 4.6,5.6 4.7,10"
  'o'                => "o 2.6,6.75 2.6,3.25"
  'p'                => "0,3.6 0,13; ~ 0,5.4 2.6,3.5 5,6.7 2.6,10 0,8.9"
  'q'                => "~ 4.9,4.7 2.5,3.5 0,6.8 2.2,10 4.9,8.2; 4.9,3.6 4.9,13 6,12.2"
  'r'                => "0,3.6 0,10; ~ 0,6.3 2,3.7 3.7,3.9"
  's'                => "~ 4,4.1 2.2,3.5 0.3,5 2.2,6.7 4.2,8.4 2.2,10 0,9.3"
  't'                => "~ 1.5,1 1.5,8.2 2.6,10 3.9,9.6; 0,3.9 3.8,3.7"
  'u'                => "~ 0,3.6 0.1,8 2,10 4.6,7.6; 4.6,3.6 4.8,10"
  'v'                => "0,3.6 2.5,10 5,3.6"
  'w'                => "0,3.6 1.9,10 3.9,5 5.9,10 7.8,3.6"
  'x'                => "0,3.6 4.8,10; 4.8,3.6 0,10"
  'y'                => "0,3.6 2.6,9.6; ~ 5.1,3.6 2.4,10.8 0.4,13"
  'z'                => "0.2,3.6 4.5,3.6 0,10 4.7,10"
  'ı'                => "0,3.9 0,10"
  'ß'                => "~ 0,10 0.1,2.6 2.4,0 4.4,2 2.4,4.6! 5.3,7.2 3.8,9.8 2.2,9.8"
  'ø'                => "o 2.6,6.75 2.6,3.25; 5,2.8 0.2,10.7"
  'Ø'                => "o 3.8,5 3.8,5; 7.2,-0.4 0.4,10.4"
  'ł'                => "1.6,0 1.6,10; 0,6 3.2,3.8"
  'Ł'                => "1.2,0 1.2,10 6.2,10; 0,6.2 3.8,3.8"
  'æ'                => "~ 0.5,4.2 2.4,3.5 4.2,6.5! 0,8.2 2,10 4.2,7; ~ 4.2,6.7! 8.6,6.3! 6.5,3.5 4.2,6.7 6.5,10 8.6,9.2"
  '0'                => "o 2.8,5 2.8,5"
  '1'                => "0,2.2 2.4,0 2.4,10"
  '2'                => "~ 0.2,1.8 2.7,0 5.1,2.5 3.2,6.3 0,10! 5.5,10"
  '3'                => "~ 0.3,1 2.7,0 4.9,2.2 2,4.7! 5.3,7.2 2.6,10 0,9"
  '4'                => "4.4,10 4.4,0 0,7 6,7"
  '5'                => "~ 5,0! 0.8,0! 0.4,4.5! 2.9,4 5.3,6.9 2.6,10 0,9"
  '6'                => "~ 4.4,0 1.3,2.4 0,7 2.7,10 5.3,7.2 3,4.5 0.2,6.2"
  '7'                => "0,0 5.5,0 1.8,10"
  '8'                => "o 2.7,2.3 2.3,2.3; o 2.7,7.3 2.7,2.7"
  '9'                => "~ 5.2,3.8 2.4,5.6 0,2.8 2.6,0 5.3,3 4.3,7.6 1.4,10"
  '&'                => "~ 7.2,10 3.2,5.6 1.3,2.2 3,0 4.7,1.9 2.6,4.7 0,7.6 2.6,10 5.2,8.5 6.9,5.4"
  '.'                => "0,9.7 0.2,9.9"
  '·' or '‧'         => "0,5.2 0.2,5.4"
  '∙' or '⋅'         => "0,5.2 0.2,5.4"
  ','                => "0.8,9.4 0,11.6"
  ':'                => "0,4.4 0.2,4.6; 0,9.7 0.2,9.9"
  ';'                => "0.7,4.4 0.9,4.6; 0.8,9.4 0,11.6"
  '!'                => "0.3,0 0.1,6.6; 0,9.7 0.2,9.9"
  '?'                => "~ 0,1.6 2.4,0 4.7,2.2 2.6,4.9 2.2,6.7; 2.1,9.7 2.3,9.9"
  '\'' or '’' or '‘' => "0.5,0 0,2.6"
  '"' or '“' or '”'  => "0.4,0 0,2.6; 2.8,0 2.4,2.6"
  '-'                => "0,6.3 3.2,6.1"
  '–' or '—'         => "0,6.3 6.5,6.1"
  '('                => "~ 2.2,-0.4 0,5.5 2.2,11.4"
  ')'                => "~ 0,-0.4 2.2,5.5 0,11.4"
  '/'                => "4,-0.3 0,10.6"
  '+'                => "0,5.6 5,5.6; 2.5,3 2.5,8.2"
  '%'                => "o 1.6,2 1.6,2; o 6.4,8 1.6,2; 6.8,0 1.2,10"
  '♥' or '❤'         => "~ 4.5,10! 0.6,5.2 0.4,1.8 2.6,1 4.5,3.4! 6.4,1 8.6,1.8 8.4,5.2 z"
  else               => none
}

// These are centered on x = 0, and rest on y = 0.
table accent_above(c: Char) -> Str? {
  '\u{300}' => "-1,-1.6 0.7,0"
  '\u{301}' => "1,-1.6 -0.7,0"
  '\u{302}' => "-1.6,0 0,-1.6 1.6,0"
  '\u{303}' => "~ -2.1,-0.1 -1,-1.1 1,-0.1 2.1,-1.1"
  '\u{304}' => "-1.8,-0.2 1.8,-0.2"
  '\u{306}' => "~ -1.6,-1.4 0,0 1.6,-1.4"
  '\u{307}' => "0,-0.4 0.1,-0.2"
  '\u{308}' => "-1.4,-0.4 -1.3,-0.2; 1.3,-0.4 1.4,-0.2"
  '\u{30a}' => "o 0,-1.1 1.3,1.2"
  '\u{30b}' => "-0.4,-1.6 -1.4,0; 2,-1.6 1,0"
  '\u{30c}' => "-1.6,-1.6 0,0 1.6,-1.6"
  '\u{312}' => "0.5,-1.6 -0.3,0"
  else      => none
}

table accent_below(c: Char) -> Str? {
  '\u{323}' => "0,12.3 0.1,12.5"
  '\u{326}' => "0.3,12 -0.4,13.4"
  '\u{327}' => "~ 0.2,10 0,11.2! 1.1,12.2 -0.8,13"
  '\u{328}' => "~ 1.6,10 0.5,11.9 2.2,12.6"
  else      => none
}

// The strokes of one letter with its accents, or none if the felt-tip doesn't know it.
pub fn strokes(grapheme: Str) -> List<List<Point>>? {
  // Latvian turns the cedilla of ģ over, and puts it on top.
  chars = unicode.nfd(grapheme).replace("g\u{327}", "g\u{312}").char_list()
  base = try chars.first()
  loses_dot = base == 'i' and chars.any(c => accent_above(c) is not none)
  var drawn = notation.strokes(try letter(if loses_dot { 'ı' } else { base }))
  var so_far = geometry.bounds(drawn)
  middle = so_far.center().x
  for accent in chars[1..] {
    added = if accent_above(accent) is some(above) {
      moved(notation.strokes(above), point(middle, so_far.top - 2.2))
    } else {
      // It hangs from the baseline, or else from a tail or another accent.
      drop = if so_far.bottom > baseline + 1.0 { so_far.bottom - baseline } else { 0.0 }
      moved(notation.strokes(try accent_below(accent)), point(middle, drop))
    }

    so_far = geometry.bounds(added + [so_far.outline()])
    drawn.append(added)
  }

  drawn
}

test "every letter and digit is known, and stays between the lines" {
  code = each(32..127)
  known = strokes("{Char(u8(code))}")
  if u8(code).is_letter() or u8(code).is_digit() { expect known is not none }
  if known is some(drawn) {
    ink = geometry.bounds(drawn)
    expect ink.left > -0.5 and ink.top > -0.5 and ink.bottom < 13.5
  }
}

test "accents are added however they're typed, and stack" {
  expect strokes("é") == strokes("e\u{301}")
  expect ["e", "é", "ễ", "i", "í"].map(text => strokes(text)?.size else 0) == [1, 2, 3, 2, 2]
  expect strokes(each("李", "Ж", "🎉", "a\u{20dd}")) is none
}
