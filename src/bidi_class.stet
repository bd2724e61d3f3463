// Unicode 17's Bidi_Class, which says how a character takes its direction. The library lacks it.
import unicode

// The comments give Unicode's names. A text has no controls or marks of direction by now.
pub type Class =
  | left           // L
  | right          // R
  | arabic_letter  // AL
  | digit          // EN
  | arabic_digit   // AN
  | sign           // ES
  | unit           // ET
  | separator      // CS
  | attached       // NSM and BN
  | neutral        // ON and WS

table in_numbers(code: Int) -> Class? {
  0x30..=0x39 or 0xb2 or 0xb3 or 0xb9 or 0x6f0..=0x6f9 or 0x2070 or 0x2074..=0x2079 => :digit
  0x2080..=0x2089 or 0x2488..=0x249b or 0xff10..=0xff19 or 0x102e1..=0x102fb => :digit
  0x1ccf0..=0x1ccf9 or 0x1d7ce..=0x1d7ff or 0x1f100..=0x1f10a or 0x1fbf0..=0x1fbf9 => :digit
  0x600..=0x605 or 0x660..=0x669 or 0x66b or 0x66c or 0x6dd or 0x890 or 0x891 => :arabic_digit
  0x8e2 or 0x10d30..=0x10d49 or 0x10e60..=0x10e7e => :arabic_digit
  0x2b or 0x2d or 0x207a or 0x207b or 0x208a or 0x208b or 0x2212 or 0xfb29 or 0xfe62 => :sign
  0xfe63 or 0xff0b or 0xff0d => :sign
  0x23 or 0x25 or 0xb0 or 0xb1 or 0x609 or 0x60a or 0x66a or 0x2030..=0x2034 or 0x212e => :unit
  0x2213 or 0xa839 or 0xfe5f or 0xfe6a or 0xff03 or 0xff05 => :unit
  0x2c or 0x2e or 0x2f or 0x3a or 0xa0 or 0x60c or 0x202f or 0x2044 or 0xfe50 => :separator
  0xfe52 or 0xfe55 or 0xff0c or 0xff0e or 0xff0f or 0xff1a => :separator
  else                       => none
}

fn is_neutral(code: Int) -> Bool {
  code is 0x20..=0x22 | 0x26..=0x2a | 0x3b..=0x40 | 0x5b..=0x60 | 0x7b..=0x7e | 0xa1 | 0xa6..=0xa9
    | 0xab..=0xac | 0xae..=0xaf | 0xb4 | 0xb6..=0xb8 | 0xbb..=0xbf | 0xd7 | 0xf7 | 0x2b9..=0x2ba
    | 0x2c2..=0x2cf | 0x2d2..=0x2df | 0x2e5..=0x2ed | 0x2ef..=0x2ff | 0x374..=0x375 | 0x37e
    | 0x384..=0x385 | 0x387 | 0x3f6 | 0x58a..=0x58e | 0x606..=0x607 | 0x60e..=0x60f | 0x6de | 0x6e9
    | 0x7f6..=0x7f9 | 0xbf3..=0xbf8 | 0xbfa | 0xc78..=0xc7e | 0xf3a..=0xf3d | 0x1390..=0x1399
    | 0x1400 | 0x1680 | 0x169b..=0x169c | 0x17f0..=0x180a | 0x1940..=0x1945 | 0x19de..=0x19ff
    | 0x1fbd | 0x1fbf..=0x1fc1 | 0x1fcd..=0x1fcf | 0x1fdd..=0x1fdf | 0x1fed..=0x1fef
    | 0x1ffd..=0x200a | 0x2010..=0x2028 | 0x2035..=0x2043 | 0x2045..=0x205f | 0x207c..=0x207e
    | 0x208c..=0x208e | 0x2100..=0x2101 | 0x2103..=0x2106 | 0x2108..=0x2109 | 0x2114
    | 0x2116..=0x2118 | 0x211e..=0x2123 | 0x2125 | 0x2127 | 0x2129 | 0x213a..=0x213b
    | 0x2140..=0x2144 | 0x214a..=0x214d | 0x2150..=0x215f | 0x2189..=0x2211 | 0x2214..=0x2335
    | 0x237b..=0x2394 | 0x2396..=0x2487 | 0x24ea..=0x26ab | 0x26ad..=0x27ff | 0x2900..=0x2bff
    | 0x2ce5..=0x2cea | 0x2cf9..=0x2cff | 0x2e00..=0x3004 | 0x3008..=0x3020 | 0x3030
    | 0x3036..=0x3037 | 0x303d..=0x303f | 0x309b..=0x309c | 0x30a0 | 0x30fb | 0x31c0..=0x31ef
    | 0x321d..=0x321e | 0x3250..=0x325f | 0x327c..=0x327e | 0x32b1..=0x32bf | 0x32cc..=0x32cf
    | 0x3377..=0x337a | 0x33de..=0x33df | 0x33ff | 0x4dc0..=0x4dff | 0xa490..=0xa4c6
    | 0xa60d..=0xa60f | 0xa673 | 0xa67e..=0xa67f | 0xa700..=0xa721 | 0xa788 | 0xa828..=0xa82b
    | 0xa874..=0xa877 | 0xab6a..=0xab6b | 0xfbc3..=0xfbd2 | 0xfd3e..=0xfd4f | 0xfd90..=0xfd91
    | 0xfdc8..=0xfdcf | 0xfdfd..=0xfdff | 0xfe10..=0xfe19 | 0xfe30..=0xfe4f | 0xfe51 | 0xfe54
    | 0xfe56..=0xfe5e | 0xfe60..=0xfe61 | 0xfe64..=0xfe68 | 0xfe6b | 0xff01..=0xff02
    | 0xff06..=0xff0a | 0xff1b..=0xff20 | 0xff3b..=0xff40 | 0xff5b..=0xff65 | 0xffe2..=0xffe4
    | 0xffe8..=0xfffd | 0x10101 | 0x10140..=0x1018c | 0x10190..=0x101a0 | 0x1091f
    | 0x10b39..=0x10b3f | 0x10d6e | 0x10ed0..=0x10ed8 | 0x11052..=0x11065 | 0x11660..=0x1166c
    | 0x11fd5..=0x11fdc | 0x11fe1..=0x11ff1 | 0x16fe2 | 0x1cc00..=0x1ccd5 | 0x1ccfa..=0x1cef0
    | 0x1d1e9..=0x1d241 | 0x1d245 | 0x1d300..=0x1d356 | 0x1d6c1 | 0x1d6db | 0x1d6fb | 0x1d715
    | 0x1d735 | 0x1d74f | 0x1d76f | 0x1d789 | 0x1d7a9 | 0x1d7c3 | 0x1eef0..=0x1f0f5
    | 0x1f10b..=0x1f10f | 0x1f12f | 0x1f16a..=0x1f16f | 0x1f1ad | 0x1f260..=0x1fbef | 0x1fbfa
}

// Unicode keeps these blocks for the scripts that go from the right, and for their punctuation.
pub fn is_from_right(c: Char) -> Bool {
  Int(c) is 0x590..=0x8ff | 0xfb1d..=0xfdff | 0xfe70..=0xfefc | 0x10800..=0x10fff
    | 0x1e800..=0x1efff
}

fn is_like_arabic(code: Int) -> Bool {
  code is 0x600..=0x7bf | 0x860..=0x8ff | 0xfb50..=0xfefc | 0x10d00..=0x10d3f | 0x10ec0..=0x10eff
    | 0x10f30..=0x10f6f | 0x1ec70..=0x1eeff
}

pub fn of(c: Char) -> Class {
  if in_numbers(Int(c)) is some(class) { return class }
  if is_neutral(Int(c)) { return :neutral }
  category = unicode.category(c)
  if category is :nonspacing_mark | :enclosing_mark or c == '\u{180e}' { return :attached }
  if is_from_right(c) {
    return if is_like_arabic(Int(c)) { :arabic_letter } else { :right }
  }

  if category == :currency_symbol { :unit } else { :left }
}

// The bracket that closes this one, by Unicode's Bidi_Paired_Bracket.
pub fn closer_of(c: Char) -> Char? {
  if unicode.category(c) != :open_punctuation { return none }
  Char.of(u32(match Int(c) {
    0x201a | 0x201e | 0x2e42 | 0x301d | 0xfd3f | 0xfe17 | 0xfe35..=0xfe47 => return none
    0x5b | 0x7b | 0xff3b | 0xff5b => Int(c) + 2
    0x298d => 0x2990
    0x298f => 0x298e
    else => Int(c) + 1
  }))
}

test of {
  'a'       => :left
  'µ'       => :left
  'ש'       => :right
  'ب'       => :arabic_letter
  '۴'       => :digit
  '٤'       => :arabic_digit
  '४'       => :left
  '-'       => :sign
  '₪'       => :unit
  '،'       => :separator
  '\u{64e}' => :attached
  '🥂'      => :neutral
}

expect "([\{「)„a".chars.map(c => closer_of(c)) == [')', ']', '}', '」', none, none, none]
