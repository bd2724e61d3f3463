import random
import ./line_breaks
import ./reading
import ./samples

test "unknown letters are typeset as one run, between the ones that are drawn" {
  line = set_line(phrase_of("Dr Иван Петров!"))
  expect line.runs.map(run => copy run.text) == ["Иван Петров"] and line.letters.size == 3
}

fn font_runs(text: Str) -> List<Text> { set_line(phrase_of(text)).runs.map(run => copy run.text) }

test font_runs {
  "محمد ٢٠٢٧"        => ["محمد", "٢٠٢٧"]
  "Иван (1), 李 2"   => ["Иван (1), 李"]
  "ルビー & ケン"    => ["ルビー & ケン"]
  "Иван 1 ư 2 Ольга" => ["Иван", "ư", "Ольга"]
  "טוב 🇮🇱"           => ["טוב 🇮🇱"]
  "★١٢ ٣٤"           => ["★١٢ ٣٤"]
  "Ж ١٢-٣٤ Ж"        => ["Ж", "١٢", "-", "٣٤", "Ж"]
  "★ 1 Иван 2 ★"     => ["★", "Иван", "★"]
}

test "every kind of middle dot is in felt-tip, unless it's between non-Latin letters" {
  dot = each("\u{b7}", "\u{2027}", "\u{2219}", "\u{22c5}")
  expect font_runs("Иван{dot}Ж") == ["Иван{dot}Ж"] and font_runs("Иван{dot}") == ["Иван"]
}

test "a wide accent keeps off the character in the font before it" {
  line = set_line(phrase_of("«ĩ"))
  expect geometry.bounds(line.letters[0]).left - nib / 2.0 - nib * wobble > line.runs[0].box.right
}

test "no letter's ink reaches the font on either side of it" {
  for code in 33..0x2800 {
    letter = "{Char.of(u32(code)) else panic("it's below the surrogates")}"
    if is_unknown(letter) { continue }
    line = set_line(phrase_of("«{letter}»"))
    ink = geometry.bounds(line.letters[0]).grown(nib / 2.0 + nib * wobble)
    expect line.runs[0].box.right < ink.left and ink.right < line.runs[1].box.left
  }
}

// Between the middles of their strokes, which are 1.55 wide.
fn gap_between(pair: Str) -> F64 {
  [one, other] = set_line(phrase_of(pair)).letters else panic("{pair} is two letters")
  gaps = one.flat_map(path => path.map(spot => reading.distance_to(other, spot)))
    + other.flat_map(path => path.map(spot => reading.distance_to(one, spot)))
  gaps.min() else panic("they have ink")
}

test "a wide accent keeps off the capital before it, as in Vĩnh and Tīna" {
  expect gap_between(each("Vĩ", "Tī", "Hĩ")) > 2.2
}

// How far a letter's last accent gets from the rest of it.
fn reach_of_accent(letter: Str) -> F64 {
  var strokes = alphabet.strokes(letter) else panic("{letter} is known")
  accent = strokes.pop() else panic("it has ink")
  accent.map(spot => reading.distance_to(strokes, spot)).max() else panic("it has ink")
}

test "an accent isn't lost in a tail, as in Thỵ and Kuģis" {
  expect reach_of_accent(each("ỵ", "ģ")) > 1.9
}

fn known_letters(codes_below: Int) -> List<Text> {
  List
    .filled_by(codes_below - 33, i => "{Char.of(u32(33 + i)) else panic("it's no surrogate")}")
    .filter(letter => not is_unknown(letter))
}

test "no letter is on top of the one before it" {
  set_time_limit(120s)
  seconds = known_letters(0x2800)
  for first in known_letters(127) + ["ĩ", "Ï", "ő", "ą", "ł", "Ú"] {
    for second in seconds {
      [one, other] = set_line(phrase_of(first + second)).letters else panic("they're two letters")
      if geometry.bounds(other).left - geometry.bounds(one).right > 2.2 { continue }
      expect gap_between(first + second) > 2.2
    }
  }
}

test "every accent can be seen on every letter, also after another accent" {
  accents = List
    .filled_by(0x70, i => "{Char.of(u32(0x300 + i)) else panic("it's an accent")}")
    .filter(accent => not is_unknown("a{accent}"))
  for letter in known_letters(127).filter(known => kind_of(known) == :latin_letter) {
    for first in accents + [""] {
      for second in accents { expect reach_of_accent(letter + first + second) > 1.9 }
    }
  }
}

fn expect_least_room_is_taken(text: Str) {
  words = line_breaks.split_words(text)
  var room = no_room
  for at, word in words {
    room = beside(room, least_room_for(word.phrase.text))
    (least, set) = (least_ink(room), line_breaks.line_of(words[..=at], is_last: true).ink)

    // They add up the same lengths in another order.
    expect least.width() <= set.width() + 1e-9 and least.height() <= set.height() + 1e-9
  }
}

test "no line takes less than the least room for its words" (seed: Int) {
  var rng = random.new(seed)
  expect_least_room_is_taken(samples.some_text(edit rng, 8))
}

test "no character takes less than its least room, in felt-tip or in the font" {
  for character in known_letters(0x2800) + ["★", "李", "Ж", "خَ", "رٍ", "Ẳ"] {
    expect_least_room_is_taken("H{character} {character}H")
    expect_least_room_is_taken("Ж{character} {character}Ж")
  }
}
