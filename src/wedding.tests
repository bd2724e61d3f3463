// Everything that's drawn comes from a Wedding, so two that are equal make the same card.
import random
import ./samples

fn with_text(text: Str) -> Wedding { Wedding(text, text, [text], text) }

test "no invisible character changes a Latin text, wherever it stands" {
  text = "Zoë-7!\n\nBo & Jo"
  for code in 0x80..0xe1000 {
    c = Char.of(u32(code)) else continue

    // This one is part of Mongolian.
    if not unicode.is_default_ignorable(c) or c == '\u{180e}' { continue }
    for at in [0, 1, 4, 5, 6, 7, 8, 11, 12, text.size] {
      expect with_text("{text[..at]}{c}{text[at..]}") == with_text(text)
    }
  }
}

test "invisible characters that shape an emoji or another script are kept" {
  text = each(
    "❤\u{fe0f}",
    "7\u{fe0f}\u{20e3}",
    "👩\u{200d}🚀",
    "می\u{200c}خواهم",
    "क्\u{200d}ष",
    "葛\u{e0100}",
    "ᠨᠡᠷ\u{180e}ᠡ",
  )
  expect with_text(text).greeting.message == text
}

// These are all that Unicode has.
test "every kind of line ending breaks the message, and is a space in a name" {
  ending = each("\n", "\r\n", "\r", "\u{b}", "\u{c}", "\u{85}", "\u{2028}", "\u{2029}")
  occasion = with_text("Love,{ending}{ending}Jo{ending}Ann")
  expect occasion.greeting.message == "Love,\nJo\nAnn"
    and occasion.groups[0].guests == ["Love, Jo Ann"]
}

const direction_marks =
  "\u{61c}\u{200e}\u{200f}\u{202a}\u{202b}\u{202c}\u{202d}\u{202e}\u{2066}\u{2067}\u{2068}\u{2069}"

// They can land anywhere, even inside an emoji or between a letter and its accent.
fn with_marks(edit rng: random.Rng, text: Str) -> Text {
  marks = direction_marks.char_list()
  var chars = text.char_list()
  for _ in 0..rng.between(1, 12) {
    chars.insert(rng.below(chars.size + 1), marks[rng.below(marks.size)])
  }

  chars.map(c => "{c}").join("")
}

type Answer = accepted(Wedding) | refused(Refusal)

fn answer_to(texts: [Text; 4]) -> Answer {
  :accepted(Wedding(texts[0], texts[1], [texts[2]], texts[3]) catch e { return :refused(e) })
}

test "marks of direction change neither a wedding nor its refusal" (seed: Int, odd: Text) {
  var rng = random.new(seed)
  var texts: [Text; 4] = ["", "", "", ""]
  for edit text in texts { text = samples.some_text(edit rng, 4, breaks: 0.2) }
  if rng.chance(0.5) {
    texts[rng.below(4)] = each(odd, "", " \r\n", "❤\u{fe0f} 7\u{fe0f}\u{20e3}")
  }

  var pasted = copy texts
  for edit text in pasted { text = with_marks(edit rng, text) }
  expect answer_to(pasted) == answer_to(texts)
}

test "every other control character is refused" {
  for code in 0..0xa0 {
    c = Char(u8(code))
    if unicode.category(c) != :control or c.is_space() { continue }
    expect Wedding("Ada", "B{c}o", [], "Hi") fails :unprintable("a partner's name")
    expect Wedding("Ada", "Bo", ["J{c}o"], "Hi") fails :unprintable(_)
    expect Wedding("Ada", "Bo", [], "H{c}i") fails :unprintable("a line of the message")
  }
}

table Typed | text: Str    | fault: Str {
  plain     | "Jo"         | ""
  pasted    | "\u{202a}Jo" | ""
  empty     | ""           | "is blank"
  only_mark | " \u{200f}"  | "is blank"
  bell      | "Ma\u{7}ry"  | "has a character that can't be printed"
}

test "a refusal gives the number of the first guest at fault" (before: u8, typed: List<Typed>) {
  guests = List.filled(Int(before), Typed.plain) + typed
  first = guests.find_where(guest => guest.fault != "")
  _ = Wedding("Ada", "Bo", guests.map(guest => copy guest.text), "Hi") catch refusal {
    at = first else panic("{refusal.message()}, but no guest is at fault")
    expect refusal.message() == "the name of guest {at + 1} {guests[at].fault}"
    return
  }

  expect first is none
}
