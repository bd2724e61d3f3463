// Weddings for the tests to share.
import random
import ./card { Card }
import ./seating
import ./wedding { Greeting, Group, Wedding }

pub const names: List<Text> = [
  "Great Aunt Wilhelmina",
  "Jo",
  "Zoë Nguyễn-Ågren",
  "李明",
  "Bartholomew",
  "Peggy Quigley",
  "Dr Иван",
  "Mum & Dad",
]

pub type GuestCount = Int where 1 <= it <= 8

pub fn sample_card(edit rng: random.Rng, guests: GuestCount, table_name: Text? = none) -> Card {
  greeting = Greeting("Ada", "Bo", "We set out with rather more than this.")
  card.design(edit rng, greeting, table_name, seating.seats(names[..guests], greeting.partners))
}

// Beside plain letters there are tails, stacked accents, marks, and scripts that need the font.
const plain = "abcdefghijklmnopqrstuvwxyzABCDEFGHIJKLMNOPQRSTUVWXYZ"

const unusual: List<Text> = [
  "7",
  "&",
  "'",
  "\"",
  ",",
  ".",
  "!",
  "(",
  ")",
  "/",
  "-",
  "—",
  "♥",
  "ß",
  "Ø",
  "ç",
  "ĩ",
  "Ễ",
  "Ậ",
  "e\u{301}",
  "ư",
  "#",
  "<",
  "«",
  "👩\u{200d}🚀",
  "٢",
  "ש",
  "محمد",
  "Иван",
  "李",
  "明",
  "，",
]

fn some_word(edit rng: random.Rng) -> Text {
  var word = ""
  for _ in 0..rng.between(1, 9) {
    word.add(
      if rng.chance(0.25) {
        unusual[rng.below(unusual.size)]
      } else {
        "{Char(plain[rng.below(plain.size)])}"
      }
    )
  }

  word
}

// `breaks` is the chance that a word starts a new line.
pub fn some_text(edit rng: random.Rng, most_words: Int, breaks: F64 = 0.0) -> Text {
  var text = some_word(edit rng)
  for _ in 1..rng.between(1, most_words) {
    text.add(if rng.chance(breaks) { "\n" } else { " " })
    text.add(some_word(edit rng))
  }

  text
}

pub fn some_wedding(seed: Int, guests: Int) -> Wedding {
  var rng = random.new(seed)
  (first, second) = (some_text(edit rng, 4), some_text(edit rng, 4))
  invited = List.filled_by(guests, _ => some_text(edit rng, 3))
  Wedding(first, second, invited, some_text(edit rng, 50, breaks: 0.05))
}

// The same wedding, with all its guests at one table.
pub fn at_one_table(occasion: Wedding, name: Str) -> Wedding {
  guests = occasion.groups.flat_map(group => group.guests)
  Wedding { ..occasion, groups: [Group { guests, table_name: copy name }] }
}

// Every way to type the text with line breaks in place of some of its spaces.
pub fn breakings(text: Str) -> List<Text> {
  (first, some(rest)) = text.cut(' ') else return [copy text]
  breakings(rest).flat_map(tail => ["{first} {tail}", "{first}\n{tail}"].list())
}
