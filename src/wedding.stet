// What the card has to say.
import unicode

pub data Wedding { partners: (Text, Text), guests: List<Text>, message: Text }

// Each case says which text is at fault, as in "a guest's name".
pub type Refusal = blank(Text) | unprintable(Text) | too_long(Text)

pub fn Refusal.message(self) -> Text {
  match self {
    :blank(what) => "{what} is blank"
    :unprintable(what) => "{what} has a character that can't be printed"
    :too_long(what) => "{what} is too long to be readable on the card"
  }
}

// Runs of whitespace become single spaces.
fn tidy(text: Str, what: Str) -> Text {
  tidied = unicode.words(text).join(" ")

  // XML has no way to write the last two.
  if tidied.chars.any(c => c.is_unsafe_to_print() or c is '\u{fffe}' | '\u{ffff}') {
    fail Refusal.unprintable(what)
  }

  if tidied.chars.all(c => c == ' ' or unicode.is_default_ignorable(c)) { fail Refusal.blank(what) }
  tidied
}

pub fn Wedding.new(first: Str, second: Str, guests: [Text], message: Str) -> Wedding {
  Wedding {
    partners: (tidy(first, "a partner's name"), tidy(second, "a partner's name")),
    guests: guests.map(guest => tidy(guest, "a guest's name")),
    message: tidy(message, "the message"),
  }
}

pub fn Wedding.couple(self) -> Text { "{@partners.0} & {@partners.1}" }

expect Wedding(" Ada\n L ", "Bo", [], "Hi").couple() == "Ada L & Bo"
expect Wedding("Ada", "Bo", [" \u{200b}"], "Hi") fails :blank("a guest's name")
expect Wedding("Ada", "Bo", [], "Hi\u{7}") fails :unprintable("the message")
