// What the card has to say.
import unicode

pub data Wedding { partners: (Text, Text), guests: List<Text>, message: Text }

// Each case says which text is at fault, as in "a guest's name".
pub type Refusal = blank(Text) | unprintable(Text) | too_long(Text)

pub fn Refusal.message(self) -> Text {
  match self {
    :blank(what) => "{what} is blank"
    :unprintable(what) => "{what} has a character that can't be printed"
    :too_long(what) => "{what} is too long to be readable on the card"
  }
}

// Runs of whitespace become single spaces.
fn tidy(text: Str, what: Str) -> Text {
  tidied = unicode.words(text).join(" ")

  // XML has no way to write the last two.
  if tidied.chars.any(c => c.is_unsafe_to_print() or c is '\u{fffe}' | '\u{ffff}') {
    fail Refusal.unprintable(what)
  }

  if tidied.chars.all(c => c == ' ' or unicode.is_default_ignorable(c)) { fail Refusal.blank(what) }
  tidied
}

// The message keeps its line breaks, but not its blank lines.
fn tidy_message(message: Str) -> Text {
  lines = message.lines().filter(line => not unicode.trim(line).is_empty())
  if lines.is_empty() { fail Refusal.blank("the message") }
  lines.map(line => tidy(line, "a line of the message")).join("\n")
}

pub fn Wedding.new(first: Str, second: Str, guests: [Text], message: Str) -> Wedding {
  Wedding {
    partners: (tidy(first, "a partner's name"), tidy(second, "a partner's name")),
    guests: guests.map(guest => tidy(guest, "a guest's name")),
    message: tidy_message(message),
  }
}

// Long names break at the ampersand, so that one partner's surname isn't read as the other's name.
pub fn Wedding.couple(self) -> Text {
  is_long = unicode.display_width(@partners.0) + unicode.display_width(@partners.1) > 18
  "{@partners.0}{if is_long { "\n" } else { " " }}& {@partners.1}"
}

expect Wedding(" Ada\n L ", "Bo", [], "Hi").couple() == "Ada L & Bo"
expect Wedding("Ada", "Bo", [" \u{200b}"], "Hi") fails :blank("a guest's name")
expect Wedding("Ada", "Bo", [], "Hi\u{7}") fails :unprintable("a line of the message")
expect Wedding("Jacqueline Vázquez", "Søren", [], "Hi").couple() == "Jacqueline Vázquez\n& Søren"
expect Wedding("Ada", "Bo", [], "Love, \r\n\n Jo").message == "Love,\nJo"
expect Wedding("Ada", "Bo", [], " \n") fails :blank("the message")
