// What the cards have to say, and who they're for.
import unicode
import ./alphabet

// What every card of a wedding says.
pub data Greeting { partners: (Text, Text), message: Text }

// Guests who share a set of cards. They're those of one table, or everyone if there are no tables.
pub data Group { guests: List<Text>, table_name: Text? = none }

pub data Wedding { greeting: Greeting, groups: List<Group> }

// What to tell someone whose text is too long. Another seed can only help a text that's on a berg.
pub table Advice    | text: Str {
  no_advice         | ""
  shorten_or_reseed | ". Try a shorter name or another seed"
}

// Each case says which text is at fault, as in "the name of guest 2".
pub type Refusal = blank(Text) | unprintable(Text) | too_long(Text, Advice)

pub fn Refusal.message(self) -> Text {
  match self {
    :blank(what) => "{what} is blank"
    :unprintable(what) => "{what} has a character that can't be printed"
    :too_long(what, advice) => "{what} is too long to be readable on the card{advice.text}"
  }
}

// Pasted text brings characters that can't be seen, such as soft hyphens. They're only kept where
// they shape something in the font, as in an emoji or a Persian word.
fn as_seen(grapheme: Str) -> Text {
  visible = grapheme.chars.filter(c => not unicode.is_default_ignorable(c)).map(c => "{c}").join("")
  is_mongolian_gap = grapheme == "\u{180e}"
  is_emoji = visible is "♥" | "❤"
  if visible == grapheme or is_mongolian_gap or is_emoji { return grapheme }
  if visible.is_empty() or alphabet.strokes(visible) is not none { visible } else { grapheme }
}

pub fn is_blank(text: Str) -> Bool {
  text.chars.all(c => c.is_space() or unicode.is_default_ignorable(c))
}

fn is_direction_mark(c: Char) -> Bool {
  c is '\u{61c}' | '\u{200e}' | '\u{200f}' | '\u{202a}'..='\u{202e}' | '\u{2066}'..='\u{2069}'
}

// Runs of whitespace become single spaces.
pub fn tidy(typed: Str, what: Str) -> Text {
  // These go first, since one could part a letter from its accent.
  text = unicode.split_where(typed, is_direction_mark).join("")
  words = unicode.words(text)

  // XML has no way to write the last two.
  if words.any(
    word => word.chars.any(c => c.is_unsafe_to_print() or c is '\u{fffe}' | '\u{ffff}')
  ) {
    fail Refusal.unprintable(what)
  }

  if is_blank(text) { fail Refusal.blank(what) }
  words
    .map(word => unicode.graphemes(word).map(as_seen).join(""))
    .filter(word => word != "")
    .join(" ")
}

fn ends_line(c: Char) -> Bool { c is '\n'..='\r' | '\u{85}' | '\u{2028}' | '\u{2029}' }

// The message keeps its line breaks, but not its blank lines.
fn tidy_message(message: Str) -> Text {
  lines = unicode.split_where(message, ends_line).filter(line => not is_blank(line))
  if lines.is_empty() { fail Refusal.blank("the message") }
  lines.map(line => tidy(line, "a line of the message")).join("\n")
}

fn tidy_partners(first: Str, second: Str) -> (Text, Text) {
  (tidy(first, "a partner's name"), tidy(second, "a partner's name"))
}

pub fn Greeting.new(first: Str, second: Str, message: Str) -> Greeting {
  Greeting { partners: tidy_partners(first, second), message: tidy_message(message) }
}

// A wedding without tables. If several texts are at fault, the first of these is refused.
pub fn Wedding.new(first: Str, second: Str, guests: [Text], message: Str) -> Wedding {
  partners = tidy_partners(first, second)
  names = List.filled_by(guests.size, at => tidy(guests[at], "the name of guest {at + 1}"))
  Wedding {
    greeting: Greeting { partners, message: tidy_message(message) },
    groups: [Group { guests: names }],
  }
}

// Long names break at the ampersand, so that one partner's surname isn't read as the other's name.
pub fn Greeting.couple(self) -> Text {
  is_long = unicode.display_width(@partners.0) + unicode.display_width(@partners.1) > 18
  "{@partners.0}{if is_long { "\n" } else { " " }}& {@partners.1}"
}

expect Greeting(" Ada\n L ", "Bo", "Hi").couple() == "Ada L & Bo"
expect Wedding("Ada", "Bo", [" \u{200b}"], "Hi") fails :blank("the name of guest 1")
expect Greeting("Ada", "Bo", "Hi\u{7}") fails :unprintable("a line of the message")
expect Greeting("Jacqueline Vázquez", "Søren", "Hi").couple() == "Jacqueline Vázquez\n& Søren"
expect Greeting("Ada", "Bo", "Love, \r\n\n Jo").message == "Love,\nJo"
expect Greeting("Ada", "Bo", " \n") fails :blank("the message")
