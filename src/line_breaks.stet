// Breaks a text into words, and words into lines. Lengths are in the alphabet's units.
import unicode
import ./alphabet
import ./geometry { Rect }
import ./reading_order
import ./typesetting { Line, Phrase, phrase_of, set_line, spread, word_gap }

// A piece of text that isn't broken across lines.
pub data Word { phrase: Phrase, width: F64, starts_line: Bool }

// Such a mark keeps to the word before it.
fn is_closing(grapheme: Str) -> Bool {
  grapheme != "&" and grapheme.chars.all(c => unicode.category(c) == :other_punctuation)
}

// Korean and full-width Latin are as wide as Chinese, but they have spaces between their words.
fn needs_no_space(grapheme: Str) -> Bool {
  unicode.display_width(grapheme) == 2
    and not grapheme.chars.any(c => unicode.script(c) is :hangul | :latin)
}

// A line can break after a space, a hyphen, or a character of a script that has no spaces.
fn can_break(before: Str, rest: [Str]) -> Bool {
  require not rest.is_empty()

  // After a space, a mark opens a word, as in "#tag", unless it stands alone, as in "Bravo !".
  if before == " " {
    return not rest[..rest.find(" ") else rest.size].all(is_closing)
  }

  (before == "-" or needs_no_space(before)) and rest[0] != " " and not is_closing(rest[0])
}

fn split_line(text: Str, lead: Str?) -> List<Word> {
  spaced = unicode.words(text).join(" ")
  graphemes = unicode.graphemes(spaced).list()
  flow = reading_order.flow_of(text)
  var depths = lead.map(name => phrase_of(name).depths) else []
  depths.append(reading_order.depths(graphemes[depths.size..], flow))
  var phrases = List<Phrase>()
  for at, grapheme in graphemes {
    if at == 0 or can_break(graphemes[at - 1], graphemes[at..]) {
      phrases.push(Phrase { text: "", depths: [], flow })
    }

    edit phrase = phrases[phrases.size - 1]
    phrase.text.add(grapheme)
    phrase.depths.push(depths[at])
  }

  List.filled_by(phrases.size, i => Word {
    phrase: phrases[i],
    width: typesetting.width(phrases[i].text),
    starts_line: i == 0,
  })
}

// `lead` is a name that the text begins with, which keeps the depths that it has by itself.
pub fn split_words(text: Str, lead: Str? = none) -> List<Word> {
  var words = List<Word>()
  for at, line in text.lines() {
    words.append(split_line(line, if at == 0 { lead } else { none }))
  }

  words
}

// The words of one written line, without the space after the last.
fn joined(words: [Word]) -> Phrase {
  text = words.map(word => word.phrase.text[..]).join("")
  var depths = words.flat_map(word => word.phrase.depths)
  depths.truncate(unicode.grapheme_count(text.trim()))
  Phrase { text: text.trim(), depths, flow: words[0].phrase.flow }
}

// Lines are evenly spaced, whether or not their letters have tails.
pub fn with_tail(ink: Rect, is_last: Bool) -> Rect {
  if is_last {
    ink
  } else {
    Rect { ..ink, bottom: max(ink.bottom, alphabet.tail + spread) }
  }
}

pub fn line_of(words: [Word], is_last: Bool) -> Line {
  var line = set_line(joined(words))
  line.ink = with_tail(line.ink, is_last)
  line
}

fn wrap(words: [Word], limit: F64) -> List<[Word]> {
  var lines = List<[Word]>(), start = 0, used = 0.0
  for at, word in words {
    if at > 0 and (word.starts_line or used + word.width > limit) {
      lines.push(words[start..at])
      start = at
      used = 0.0
    }

    used += word.width + word_gap
  }

  if not words.is_empty() { lines.push(words[start..]) }
  lines
}

// The most even way to break the words into `count` lines, or as near to that as they allow.
pub fn balanced(words: [Word], count: Int) -> List<Line> {
  var narrow = 0.0, wide = 1.0
  for word in words { wide += word.width + word_gap }
  for _ in 0..20 {
    middle = (narrow + wide) / 2.0
    if wrap(words, middle).size <= count { wide = middle } else { narrow = middle }
  }

  lines = wrap(words, wide)
  List.filled_by(lines.size, at => line_of(lines[at], is_last: at == lines.size - 1))
}
