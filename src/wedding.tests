// Everything that's drawn comes from a Wedding, so two that are equal make the same card.

fn with_text(text: Str) -> Wedding { Wedding(text, text, [text], text) }

test "no invisible character changes a Latin text, wherever it stands" {
  text = "Zoë-7!\n\nBo & Jo"
  for code in 0x80..0xe1000 {
    c = Char.of(u32(code)) else continue

    // Marks that change the direction of text are refused, and the last is part of Mongolian.
    if not unicode.is_default_ignorable(c) or c.is_unsafe_to_print() or c == '\u{180e}' { continue }
    for at in [0, 1, 4, 5, 6, 7, 8, 11, 12, text.size] {
      expect with_text("{text[..at]}{c}{text[at..]}") == with_text(text)
    }
  }
}

test "invisible characters that shape an emoji or another script are kept" {
  text = each(
    "❤\u{fe0f}",
    "7\u{fe0f}\u{20e3}",
    "👩\u{200d}🚀",
    "می\u{200c}خواهم",
    "क्\u{200d}ष",
    "葛\u{e0100}",
    "ᠨᠡᠷ\u{180e}ᠡ",
  )
  expect with_text(text).message == text
}

// These are all that Unicode has.
test "every kind of line ending breaks the message, and is a space in a name" {
  ending = each("\n", "\r\n", "\r", "\u{b}", "\u{c}", "\u{85}", "\u{2028}", "\u{2029}")
  occasion = with_text("Love,{ending}{ending}Jo{ending}Ann")
  expect occasion.message == "Love,\nJo\nAnn" and occasion.guests == ["Love, Jo Ann"]
}
