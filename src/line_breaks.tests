fn pieces(text: Str) -> List<Text> { split_words(text).map(word => word.phrase.text) }

test "lines break at spaces and hyphens, and between Chinese characters" {
  expect pieces(" Anne-Marie  O'Neil & Bo") == ["Anne-", "Marie ", "O'Neil ", "& ", "Bo"]
  expect pieces("Bravo ! ¡Olé! #tag") == ["Bravo ! ", "¡Olé! ", "#tag"]
  expect pieces("新婚，快乐") == ["新", "婚，", "快", "乐"]
}
