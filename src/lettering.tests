import random

fn box(wide: F64, high: F64) -> List<Point> {
  Rect { left: 0.0, top: 0.0, right: wide, bottom: high }.outline()
}

fn pieces(text: Str) -> List<Text> { split_words(text).map(word => word.text) }

test "lines break at spaces and hyphens, and between Chinese characters" {
  expect pieces(" Anne-Marie  O'Neil & Bo") == ["Anne-", "Marie ", "O'Neil ", "& ", "Bo"]
  expect pieces("新婚，快乐") == ["新", "婚，", "快", "乐"]
}

test "a short text gets the largest size, a longer one wraps, and too much is refused" {
  expect fit("Bo", box(40.0, 20.0), 8.0)?.size == 8.0
  expect fit("Great Aunt Wilhelmina", box(40.0, 20.0), 8.0)?.lines.size == 2
  expect fit("W".repeat(40), box(40.0, 20.0), 8.0) is none
  expect fit("word ".repeat(100), box(40.0, 20.0), 8.0) is none
}

test "a newline always starts a line" {
  expect fit("Love,\nJo", box(90.0, 40.0), 5.0)?.lines.size == 2
}

test "unknown letters are typeset as one run, between the ones that are drawn" {
  line = set_line("Dr Иван Петров!")
  expect line.typeset?.text == "Иван Петров" and line.letters.size == 3
}

test "every letter is written, and all the ink stays inside" (text: Text, seed: Int) {
  area = [point(0.0, 40.0), point(45.0, 0.0), point(90.0, 40.0)]
  fitted = fit(text, area, 12.0, :floor) else return
  expect pieces(text).join("") == text.lines().map(line => unicode.words(line).join(" ")).join("")
  var pen = Pen { rng: random.new(seed) }
  write(edit pen, fitted, :navy)
  [:words(_, marks)] = pen.picture else panic("the words are one mark")
  for mark in marks {
    if mark is :stroke(ink) {
      expect ink.paths.all(path => geometry.encloses(area, path, margin + ink.width / 2.0))
    } else {
      expect mark is :typeset(_, frame, _) and geometry.encloses(area, frame.outline(), margin)
    }
  }
}
