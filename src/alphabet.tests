// Holds the alphabet to golden/alphabet.html, a record of its shapes that has been checked by eye.
// The other tests read ink by the alphabet, so only these can tell that a shape is the wrong one.

const page: [u8] = embed "golden/alphabet.html"

type Shape = List<List<Point>>

fn between(line: Str, opening: Str, closing: Str) -> Text {
  copy line.split_text(opening).list()[1].split_text(closing).list()[0]
}

fn point_in(pair: Str) -> Point {
  numbers = pair.split(',').map(number => number.to_float() else panic("{number} isn't a number"))
  point(numbers[0], numbers[1])
}

// Each character in the record, with its shape.
fn record() -> Map<Text, Shape> {
  var shapes = Map<Text, Shape>()
  for line in page.utf8_lossy().lines().filter(line => line.starts_with("<figure>")) {
    paths = between(line, "d=\"M", "\"").split('M')
    shapes[between(line, "<b>", "</b>")] =
      paths.map(path => path.words().map(pair => point_in(pair)))
  }

  shapes
}

// The record rounds to hundredths.
fn is_alike(drawn: [List<Point>], recorded: [List<Point>]) -> Bool {
  drawn.map(path => path.size) == recorded.map(path => path.size) and every i in 0..drawn.size {
    every j in 0..drawn[i].size { drawn[i][j].distance(recorded[i][j]) < 0.02 }
  }
}

test "each character in the record is drawn as it is there" {
  shapes = record()
  expect shapes.size == 118
  expect shapes.keys().filter(text => not is_alike(strokes(text) else [], shapes[text])) == []
}

// So no swap of two shapes can pass the test above.
test "only middle dots, quotes, dashes and hearts share a shape" {
  shapes = record()
  twins = shapes.keys()
    .map(text => shapes.keys().filter(other => is_alike(shapes[text], shapes[other])).join(""))
  expect Set.of(twins.filter(alike => not shapes.has(alike))).keys()
    == ["·‧∙⋅", "'’‘", "\"“”", "–—", "♥❤"]
}

// Whether it's drawn as the record's letter and then the record's accents, wherever those stand.
fn is_made_from(shapes: Map<Text, Shape>, text: Str, drawn: Shape) -> Bool {
  parts = unicode.nfd(text).char_list()
  if shapes.get(unicode.nfd(text)) is some(shape) { return is_alike(drawn, shape) }
  var accents = List<Shape>()
  for accent in parts[1..] {
    on_an_a = shapes.get("a{accent}") else return false
    accents.push(on_an_a[shapes["a"].size..].list())
  }

  has_one_on_top = accents.any(accent => geometry.bounds(accent).bottom < 5.0)
  letter = if parts[0] == 'i' and has_one_on_top { "ı" } else { "{parts[0]}" }
  var expected = shapes.get(letter) else return false
  for accent in accents {
    first = drawn.get(expected.size) else return false
    expected.append(moved(accent, first[0].minus(accent[0][0])))
  }

  is_alike(drawn, expected)
}

test "every character that the felt-tip knows, and every accent on an a, comes from the record" {
  shapes = record()
  var wrong = List<Text>()
  for code in 0..0x110000 {
    c = Char.of(u32(code)) else continue
    for text in ["{c}", "a{c}"] {
      if strokes(text) is some(drawn) and not is_made_from(shapes, text, drawn) {
        wrong.push(copy text)
      }
    }
  }

  expect wrong == []
}
