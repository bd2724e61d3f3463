// Reads a saved sheet back from its SVG, so that tests see what the printer gets.
import ./geometry { Point, Rect, point }

pub data Printout { svg: Text }

fn attribute(element: Str, name: Str) -> Str {
  (_, some(rest)) = element.cut_text(" {name}=\"") else panic("no {name} in {element}")
  rest.cut('"').0
}

fn number(text: Str) -> F64 { text.to_float() else panic("{text} isn't a number") }

fn Printout.view(self) -> Rect {
  [left, top, width, height] = attribute(@svg, "viewBox").words().map(word => number(word)) else {
    panic("a viewBox has four numbers")
  }

  Rect { left, top, right: left + width, bottom: top + height }
}

// Measured from the top left corner of the paper.
fn points_of(element: Str, view: Rect) -> List<Point> {
  attribute(element, "d").replace("M", " ").replace("Z", "").words().map(pair => {
    (x, some(y)) = pair.cut(',') else panic("{pair} isn't a point")
    point(number(x) - view.left, number(y) - view.top)
  })
}

pub fn Printout.guides(self, kind: Str) -> List<List<Point>> {
  view = @view()
  start = "<path class=\"{kind}\""
  @svg.lines().filter(line => line.starts_with(start)).map(line => points_of(line, view))
}

// From the largest to the smallest.
pub fn Printout.cuts(self) -> List<List<Point>> {
  @guides("cut").sorted_by(cut => -geometry.area(cut).abs())
}

// The areas that are colored in, in any strong blue.
pub fn Printout.blue_patches(self) -> List<List<Point>> {
  view = @view()
  fills = @svg.lines().filter(line => line.starts_with("<path") and line.contains(" fill=\"#"))
  fills.filter(line => is_blue(attribute(line, "fill"))).map(line => points_of(line, view))
}

// A stroke of a felt-tip, or an area that it colors in, whose `spread` is 0.
pub data Paint { color: Text, paths: List<List<Point>>, spread: F64 }

pub fn Paint.is_blue(self) -> Bool { is_blue(@color) }
pub fn Paint.room(self) -> Rect { geometry.bounds(@paths).grown(@spread) }

// All that the felt-tips drew, with each over those before it.
pub fn Printout.paint(self) -> List<Paint> {
  view = @view()
  @svg.lines().filter(line => line.starts_with("<path")).filter_map(line => {
    if line.contains(" fill=") {
      return Paint { color: attribute(line, "fill"), paths: [points_of(line, view)], spread: 0.0 }
    }

    if not line.contains(" stroke-opacity=") { return none }
    ink = ink_of(line, view)
    Paint {
      color: attribute(line, "stroke"),
      paths: ink.map(((path, _)) => path),
      spread: ink[0].1,
    }
  })
}

fn is_blue(color: Str) -> Bool {
  hex = color[1..].parse_digits(16) else panic("{color} isn't a color")
  (red, green, blue) = (hex >> 16, (hex >> 8) % 256, hex % 256)
  red < 150 and red <= green and green + 25 < blue
}

// A run of the font: its size, and how far its baseline is below the top of its box.
pub data Setting { font_size: F64, drop: F64 }

// `ink` has the middle of each stroke and the edge of each typeset box, with how far ink spreads.
// `in_font` has the text of each box, and `from_right` says if the viewer is told to start it at
// the right. The label is only what they say they are, and ./reading checks what the ink spells.
pub data Words {
  label: Text,
  ink: List<(List<Point>, F64)>,
  in_font: List<Text>,
  from_right: List<Bool>,
  settings: List<Setting>,
}

fn unescaped(xml: Str) -> Text {
  xml
    .replace("&lt;", "<")
    .replace("&gt;", ">")
    .replace("&quot;", "\"")
    .replace("&#39;", "'")
    .replace("&amp;", "&")
}

fn font_text_of(element: Str) -> Text? {
  (before, some(_)) = element.cut_text("</text>") else return none
  unescaped(try before.cut_last('>').1)
}

fn ink_of(element: Str, view: Rect) -> List<(List<Point>, F64)> {
  if element.starts_with("<path") {
    spread = number(attribute(element, "stroke-width")) / 2.0
    paths = attribute(element, "d")[1..].split('M')
    return paths.map(path => (points_of(" d=\"{path}\"", view), spread))
  }

  (left, top) =
    (number(attribute(element, "x")) - view.left, number(attribute(element, "y")) - view.top)
  (right, bottom) =
    (left + number(attribute(element, "width")), top + number(attribute(element, "height")))
  [(Rect { left, top, right, bottom }.outline(), 0.0)]
}

pub fn Printout.words(self) -> List<Words> {
  view = @view()
  @svg.split_text("<g role=\"img\"").list()[1..].map(rest => {
    lines = rest.cut_text("</g>").0.lines()
    Words {
      label: unescaped(attribute(lines[0], "aria-label")),
      ink: lines[1..].flat_map(line => ink_of(line, view)),
      in_font: lines[1..].filter_map(line => font_text_of(line)),
      from_right: lines
        .filter(line => line.contains("</text>"))
        .map(line => line.contains(` direction="rtl"`)),
      settings: lines.filter_map(line => line.cut_text("<text").1).map(text => Setting {
        font_size: number(attribute(text, "font-size")),
        drop: number(attribute(text, "y")),
      }),
    }
  })
}

// The felt-tip's part of the ink.
pub fn Words.strokes(self) -> List<(List<Point>, F64)> {
  @ink.filter(((_, spread)) => spread > 0.0)
}

// The font's part, with a box for each of its runs.
pub fn Words.boxes(self) -> List<Rect> {
  @ink.filter(((_, spread)) => spread == 0.0).map(((path, _)) => geometry.bounds([path]))
}

pub fn Words.is_inside(self, outline: [Point], margin: F64) -> Bool {
  not @ink.is_empty()
    and @ink.all(((path, spread)) => geometry.encloses(outline, path, margin + spread))
}

pub fn Words.room(self) -> Rect {
  geometry.bounds(@ink.map(((path, spread)) => geometry.bounds([path]).grown(spread).outline()))
}

// Walks along the guide in short steps.
pub fn Words.is_clear_of(self, guide: [Point], margin: F64) -> Bool {
  boxes = @ink.map(((path, spread)) => geometry.bounds([path]).grown(spread))
  near = geometry.bounds(boxes.map(box => box.outline())).grown(margin)
  for i in 1..guide.size {
    steps = (guide[i - 1].distance(guide[i]) * 2.0).ceil().to_int_clamped(1, 1000)
    for step in 0..=steps {
      spot = guide[i - 1].toward(guide[i], F64(step) / F64(steps))
      if distance_to(near, spot) > 0.0 { continue }
      if boxes.any(box => distance_to(box, spot) < margin) { return false }
    }
  }

  true
}

fn distance_to(box: Rect, spot: Point) -> F64 {
  spot.distance(point(spot.x.clamp(box.left, box.right), spot.y.clamp(box.top, box.bottom)))
}
