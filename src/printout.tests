// Reads a saved sheet back from its SVG, so that tests see what the printer gets.
import ./geometry { Point, Rect, point }

pub data Printout { svg: Text }

fn attribute(element: Str, name: Str) -> Str {
  (_, some(rest)) = element.cut_text(" {name}=\"") else panic("no {name} in {element}")
  rest.cut('"').0
}

fn number(text: Str) -> F64 { text.to_float() else panic("{text} isn't a number") }

fn Printout.view(self) -> Rect {
  [left, top, width, height] = attribute(@svg, "viewBox").words().map(word => number(word)) else {
    panic("a viewBox has four numbers")
  }

  Rect { left, top, right: left + width, bottom: top + height }
}

// Measured from the top left corner of the paper.
fn points_of(element: Str, view: Rect) -> List<Point> {
  attribute(element, "d").replace("M", " ").replace("Z", "").words().map(pair => {
    (x, some(y)) = pair.cut(',') else panic("{pair} isn't a point")
    point(number(x) - view.left, number(y) - view.top)
  })
}

pub fn Printout.guides(self, kind: Str) -> List<List<Point>> {
  view = @view()
  start = "<path class=\"{kind}\""
  @svg.lines().filter(line => line.starts_with(start)).map(line => points_of(line, view))
}

// From the largest to the smallest.
pub fn Printout.cuts(self) -> List<List<Point>> {
  @guides("cut").sorted_by(cut => -geometry.area(cut).abs())
}

// The areas that are colored in, in any strong blue.
pub fn Printout.blue_patches(self) -> List<List<Point>> {
  view = @view()
  fills = @svg.lines().filter(line => line.starts_with("<path") and line.contains(" fill=\"#"))
  fills.filter(line => is_blue(attribute(line, "fill"))).map(line => points_of(line, view))
}

fn is_blue(color: Str) -> Bool {
  hex = color[1..].parse_digits(16) else panic("{color} isn't a color")
  (red, green, blue) = (hex >> 16, (hex >> 8) % 256, hex % 256)
  red < 150 and red <= green and green + 25 < blue
}
