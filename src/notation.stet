// A short way to write the strokes of letters and doodles. Strokes are separated by semicolons.
//
//     0,0 4,0 4,3       straight lines through these points
//     ~ 0,0 4,0! 4,3    a smooth curve through them, with a sharp corner at any that has a !
//     0,0 4,0 4,3 z     either kind, closed
//     o 5,5 3,2         an oval: its center, then its two radii
//
// Only this program's own drawings are written in it, so a mistake is a bug.
import ./geometry { Point, point }

data Knot { at: Point, is_sharp: Bool }

fn knot(word: Str) -> Knot {
  (x, some(y)) = word.trim_suffix("!").cut(',') else panic("{word} has no comma")
  Knot { at: point(coordinate(x), coordinate(y)), is_sharp: word.ends_with("!") }
}

fn coordinate(text: Str) -> F64 { text.to_float() else panic("{text} isn't a number") }

// The curve's direction at a knot, scaled to make a Bézier handle toward a knot `reach` away.
fn handle(knots: [Knot], index: Int, is_closed: Bool, reach: F64) -> Point {
  is_end = index == 0 or index == knots.size - 1
  if knots[index].is_sharp or (is_end and not is_closed) { return point(0.0, 0.0) }
  before = knots[(index + knots.size - 1) % knots.size].at
  after = knots[(index + 1) % knots.size].at
  after.minus(before).times(0.37 * reach / after.distance(before))
}

fn curve(knots: [Knot], is_closed: Bool) -> List<Point> {
  var points: List<Point> = [knots[0].at]
  spans = if is_closed { knots.size } else { knots.size - 1 }
  for index in 0..spans {
    next = (index + 1) % knots.size
    (a, d) = (knots[index].at, knots[next].at)
    b = a.plus(handle(knots, index, is_closed, a.distance(d)))
    c = d.minus(handle(knots, next, is_closed, a.distance(d)))
    for step in 1..6 {
      t = F64(step) / 6.0
      middle = b.toward(c, t)
      points.push(a.toward(b, t).toward(middle, t).toward(middle.toward(c.toward(d, t), t), t))
    }

    points.push(d)
  }

  points
}

fn stroke(text: Str) -> List<Point> {
  words = text.words().list()
  is_closed = words.last() == "z"
  knots = words.filter(word => word != "~" and word != "o" and word != "z").map(word => knot(word))
  if words[0] == "~" { return curve(knots, is_closed) }
  if words[0] == "o" {
    (center, radii) = (knots[0].at, knots[1].at)
    ring = geometry.circle(point(0.0, 0.0), 1.0)
    return (ring + [ring[0]]).map(spot => center.plus(point(spot.x * radii.x, spot.y * radii.y)))
  }

  (if is_closed { knots + [knots[0]] } else { knots }).map(each_knot => each_knot.at)
}

pub fn strokes(text: Str) -> List<List<Point>> { text.split(';').map(piece => stroke(piece)) }

test "reads straight strokes, open and closed" {
  (a, b, c) = (point(0.0, 0.0), point(4.0, -1.5), point(4.0, 3.0))
  expect strokes("0,0 4,-1.5; 0,0 4,-1.5 4,3 z") == [[a, b], [a, b, c, a]]
}

test "a curve goes through its points, and bulges between them unless they're sharp" {
  round = stroke("~ 0,-5 5,0 0,5 -5,0 z")
  expect round.has(point(5.0, 0.0)) and round.first() == round.last()
  expect round.all(spot => 4.8 < spot.distance(point(0.0, 0.0)) < 5.2)
  expect (geometry.area(stroke("~ 0,-5! 5,0! 0,5! -5,0! z")) - 50.0).abs() < 1e-9
}

expect 18.0 < geometry.area(stroke("o 5,5 3,2")) < 19.0
