// Plane geometry in millimetres, with y running down the page. An outline is a list of points whose
// last is joined to its first.
import math { tau }

pub data Point { x: F64, y: F64 }

pub fn point(x: F64, y: F64) -> Point { Point { x, y } }
pub fn Point.plus(self, other: Point) -> Point { point(@x + other.x, @y + other.y) }
pub fn Point.minus(self, other: Point) -> Point { point(@x - other.x, @y - other.y) }
pub fn Point.times(self, factor: F64) -> Point { point(@x * factor, @y * factor) }
pub fn Point.dot(self, other: Point) -> F64 { @x * other.x + @y * other.y }
pub fn Point.cross(self, other: Point) -> F64 { @x * other.y - @y * other.x }
pub fn Point.distance(self, other: Point) -> F64 { @minus(other).dot(@minus(other)).sqrt() }

// The point that's `share` of the way from here to `goal`.
pub fn Point.toward(self, goal: Point, share: F64) -> Point { @plus(goal.minus(self).times(share)) }

pub data Rect { left: F64, top: F64, right: F64, bottom: F64 }

pub fn Rect.width(self) -> F64 { @right - @left }
pub fn Rect.height(self) -> F64 { @bottom - @top }

pub fn Rect.center(self) -> Point { point(@left, @top).toward(point(@right, @bottom), 0.5) }

// The smallest rectangle round some paths, which can't all be empty.
pub fn bounds(paths: [List<Point>]) -> Rect {
  far = F64.infinity()
  var box = Rect { left: far, top: far, right: -far, bottom: -far }
  for path in paths {
    for spot in path {
      box.left = min(box.left, spot.x)
      box.top = min(box.top, spot.y)
      box.right = max(box.right, spot.x)
      box.bottom = max(box.bottom, spot.y)
    }
  }

  box
}

pub fn moved(paths: [List<Point>], by: Point) -> List<List<Point>> {
  paths.map(path => path.map(spot => spot.plus(by)))
}

// How an outline on the strip looks from behind, when the strip is turned over like a page.
pub fn turned_over(outline: [Point]) -> List<Point> { outline.map(spot => point(-spot.x, spot.y)) }

pub fn Rect.turned_over(self) -> Rect { bounds([turned_over(@outline())]) }

pub fn Rect.grown(self, by: F64) -> Rect {
  Rect { left: @left - by, top: @top - by, right: @right + by, bottom: @bottom + by }
}

pub fn Rect.outline(self) -> List<Point> {
  [point(@left, @top), point(@right, @top), point(@right, @bottom), point(@left, @bottom)]
}

pub fn edges(outline: [Point]) -> List<(Point, Point)> {
  List.filled_by(outline.size, i => (outline[i], outline[(i + 1) % outline.size]))
}

// It's positive if the outline runs clockwise.
pub fn area(outline: [Point]) -> F64 {
  var total = 0.0
  for (from, to) in edges(outline) { total += from.cross(to) / 2.0 }
  total
}

pub fn center_of_mass(outline: [Point]) -> Point {
  var total = point(0.0, 0.0)
  for (from, to) in edges(outline) { total = total.plus(from.plus(to).times(from.cross(to))) }
  total.times(1.0 / (6.0 * area(outline)))
}

pub fn contains(outline: [Point], spot: Point) -> Bool {
  crossings = edges(outline).count(((from, to)) => {
    (from.y > spot.y) != (to.y > spot.y)
      and spot.x < from.toward(to, (spot.y - from.y) / (to.y - from.y)).x
  })

  crossings % 2 == 1
}

fn distance_to_edge(spot: Point, from: Point, to: Point) -> F64 {
  along = to.minus(from)
  if from == to { return spot.distance(from) }
  spot.distance(from.toward(to, (spot.minus(from).dot(along) / along.dot(along)).clamp(0.0, 1.0)))
}

fn keeps_away(spots: [Point], outline: [Point], margin: F64) -> Bool {
  edges(outline).all(((from, to)) => spots.all(spot => distance_to_edge(spot, from, to) >= margin))
}

// Whether any point of these paths is less than `gap` from one of the other paths.
pub fn comes_near(paths: [List<Point>], others: [List<Point>], gap: F64) -> Bool {
  others.any(other => any i in 1..other.size {
    paths.any(path => path.any(spot => distance_to_edge(spot, other[i - 1], other[i]) < gap))
  })
}

fn separates(from: Point, to: Point, a: Point, b: Point) -> Bool {
  along = to.minus(from)
  along.cross(a.minus(from)) * along.cross(b.minus(from)) < 0.0
}

fn crosses(first: [Point], second: [Point]) -> Bool {
  others = edges(second)
  edges(first)
    .any(((a, b)) => others.any(((c, d)) => separates(a, b, c, d) and separates(c, d, a, b)))
}

// Whether all of `inner` is inside `outer`, and at least `margin` from its edge.
pub fn encloses(outer: [Point], inner: [Point], margin: F64) -> Bool {
  inner.all(spot => contains(outer, spot))
    and keeps_away(inner, outer, margin)
    and keeps_away(outer, inner, margin)
    and not crosses(outer, inner)
}

// The part of an outline that's past `start` in this direction. If that's in pieces, they're joined
// along the cut.
pub fn beyond(outline: [Point], start: Point, direction: Point) -> List<Point> {
  var kept = List<Point>()
  for (from, to) in edges(outline) {
    (a, b) = (from.minus(start).dot(direction), to.minus(start).dot(direction))
    if a > 0.0 { kept.push(from) }
    if (a > 0.0) != (b > 0.0) { kept.push(from.toward(to, a / (a - b))) }
  }

  kept
}

pub fn polar(angle: F64, reach: F64) -> Point { point(angle.cos(), angle.sin()).times(reach) }

pub fn circle(center: Point, radius: F64) -> List<Point> {
  List.filled_by(24, i => center.plus(polar(tau * F64(i) / 24.0, radius)))
}

// Moves every edge outward, or inward if `by` is negative. An outline with dents can only move a
// little before its edges tangle.
pub fn grown(outline: [Point], by: F64) -> List<Point> {
  outward = if area(outline) > 0.0 { 1.0 } else { -1.0 }
  normals = edges(outline).map(((from, to)) => {
    point(to.y - from.y, from.x - to.x).times(outward / from.distance(to))
  })

  List.filled_by(outline.size, i => {
    (before, after) = (normals[(i + outline.size - 1) % outline.size], normals[i])
    outline[i].plus(before.plus(after).times(by / (1.0 + before.dot(after))))
  })
}

// The convex hull of an outline that can all be seen from one point inside it.
pub fn without_dents(outline: [Point]) -> List<Point> {
  turning = area(outline)
  var corners = copy outline
  loop {
    sides = edges(corners).map(((from, to)) => to.minus(from))
    dent = edges(sides).find_where(((a, b)) => a.cross(b) * turning < 0.0) else return corners
    _ = corners.remove((dent + 1) % corners.size)
  }
}
