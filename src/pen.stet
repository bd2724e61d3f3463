// A box of fat felt-tips, in an unsteady hand.
import math { tau }
import random
import ./geometry { Point, point }
import ./notation
import ./picture { Color, Picture, Placement, Stroke, rgb }

// There's no pink, since that's the color of cuts.
pub table Ink | hex: u32 {
  navy        | 0x1b2a55
  blue        | 0x2f7fe0
  sky         | 0x8fd3f8
  frost       | 0xd5f0fc
  sea         | 0x62dbd3
  teal        | 0x12969c
  green       | 0x3cb043
  yellow      | 0xffd21f
  sand        | 0xffdc85
  orange      | 0xff8f1f
  red         | 0xe8391f
  brown       | 0xb5732f
  purple      | 0x9a66e0
  gray        | 0xa5b2c4
  white       | 0xffffff
}

pub fn Ink.color(self) -> Color { rgb(@hex) }

// The furthest that a line strays from its course, as a share of its width.
pub const wobble = 0.3

// `placement` says where doodles go, which are written in ./notation around their own origin.
pub type Pen {
  pub rng: random.Rng,
  pub picture: Picture = [],
  pub placement: Placement = Placement { shift: point(0.0, 0.0) },
}

pub fn Pen.new(edit rng: random.Rng) -> Pen { Pen { rng: random.new(rng.next()) } }

pub fn Pen.between(edit self, low: F64, high: F64) -> F64 { low + (high - low) * @rng.float() }

// Follows the points with a slow drift and a quicker tremble.
fn Pen.shaky(edit self, points: [Point], width: F64) -> List<Point> {
  drift = @between(0.0, tau)
  tremble = @between(0.0, tau)
  var shaken = List<Point>(), traveled = 0.0, last = points[0]
  for goal in points {
    length = last.distance(goal)
    steps = (length / (2.0 * width)).ceil().to_int_clamped(1, 1000)
    for step in 1..=steps {
      traveled += length / F64(steps) / width
      stray = geometry.polar(drift + traveled * 0.21, 0.65 * wobble * width)
        .plus(geometry.polar(tremble - traveled * 0.67, 0.35 * wobble * width))
      shaken.push(last.toward(goal, F64(step) / F64(steps)).plus(stray))
    }

    last = goal
  }

  shaken
}

pub fn Pen.lines(edit self, paths: [List<Point>], color: Color, width: F64, opacity: F64 = 0.92) {
  shaken = paths.map(path => @shaky(path, width))
  @picture.push(:stroke(Stroke { paths: shaken, color, width, opacity }))
}

// The parts inside the outline of parallel lines that are `gap` apart.
fn hatching(outline: [Point], along: Point, gap: F64) -> List<List<List<Point>>> {
  offsets = outline.map(spot => along.cross(spot))
  var rows = List<List<List<Point>>>(), offset = (offsets.min() else return []) + gap / 2.0
  edges = geometry.edges(outline)
  while offsets.any(corner => corner > offset) {
    hits = edges.filter_map(((from, to)) => {
      (a, b) = (along.cross(from) - offset, along.cross(to) - offset)
      if (a > 0.0) == (b > 0.0) { none } else { some(from.toward(to, a / (a - b))) }
    })

    rows.push(hits.sorted_by(hit => along.dot(hit)).chunks(2).map(ends => copy ends))
    offset += gap
  }

  rows
}

// Colors in with strokes that leave dark streaks where they overlap, and pale ones where they miss.
pub fn Pen.color_in(edit self, outline: [Point], color: Color, nib: F64, slant: F64 = -0.6) {
  @picture.push(:fill(outline, color.blend(rgb(0xffffff), 0.4)))
  rows = hatching(outline, geometry.polar(slant + @between(-0.04, 0.04), 1.0), nib * 0.86)
  for pass in 0..2 {
    var paths = List<List<Point>>()
    for row in pass..rows.size by 2 { paths.extend(rows[row]) }
    if not paths.is_empty() { @lines(paths, color, nib, opacity: 0.66) }
  }
}

// Draws something with its origin at (x, y). A negative scale flips it from left to right.
pub fn Pen.at(edit self, x: F64, y: F64, scale: F64, doodle: fn(edit Pen)) {
  outer = @placement
  @placement = Placement {
    scale_x: outer.scale_x * scale,
    scale_y: outer.scale_y * scale.abs(),
    shift: outer.apply(point(x, y)),
  }

  doodle(edit self)
  @placement = outer
}

pub fn Pen.placed(self, points: [Point]) -> List<Point> {
  points.map(spot => @placement.apply(spot))
}

// A nib is finer for a small doodle, but not in proportion.
fn Pen.nib(self, width: F64) -> F64 { width * @placement.scale_y.sqrt() }

pub fn Pen.line(edit self, ink: Ink, strokes: Str, width: F64 = 1.0) {
  @lines(notation.strokes(strokes).map(stroke => @placed(stroke)), ink.color(), @nib(width))
}

// Colors in, with no outline.
pub fn Pen.patch(edit self, ink: Ink, outlines: Str) {
  for outline in notation.strokes(outlines) { @color_in(@placed(outline), ink.color(), @nib(1.3)) }
}

pub fn Pen.shape(edit self, ink: Ink, outlines: Str) {
  for outline in outlines.split(';') {
    @patch(ink, outline)
    @line(:navy, outline)
  }
}

pub fn Pen.dot(edit self, ink: Ink, x: F64, y: F64, width: F64 = 1.4) {
  @lines([@placed([point(x, y), point(x + 0.1, y)])], ink.color(), @nib(width), opacity: 1.0)
}

test "doodles nest, and the pen goes back to where it was" {
  var pen = Pen { rng: random.new(1) }
  pen.at(10.0, 20.0, -2.0, (edit outer) => outer.at(1.0, 1.0, 3.0, (edit inner) => {
    expect inner.placed([point(1.0, 1.0)]) == [point(2.0, 28.0)]
  }))

  expect pen.placed([point(1.0, 1.0)]) == [point(1.0, 1.0)]
}

test "a line wobbles, but no further than it should" (seed: Int) {
  var pen = Pen { rng: random.new(seed) }
  line = pen.shaky([point(0.0, 0.0), point(100.0, 0.0)], 2.0)
  expect line.any(spot => spot.y.abs() > 0.2)
  expect line.all(spot => spot.y.abs() <= 2.0 * wobble)
}

test "hatching skips the gap between two arms of a shape" {
  cup = [(0, 0), (2, 0), (2, 4), (6, 4), (6, 0), (8, 0), (8, 8), (0, 8)]
  rows = hatching(cup.map(((x, y)) => point(F64(x), F64(y))), point(1.0, 0.0), 4.0)
  expect rows.map(row => row.flat_map(ends => ends.map(end => end.x)))
    == [[0.0, 2.0, 6.0, 8.0], [0.0, 8.0]]
}
