fn square(low: F64, high: F64) -> List<Point> {
  Rect { left: low, top: low, right: high, bottom: high }.outline()
}

// A 10 mm square with a notch from the top edge down to `depth`.
fn notched(depth: F64) -> List<Point> {
  [point(0.0, 0.0), point(4.0, 0.0), point(5.0, depth), point(6.0, 0.0)] + square(0.0, 10.0)[1..]
}

test "a triangle's area and center of mass" {
  triangle = [point(0.0, 0.0), point(6.0, 0.0), point(0.0, 3.0)]
  expect area(triangle) == 9.0
  expect center_of_mass(triangle).distance(point(2.0, 1.0)) < 1e-9
}

test "an outline encloses another only with the whole margin to spare" {
  expect encloses(square(0.0, 10.0), square(2.0, 8.0), 2.0)
  expect not encloses(square(0.0, 10.0), square(2.0, 8.0), 2.1)
  expect not encloses(square(2.0, 8.0), square(0.0, 10.0), 1.0)
  expect not encloses(square(0.0, 10.0), square(20.0, 30.0), 1.0)
}

test "a notch counts, though every corner of the inner outline is clear of it" {
  expect encloses(notched(1.0), square(2.0, 8.0), 0.5)
  expect not encloses(notched(1.8), square(2.0, 8.0), 0.5)
  expect not encloses(notched(5.0), square(2.0, 8.0), 0.5)
}

test "an outline grows evenly, whichever way it runs" {
  expect grown(square(2.0, 8.0), 2.0) == square(0.0, 10.0)
  expect grown(square(0.0, 10.0).reversed(), -2.0) == square(2.0, 8.0).reversed()
}

expect area(without_dents(notched(5.0))) == 100.0

test "what's beyond a line is cut off straight, even across a dent" {
  arch = [(0, 0), (8, 0), (8, 8), (6, 8), (6, 4), (2, 4), (2, 8), (0, 8)].map(
    ((x, y)) => point(F64(x), F64(y))
  )
  expect [-1.0, 0.0, 2.0, 6.0, 8.0].map(y => area(beyond(arch, point(0.0, y), point(0.0, 1.0))))
    == [48.0, 48.0, 32.0, 8.0, 0.0]
  expect area(beyond(arch, point(2.0, 0.0), point(-1.0, 0.0))) == 16.0
}
