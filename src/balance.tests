import ./geometry { Point, point }

fn spot(x: Int, y: Int) -> Spot {
  Spot { x: berg_center.x + 1000 * x, y: berg_center.y + 1000 * y }
}

// Both have a crease that reaches `half` millimetres to each side.
fn triangle(half: Int, x: Int, height: Int) -> List<Spot> {
  [spot(-half, 0), spot(x, -height), spot(half, 0)]
}

fn foot(half: Int, x: Int, depth: Int) -> List<Spot> {
  [spot(half, 0), spot(x, depth), spot(-half, 0)]
}

test "a top-heavy or lopsided berg doesn't count as standing" {
  expect stands(triangle(20, 0, 20), foot(20, 0, 30))
  expect not stands(triangle(20, 0, 30), foot(20, 0, 20))
  expect stands(triangle(10, 0, 10), foot(10, 0, 15))
  expect not stands(triangle(10, 75, 10), foot(10, 0, 15))
}

// A plain version in floating point.
fn plainly_stands(peak: [Point], keel: [Point], margin: F64) -> Bool {
  peak_share = geometry.area(peak) / (geometry.area(peak) + geometry.area(keel))
  open = geometry.center_of_mass(peak)
  [open, point(open.x, 2.0 * keel[0].y - open.y)].all(peak_center => {
    geometry.encloses(keel, [geometry.center_of_mass(keel).toward(peak_center, peak_share)], margin)
  })
}

// A sloping edge may ask for up to 1.5 * sqrt(2) mm.
test "the exact check takes the bergs that plainly stand, and no others" {
  for (half, toe, depth) in [(6, 0, 12), (20, -9, 30), (40, 25, 40)] {
    for x in -48..=78 by 6 {
      for height in 1..45 {
        (peak, keel) = (triangle(half, x, height), foot(half, toe, depth))
        (above, below) = (peak.map(corner => corner.point()), keel.map(corner => corner.point()))
        if plainly_stands(above, below, 2.13) { expect stands(peak, keel) }
        if not plainly_stands(above, below, 1.499) { expect not stands(peak, keel) }
      }
    }
  }
}
