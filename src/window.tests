import random
import ./geometry
import ./ice

// The claims about nesting rest on `shows`, so it's compared with counting the sides that a ray
// crosses.
test "a window shows what its outline encloses" (seed: Int, stage: ice.Stage) {
  var rng = random.new(seed)
  outline = ice.calve(edit rng, 8).window(stage)
  points = outline.map(corner => corner.point())
  for _ in 0..100 {
    spot = Spot { x: rng.between(0, 100_000), y: rng.between(35_000, 165_000) }

    // A spot on the cut itself could go either way.
    is_on_the_cut = not clearance.clears_outline(outline, [spot], 1)
    if not is_on_the_cut {
      expect shows(outline, spot) == geometry.contains(points, spot.point())
    }
  }
}

test "an outline that doubles back isn't a fan" {
  around = [(-30, 0), (-10, -30), (10, -30), (30, 0), (0, 40)]
  var outline =
    around.map(((x, y)) => Spot { x: berg_center.x + 1000 * x, y: berg_center.y + 1000 * y })
  expect is_fan(outline) and not is_fan(outline.reversed())
  outline.swap(1, 2)
  expect not is_fan(outline)
}
