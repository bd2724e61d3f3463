import random
import ./concertina
import ./ice

test "the whole glass is in the space that the tiniest window shows" (seed: Int) {
  var pen = Pen { rng: random.new(seed) }
  center = concertina.berg_center.point()
  pen.at(center.x, center.y, 1.0, glass)
  space =
    geometry.bounds([[ice.glass_space.top_left.point(), ice.glass_space.bottom_right.point()]])
  for mark in pen.picture {
    if mark is :stroke(ink) {
      reach = geometry.bounds(ink.paths).grown(ink.width / 2.0)
      expect geometry.encloses(space.outline(), reach.outline(), 0.0)
    }
  }
}
