import random
import ./ice

test "the whole glass is in the space that the tiniest window shows" (seed: Int) {
  var pen = Pen { rng: random.new(seed) }
  glass(edit pen)
  for mark in pen.picture {
    if mark is :stroke(ink) {
      reach = geometry.bounds(ink.paths).grown(ink.width / 2.0)
      expect geometry.encloses(ice.glass_space.outline(), reach.outline(), 0.0)
    }
  }
}
