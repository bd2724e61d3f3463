import random
import ./samples

test "the shut preview stacks every panel exactly on the cover" {
  var rng = random.new(1)
  design = samples.sample_card(edit rng, 4)
  layers = shut(design, artwork.draw(edit rng, design)).picture[1..]
  expect layers.size == 7
  for layer in layers {
    :clipped(outlines, placement, _) = layer else panic("a layer is cut out")
    hole = placement.apply(geometry.center_of_mass(outlines[1]))
    expect hole.distance(point(98.0, 86.0)) < 1e-6
  }
}

test "open panels meet at their creases" {
  panel = each(0..8)
  corner = point(concertina.frame(panel).right, 0.0)
  expect standing(panel).apply(corner).distance(standing(panel + 1).apply(corner)) < 1e-9
}
