import random
import ./samples { GuestCount }

// The edge of a fat stroke can lap over the cut, but its middle mustn't.
fn expect_drawn_on_bergs(seed: Int, guests: GuestCount, table_name: Text? = none) {
  var rng = random.new(seed)
  design = samples.sample_card(edit rng, guests, table_name)
  for stage in 0..design.ice.windows {
    var pen = Pen(edit rng)
    face(edit pen, design, stage)
    window = design.window(stage)
    for mark in pen.picture {
      :stroke(ink) = mark else continue
      expect ink.paths.all(path => path.all(spot => geometry.contains(window, spot)))
    }
  }
}

test "all that's drawn on a berg leaves with it" (seed: Int, guests: GuestCount) {
  expect_drawn_on_bergs(seed, guests)
  expect_drawn_on_bergs(seed, guests, "Friends from school")
}

test "a crack doesn't cross a step in the keel" { expect_drawn_on_bergs(520, 1) }
