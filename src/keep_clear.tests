import random
import ./geometry { point }

// Whether two small letters are clear at this place on the shut card.
fn is_clear_at(x: F64, y: F64, ground: Ground, panel: Panel) -> Bool {
  var rng = random.new(1)
  frame = concertina.frame(panel)
  across = if panel % 2 == 1 { frame.right - x } else { frame.left + x }
  space = Rect { left: across, top: y, right: across, bottom: y }.grown(10.0)
  words = lettering.fit("Jo", space.outline(), 3.0) else panic("there's room")
  is_clear(words, ground, ice.calve(edit rng, 6), panel)
}

test "words are clear on the open card and on a peak, but not on the wrong one" {
  panel = each(0, 1, 5)
  expect is_clear_at(110.0, 20.0, :card, panel) and not is_clear_at(110.0, 20.0, :peak, panel)
  expect is_clear_at(50.0, 88.0, :peak, panel) and not is_clear_at(50.0, 88.0, :card, panel)
  expect not is_clear_at(50.0, 105.0, :peak, panel)
}

test "words are only on a keel if they're inside the window and below its waterline" {
  panel = each(0, 1, 5)
  expect is_clear_at(50.0, 105.0, :keel, panel) and not is_clear_at(50.0, 105.0, :card, panel)
  expect not is_clear_at(50.0, 88.0, :keel, panel) and not is_clear_at(110.0, 130.0, :keel, panel)
}

test "words aren't clear of a crease, a cut or a hole that's under them or just beside them" {
  (x, y) = each(
    (50.0, 94.0),  // the waterline
    (50.0, 91.5),
    (12.0, 90.0),  // the window
    (98.0, 86.0),  // the thread hole
    (98.0, 82.0),
    (128.0, 20.0),  // the panel's edges
    (3.0, 20.0),
    (110.0, 2.5),
    (110.0, 171.5),
  )
  expect not is_clear_at(x, y, each(Ground.all), 0)
}

test "the last panel has no window to keep clear of" { expect is_clear_at(50.0, 94.0, :card, 6) }
