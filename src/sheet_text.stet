// What's printed around the card: headings, keys, page numbers, and how to put it all together.
import random
import ./alphabet
import ./geometry { Rect, point }
import ./handwriting { say }
import ./lettering
import ./pen { Pen }
import ./picture { Guide, Picture }
import ./typesetting

table meaning(kind: Guide) -> Str {
  :cut      => "cut"
  :mountain => "fold away from you"
  :valley   => "fold toward you"
}

// These texts are the same for every seed.
fn steady_pen() -> Pen { Pen { rng: random.new(0) } }

// The key and the page numbers are this size too.
const heading_size = 3.2

// How many millimetres wide a line of that size is.
fn width_of(text: Str) -> F64 { typesetting.width(text) * heading_size / alphabet.baseline }

// `strip` is where the sheet's two panels are. The heading goes above it, and the key below.
// It's none if it has no room.
pub fn heading(table_name: Str?, title: Str, strip: Rect) -> Picture? {
  text = if table_name is some(name) { "{name} – {title}" } else { copy title }
  var pen = steady_pen()
  space = Rect { ..strip, top: strip.top - 11.5, bottom: strip.top - 2.0 }
  fitted = try lettering.fit(text, space.outline(), heading_size, lead: table_name)
  handwriting.write(edit pen, fitted, :navy)
  pen.picture
}

pub fn key(strip: Rect) -> Picture {
  var pen = steady_pen(), x = strip.left + 22.0
  y = strip.bottom + 7.0
  for kind in Guide.all {
    pen.picture.push(:sample(kind, [point(x, y), point(x + 22.0, y)]))
    right = x + 27.0 + width_of(meaning(kind))
    space = Rect { left: x + 23.0, top: y - 4.5, right, bottom: y + 4.5 }
    say(edit pen, meaning(kind), space, heading_size)
    x = right + 14.0
  }

  pen.picture
}

// It keeps to the right of `corner`, which has room for more pages than a computer could hold.
pub fn page_number(number: Int, count: Int, corner: Rect) -> Picture {
  var pen = steady_pen()
  text = "Page {number} of {count}"
  width = width_of(text) + 3.0 * lettering.margin
  say(edit pen, text, Rect { ..corner, left: max(corner.left, corner.right - width) }, heading_size)
  pen.picture
}

pub fn glue_tab(tab: Rect) -> Picture {
  var pen = steady_pen()
  for i, letter in ["G", "L", "U", "E"] {
    top = tab.center().y + 9.0 * F64(i - 2)
    say(edit pen, letter, Rect { ..tab, top, bottom: top + 9.0 }, 4.0, :gray)
  }

  pen.picture
}

pub fn instructions(space: Rect, thread_cm: Int) -> Picture {
  steps = [
    "1. Cut out each berg with a craft knife, and keep it. Prick the little circles. Then cut round each sheet.",
    "2. Crease the folds. Glue each tab behind the left edge of the next sheet, to make one long zigzag.",
    "3. Shut the card. Take {thread_cm} cm of thread straight through all the holes, and tie a button on each end.",
    "4. Fold each berg's peak up along its waterline. The blue part lies on the table, pointing at its guest.",
    "5. Look through the window. Then pull the card open, and stand the whole voyage along the table.",
  ]

  var pen = steady_pen()
  say(edit pen, "How to deliver an iceberg", Rect { ..space, bottom: space.top + 18.0 }, 6.0, :blue)
  for i, step in steps {
    top = space.top + 20.0 + 30.0 * F64(i)
    say(edit pen, step, Rect { ..space, top, bottom: top + 28.0 }, 3.6)
  }

  pen.picture
}
