// Writes words with a pen.
import ./alphabet
import ./geometry { Point, Rect, point }
import ./lettering { Lettering }
import ./pen { Ink, Pen }
import ./picture { Mark }
import ./typesetting { bounce, nib }

pub fn write(edit pen: Pen, lettering: Lettering, ink: Ink) {
  scale = lettering.size / alphabet.baseline
  start = pen.picture.size
  for placed in lettering.lines {
    var paths = List<List<Point>>()
    for strokes in placed.line.letters {
      origin = placed.origin.plus(point(0.0, pen.between(-bounce, bounce) * scale))
      paths.append(strokes.map(stroke => stroke.map(spot => origin.plus(spot.times(scale)))))
    }

    if not paths.is_empty() { pen.lines(paths, ink.color(), nib * scale, opacity: 1.0) }
    for run in placed.line.runs {
      box = placed.on_page(lettering.size, run.box)
      frame = placed.on_page(lettering.size, run.frame)
      pen.picture.push(:typeset(run.text, box, frame, ink.color(), run.flow))
    }
  }

  marks = pen.picture.split_off(start)
  pen.picture.push(Mark.words(lettering.text.replace("\n", " "), marks))
}

// Writes some of the program's own words, which are known to fit.
pub fn say(edit pen: Pen, text: Str, space: Rect, size: F64, ink: Ink = :navy) {
  fitted = lettering.fit(text, pen.placed(space.outline()), size) else panic("{text} doesn't fit")
  write(edit pen, fitted, ink)
}
