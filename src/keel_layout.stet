// Lays out the words on a keel: the berg's alibi, and below that its table's name, if it has one.
import ./concertina
import ./geometry { Point, point }
import ./ice { Ice, Stage }
import ./keep_clear
import ./lettering { Lettering }
import ./voyage
import ./wedding { Refusal }

pub data Keel { alibi: Lettering, table_name: Lettering? }

// The alibi is this much of its usual size, if a table's name goes below it.
const shrunk = 0.85

fn alibi_on(shape: Ice, stage: Stage, scale: F64) -> Lettering {
  outline = concertina.on_panel(stage, shape.keel_at(stage))
  usual = 1.2 + geometry.bounds([outline]).width() / 32.0
  size = max(scale * usual, lettering.smallest_size)
  lettering.fit(voyage.alibi(shape.windows, stage), outline, size, :ceiling)
    else panic("even the smallest keel has room")
}

// Words hang at least 2.3 mm under their ceiling. The smallest keel can't spare that, so a table's
// name has its ceiling this far up inside the alibi.
const ceiling_overlap = 2.1

pub fn room_below(alibi: Lettering, shape: Ice, stage: Stage) -> List<Point> {
  ceiling = alibi.ink(alibi.line_count() - 1).bottom - ceiling_overlap
  outline = concertina.on_panel(stage, shape.keel_at(stage))
  room = geometry.beyond(outline, point(0.0, ceiling), point(0.0, 1.0))

  // The wider flank is trimmed, or it would pull the words away from the keel's narrow point.
  middle = concertina.unfold(stage, concertina.berg_center).point().x
  box = geometry.bounds([room])
  (left, right) = (point(2.0 * middle - box.right, 0.0), point(2.0 * middle - box.left, 0.0))
  geometry.beyond(geometry.beyond(room, left, point(1.0, 0.0)), right, point(-1.0, 0.0))
}

pub fn lay_out(table_name: Text?, shape: Ice, stage: Stage) -> Keel {
  claim if succeeds and table_name is some(name) {
    result.table_name is some(words) and words.text == name
  }

  claim if succeeds and result.table_name is some(words) {
    keep_clear.is_safe(words, :keel, shape, stage)
  }

  name = table_name else return Keel { alibi: alibi_on(shape, stage, 1.0), table_name: none }
  alibi = alibi_on(shape, stage, shrunk)
  fitted = lettering.fit(name, room_below(alibi, shape, stage), 5.0, :ceiling)
    else fail Refusal.too_long("the table's name \"{name}\"", :shorten_or_reseed)
  keep_clear.confirm(fitted, :keel, shape, stage)
  Keel { alibi, table_name: fitted }
}
