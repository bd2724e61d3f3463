// Lays out the words on a keel: the berg's alibi, and below that its table's name, if it has one.
import ./concertina
import ./geometry { Point, point }
import ./ice { Ice, Stage }
import ./keep_clear
import ./lettering { Lettering }
import ./voyage
import ./wedding { Refusal }

// A table's name, and how it's lettered on each keel of a card.
pub data TableName { text: Text, on_keels: List<Lettering> }

// The program's own words on a keel. They're a little smaller if a table's name goes below them.
pub fn alibi_on(shape: Ice, stage: Stage, has_table: Bool) -> Lettering {
  keel = concertina.on_panel(stage, shape.keel_at(stage))
  usual = 1.2 + geometry.bounds([keel]).width() / 32.0
  size = if has_table { max(0.85 * usual, lettering.smallest_size) } else { usual }
  lettering.fit(voyage.alibi(shape.windows, stage), keel, size, :ceiling)
    else panic("even the smallest keel has room")
}

// Words hang at least 2.3 mm under their ceiling. The smallest keel can't spare that, so a table's
// name has its ceiling this far up inside the alibi.
const ceiling_overlap = 2.1

pub fn room_below_alibi(shape: Ice, stage: Stage) -> List<Point> {
  alibi = alibi_on(shape, stage, has_table: true)
  ceiling = alibi.ink(alibi.line_count() - 1).bottom - ceiling_overlap
  keel = concertina.on_panel(stage, shape.keel_at(stage))
  room = geometry.beyond(keel, point(0.0, ceiling), point(0.0, 1.0))

  // The wider flank is trimmed, or it would pull the words away from the keel's narrow point.
  middle = concertina.unfold(stage, concertina.berg_center).point().x
  box = geometry.bounds([room])
  (left, right) = (point(2.0 * middle - box.right, 0.0), point(2.0 * middle - box.left, 0.0))
  geometry.beyond(geometry.beyond(room, left, point(1.0, 0.0)), right, point(-1.0, 0.0))
}

fn table_name_on(name: Str, shape: Ice, stage: Stage) -> Lettering {
  claim if succeeds {
    result.text == name and keep_clear.is_safe(result, :keel, shape, stage)
  }

  fitted = lettering.fit(name, room_below_alibi(shape, stage), 5.0, :ceiling)
    else fail Refusal.too_long("the table's name \"{name}\"", :shorten_or_reseed)
  keep_clear.confirm(fitted, :keel, shape, stage)
  fitted
}

pub fn lay_out(name: Str, shape: Ice) -> TableName {
  claim if succeeds {
    result.text == name
      and result.on_keels.size == shape.windows
      and every stage, words in result.on_keels {
        words.text == name and keep_clear.is_safe(words, :keel, shape, stage)
      }
  }

  var on_keels = List<Lettering>()
  for stage in 0..shape.windows { on_keels.push(table_name_on(name, shape, stage)) }
  TableName { text: name, on_keels }
}
