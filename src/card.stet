// One concertina, with everything placed on the open strip.
import random
import ./concertina
import ./geometry { Point, Rect }
import ./ice { Ice, Stage }
import ./keel_layout { TableName }
import ./keep_clear
import ./lettering { Lettering }
import ./peak_layout
import ./seating { Seat, name_for }
import ./wedding { Greeting, Refusal }

// Above the window on the cover, and above the glass on the last panel.
const title_space = Rect { left: 6.0, top: 14.0, right: 122.0, bottom: 37.0 }
const message_space = Rect { left: 8.0, top: 17.0, right: 120.0, bottom: 55.0 }

// There's a name for each berg, which is none if it's spare.
pub type Card {
  pub readonly ice: Ice,
  pub readonly names: List<Lettering?>,
  pub readonly table_name: TableName?,
  pub readonly title: Lettering,
  pub readonly message: Lettering,
}
  claim @ice.has_rings() and @ice.is_steady()

  // No cut or crease comes near the wedding's own words.
  claim keep_clear.is_safe(@title, :card, @ice, 0)
  claim keep_clear.is_safe(@message, :card, @ice, @ice.windows)
  claim @names.size == @ice.windows and every stage, name in @names {
    if name is some(words) { keep_clear.is_safe(words, :peak, @ice, stage) }
  }

  claim if @table_name is some(name) {
    name.on_keels.size == @ice.windows
      and every stage, words in name.on_keels { keep_clear.is_safe(words, :keel, @ice, stage) }
  }

spec fn is_named_for(name: Lettering?, seat: Seat, couple: Str) -> Bool {
  match seat {
    :guest(text) | :partner(text) => name is some(words) and words.text == text
    :couple => name is some(words) and words.text == couple
    :spare => name is none
  }
}

pub fn design(edit rng: random.Rng, greeting: Greeting, table_name: Text?, seats: [Seat]) -> Card {
  claim if succeeds {
    result.names.size == seats.size and any bergs: List<Int> {
      seating.is_seating(bergs, seats) and every at, seat in seats {
        is_named_for(result.names[bergs[at]], seat, greeting.couple())
      }
    }
  }

  claim if succeeds and every stage, seat in seats {
    peak_layout.has_even_room(name_for(seat, greeting), result.ice, stage)
  } {
    every stage, seat in seats { is_named_for(result.names[stage], seat, greeting.couple()) }
  }

  claim if succeeds {
    result.title.text == greeting.couple() and result.message.text == greeting.message
  }

  // Every berg has the table's name, even a spare one.
  claim if succeeds and table_name is some(name) {
    result.table_name is some(lettered)
      and lettered.text == name
      and lettered.on_keels.size == seats.size
      and every words in lettered.on_keels { words.text == name }
  }

  shape = ice.calve(edit rng, seats.size)
  bergs = seating.bergs_for(seats, greeting, table_name, shape)
  var names = List<Lettering?>.filled(seats.size, none)
  for at, stage in bergs {
    invariant every done in 0..at {
      is_named_for(names[bergs[done]], seats[done], greeting.couple())
    }

    names[stage] =
      name_for(seats[at], greeting).map(name => peak_layout.lay_out(name, shape, stage))
  }

  lettered = if table_name is some(name) { some(keel_layout.lay_out(name, shape)) } else { none }
  title = lettering.fit(greeting.couple(), title_space.outline(), 13.0)
    else fail Refusal.too_long("the couple's pair of names", :no_advice)
  message = lettering.fit(greeting.message, concertina.within(shape.windows, message_space), 8.0)
    else fail Refusal.too_long("the message", :no_advice)
  keep_clear.confirm(title, :card, shape, 0)
  keep_clear.confirm(message, :card, shape, shape.windows)
  Card { ice: shape, names, table_name: lettered, title, message }
}

// Whatever the seed, a window leaves room for the couple's names above it and the hole beside it.
pub proof fn windows_leave_room(shape: Ice, stage: Stage) {
  claim every corner in shape.outline(stage) {
    corner.point().y >= title_space.bottom + 4.0
      and corner.x <= concertina.thread_hole.x - concertina.hole_radius - 3000
  }
}

pub fn Card.window(self, stage: Stage) -> List<Point> {
  concertina.on_panel(stage, @ice.window(stage))
}

// The two ends of the crease that makes a berg stand.
pub fn Card.waterline(self, stage: Stage) -> List<Point> {
  peak = concertina.on_panel(stage, @ice.peak_at(stage))
  [peak[0], peak[peak.size - 1]]
}
