// One concertina, with everything placed on the open strip.
import random
import ./concertina
import ./geometry { Point, Rect }
import ./ice { Ice, Stage }
import ./keel_layout { Keel }
import ./keep_clear
import ./lettering { Lettering }
import ./seating { Seat }
import ./wedding { Greeting, Refusal }

// Above the window on the cover, and above the glass on the last panel.
const title_space = Rect { left: 6.0, top: 14.0, right: 122.0, bottom: 37.0 }
const message_space = Rect { left: 8.0, top: 17.0, right: 120.0, bottom: 55.0 }

// There's a name and a keel for each berg. The name is none if the berg is spare.
pub type Card {
  pub readonly ice: Ice,
  pub readonly table_name: Text?,
  pub readonly names: List<Lettering?>,
  pub readonly keels: List<Keel>,
  pub readonly title: Lettering,
  pub readonly message: Lettering,
}
  claim @ice.has_rings() and @ice.is_steady()

  // No cut or crease comes near the wedding's own words.
  claim keep_clear.is_safe(@title, :card, @ice, 0)
  claim keep_clear.is_safe(@message, :card, @ice, @ice.windows)
  claim @names.size == @ice.windows and every stage, name in @names {
    if name is some(words) { keep_clear.is_safe(words, :peak, @ice, stage) }
  }

  claim @keels.size == @ice.windows and every stage, keel in @keels {
    if keel.table_name is some(words) { keep_clear.is_safe(words, :keel, @ice, stage) }
  }

fn name_for(seat: Seat, greeting: Greeting) -> Text? {
  match seat {
    :guest(name) | :partner(name) => name
    :couple => greeting.couple()
    :spare => none
  }
}

fn fit_on_peak(name: Str, shape: Ice, stage: Stage) -> Lettering? {
  lettering.fit(name, concertina.on_panel(stage, shape.peak_at(stage)), 11.0, :floor)
}

fn has_room(name: Text?, shape: Ice, stage: Stage) -> Bool {
  text = name else return true
  fit_on_peak(text, shape, stage) is not none
}

// Uneven lines are a last resort, since they make a name tiny where another berg might not.
fn has_even_room(name: Text?, shape: Ice, stage: Stage) -> Bool {
  claim if result { has_room(name, shape, stage) }

  text = name else return true
  fit_on_peak(text, shape, stage) is some(fitted) and fitted.is_even
}

// `bergs` says where each seat goes. No two share a berg, and the couple keep theirs.
spec fn is_seating(bergs: [Int], seats: [Seat]) -> Bool {
  bergs.size == seats.size and every at, stage in bergs {
    0 <= stage < seats.size
      and not bergs[..at].has(stage)
      and (stage == at or seats[at] is :guest(_) | :spare)
  }
}

// The couple can only have their usual bergs. A guest can have any with room, even a spare one.
fn choices_for(seat: Seat, usual: Stage, greeting: Greeting, shape: Ice) -> List<Int> {
  claim every stage in result { 0 <= stage < shape.windows }
  claim every stage in 0..shape.windows {
    result.has(stage)
      == ((stage == usual or not seat.is_host())
        and has_room(name_for(seat, greeting), shape, stage))
  }

  List.filled_by(shape.windows, stage => stage).filter(stage => {
    (stage == usual or not seat.is_host()) and has_room(name_for(seat, greeting), shape, stage)
  })
}

fn bergs_for(seats: [Seat], greeting: Greeting, table_name: Text?, shape: Ice) -> List<Int> {
  require seats.size == shape.windows
  claim if succeeds { is_seating(result, seats) }
  claim if succeeds {
    every at, stage in result { has_room(name_for(seats[at], greeting), shape, stage) }
  }

  // It only refuses if no seating gives every name room.
  claim every bergs: List<Int> {
    if is_seating(bergs, seats)
        and every at, stage in bergs { has_room(name_for(seats[at], greeting), shape, stage) } {
      succeeds
    }
  }

  // Nobody moves if everyone has room for even lines where they are.
  claim if succeeds
      and every stage, seat in seats { has_even_room(name_for(seat, greeting), shape, stage) } {
    every at, stage in result { stage == at }
  }

  in_order = List.filled_by(seats.size, stage => stage)
  if in_order.all(stage => has_even_room(name_for(seats[stage], greeting), shape, stage)) {
    return in_order
  }

  choices = in_order.map(at => choices_for(seats[at], at, greeting, shape))
  prove every bergs: List<Int> {
    if is_seating(bergs, seats)
        and every at, stage in bergs { has_room(name_for(seats[at], greeting), shape, stage) } {
      seating.is_shared_out(bergs, choices)
    }
  }

  if seating.share_out(choices) is some(bergs) {
    even = in_order.map(
      at => choices[at].filter(stage => has_even_room(name_for(seats[at], greeting), shape, stage))
    )
    return seating.share_out(even) else bergs
  }

  at = seating.first_left_out(choices)
  name = name_for(seats[at], greeting) else panic("there's a berg left for each spare seat")
  place = if table_name is some(named) { " at \"{named}\"" } else { "" }
  what = "the name \"{name.replace("\n", " ")}\"{place}"
  fail if seats[at].is_host() { Refusal.too_long(what) } else { Refusal.no_berg(what) }
}

// The peak is bounded by the berg's cut and its crease, so a name inside it is clear of both.
fn name_on_berg(name: Str, shape: Ice, stage: Stage) -> Lettering {
  claim result.is_inside(concertina.on_panel(stage, shape.peak_at(stage)))
  claim result.text == name and keep_clear.is_safe(result, :peak, shape, stage)

  fitted = fit_on_peak(name, shape, stage) else panic("a name is only given a berg with room")
  keep_clear.confirm(fitted, :peak, shape, stage)
  fitted
}

spec fn is_named_for(name: Lettering?, seat: Seat, couple: Str) -> Bool {
  match seat {
    :guest(text) | :partner(text) => name is some(words) and words.text == text
    :couple => name is some(words) and words.text == couple
    :spare => name is none
  }
}

pub fn design(edit rng: random.Rng, greeting: Greeting, table_name: Text?, seats: [Seat]) -> Card {
  claim if succeeds {
    result.names.size == seats.size and any bergs: List<Int> {
      is_seating(bergs, seats) and every at, seat in seats {
        is_named_for(result.names[bergs[at]], seat, greeting.couple())
      }
    }
  }

  claim if succeeds and every stage, seat in seats {
    has_even_room(name_for(seat, greeting), result.ice, stage)
  } {
    every stage, seat in seats { is_named_for(result.names[stage], seat, greeting.couple()) }
  }

  claim if succeeds {
    result.title.text == greeting.couple()
      and result.message.text == greeting.message
      and result.table_name == table_name
  }

  // Every berg has the table's name, even a spare one.
  claim if succeeds and table_name is some(name) {
    result.keels.size == seats.size
      and every keel in result.keels { keel.table_name is some(words) and words.text == name }
  }

  shape = ice.calve(edit rng, seats.size)
  bergs = bergs_for(seats, greeting, table_name, shape)
  var names = List<Lettering?>.filled(seats.size, none)
  for at, stage in bergs {
    invariant every done in 0..at {
      is_named_for(names[bergs[done]], seats[done], greeting.couple())
    }

    names[stage] = name_for(seats[at], greeting).map(name => name_on_berg(name, shape, stage))
  }

  var keels = List<Keel>()
  for stage in 0..shape.windows { keels.push(keel_layout.lay_out(table_name, shape, stage)) }

  title = lettering.fit(greeting.couple(), title_space.outline(), 13.0)
    else fail Refusal.too_long("the couple's pair of names")
  message = lettering.fit(greeting.message, concertina.within(shape.windows, message_space), 8.0)
    else fail Refusal.too_long("the message")
  keep_clear.confirm(title, :card, shape, 0)
  keep_clear.confirm(message, :card, shape, shape.windows)
  Card { ice: shape, table_name, names, keels, title, message }
}

// Whatever the seed, a window leaves room for the couple's names above it and the hole beside it.
pub proof fn windows_leave_room(shape: Ice, stage: Stage) {
  claim every corner in shape.outline(stage) {
    corner.point().y >= title_space.bottom + 4.0
      and corner.x <= concertina.thread_hole.x - concertina.hole_radius - 3000
  }
}

pub fn Card.window(self, stage: Stage) -> List<Point> {
  concertina.on_panel(stage, @ice.window(stage))
}

// The two ends of the crease that makes a berg stand.
pub fn Card.waterline(self, stage: Stage) -> List<Point> {
  peak = concertina.on_panel(stage, @ice.peak_at(stage))
  [peak[0], peak[peak.size - 1]]
}
