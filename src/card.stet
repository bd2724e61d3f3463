// One concertina, with everything placed on the open strip.
import random
import ./concertina { Panel, Spot }
import ./geometry { Point, Rect, point }
import ./ice { Ice, Stage }
import ./keep_clear
import ./lettering { Lettering }
import ./seating { Seat }
import ./voyage
import ./wedding { Greeting, Refusal }

// Above the window on the cover, and above the glass on the last panel.
const title_space = Rect { left: 6.0, top: 14.0, right: 122.0, bottom: 37.0 }
const message_space = Rect { left: 8.0, top: 17.0, right: 120.0, bottom: 55.0 }

// There's a name for each berg, which is none if it's spare. A table's card also has that table's
// name for each berg, and any other card has none.
pub type Card {
  pub readonly ice: Ice,
  pub readonly names: List<Lettering?>,
  pub readonly table_names: List<Lettering>,
  pub readonly title: Lettering,
  pub readonly message: Lettering,
}
  claim @ice.has_rings() and @ice.is_steady()

  // No cut or crease comes near the wedding's own words.
  claim keep_clear.is_safe(@title, :card, @ice, 0)
  claim keep_clear.is_safe(@message, :card, @ice, @ice.windows)
  claim @names.size == @ice.windows and every stage, name in @names {
    if name is some(words) { keep_clear.is_safe(words, :peak, @ice, stage) }
  }

  claim @table_names.size <= @ice.windows
    and every stage, words in @table_names { keep_clear.is_safe(words, :keel, @ice, stage) }

fn name_for(seat: Seat, greeting: Greeting) -> Text? {
  match seat {
    :guest(name) | :partner(name) => name
    :couple => greeting.couple()
    :spare => none
  }
}

fn fit_on_peak(name: Str, shape: Ice, stage: Stage) -> Lettering? {
  lettering.fit(name, concertina.on_panel(stage, shape.peak_at(stage)), 11.0, :floor)
}

fn has_room(name: Text?, shape: Ice, stage: Stage) -> Bool {
  text = name else return true
  fit_on_peak(text, shape, stage) is not none
}

// Uneven lines are a last resort, since they make a name tiny where another berg might not.
fn has_even_room(name: Text?, shape: Ice, stage: Stage) -> Bool {
  claim if result { has_room(name, shape, stage) }

  text = name else return true
  fit_on_peak(text, shape, stage) is some(fitted) and fitted.is_even
}

// `bergs` says where each seat goes. No two share a berg, and the couple keep theirs.
spec fn is_seating(bergs: [Int], seats: [Seat]) -> Bool {
  bergs.size == seats.size and every at, stage in bergs {
    0 <= stage < seats.size
      and not bergs[..at].has(stage)
      and (stage == at or seats[at] is :guest(_) | :spare)
  }
}

// The couple can only have their usual bergs. A guest can have any with room, even a spare one.
fn choices_for(seat: Seat, usual: Stage, greeting: Greeting, shape: Ice) -> List<Int> {
  claim every stage in result { 0 <= stage < shape.windows }
  claim every stage in 0..shape.windows {
    result.has(stage)
      == ((stage == usual or not seat.is_host())
        and has_room(name_for(seat, greeting), shape, stage))
  }

  List.filled_by(shape.windows, stage => stage).filter(stage => {
    (stage == usual or not seat.is_host()) and has_room(name_for(seat, greeting), shape, stage)
  })
}

fn bergs_for(seats: [Seat], greeting: Greeting, table_name: Text?, shape: Ice) -> List<Int> {
  require seats.size == shape.windows
  claim if succeeds { is_seating(result, seats) }
  claim if succeeds {
    every at, stage in result { has_room(name_for(seats[at], greeting), shape, stage) }
  }

  // It only refuses if no seating gives every name room.
  claim every bergs: List<Int> {
    if is_seating(bergs, seats)
        and every at, stage in bergs { has_room(name_for(seats[at], greeting), shape, stage) } {
      succeeds
    }
  }

  // Nobody moves if everyone has room for even lines where they are.
  claim if succeeds
      and every stage, seat in seats { has_even_room(name_for(seat, greeting), shape, stage) } {
    every at, stage in result { stage == at }
  }

  in_order = List.filled_by(seats.size, stage => stage)
  if in_order.all(stage => has_even_room(name_for(seats[stage], greeting), shape, stage)) {
    return in_order
  }

  choices = in_order.map(at => choices_for(seats[at], at, greeting, shape))
  prove every bergs: List<Int> {
    if is_seating(bergs, seats)
        and every at, stage in bergs { has_room(name_for(seats[at], greeting), shape, stage) } {
      seating.is_shared_out(bergs, choices)
    }
  }

  if seating.share_out(choices) is some(bergs) {
    even = in_order.map(
      at => choices[at].filter(stage => has_even_room(name_for(seats[at], greeting), shape, stage))
    )
    return seating.share_out(even) else bergs
  }

  at = seating.first_left_out(choices)
  name = name_for(seats[at], greeting) else panic("there's a berg left for each spare seat")
  place = if table_name is some(named) { " at \"{named}\"" } else { "" }
  what = "the name \"{name.replace("\n", " ")}\"{place}"
  fail if seats[at].is_host() { Refusal.too_long(what) } else { Refusal.no_berg(what) }
}

// The peak is bounded by the berg's cut and its crease, so a name inside it is clear of both.
fn name_on_berg(name: Str, shape: Ice, stage: Stage) -> Lettering {
  claim result.is_inside(concertina.on_panel(stage, shape.peak_at(stage)))
  claim result.text == name and keep_clear.is_safe(result, :peak, shape, stage)

  fitted = fit_on_peak(name, shape, stage) else panic("a name is only given a berg with room")
  if not keep_clear.is_clear(fitted, :peak, shape, stage) { too_near_a_cut() }
  fitted
}

// The program's own words on a keel. They're a little smaller if a table's name goes below them.
pub fn alibi_on(shape: Ice, stage: Stage, has_table: Bool) -> Lettering {
  keel = concertina.on_panel(stage, shape.keel_at(stage))
  usual = 1.2 + geometry.bounds([keel]).width() / 32.0
  size = if has_table { max(0.85 * usual, lettering.smallest_size) } else { usual }
  lettering.fit(voyage.alibi(shape.windows, stage), keel, size, :ceiling)
    else panic("even the smallest keel has room")
}

// Words hang at least 2.3 mm under their ceiling. The smallest keel can't spare that, so a table's
// name has its ceiling this far up inside the alibi.
const ceiling_overlap = 2.1

fn room_below_alibi(shape: Ice, stage: Stage) -> List<Point> {
  alibi = alibi_on(shape, stage, has_table: true)
  ceiling = alibi.ink(alibi.line_count() - 1).bottom - ceiling_overlap
  keel = concertina.on_panel(stage, shape.keel_at(stage))
  room = geometry.beyond(keel, point(0.0, ceiling), point(0.0, 1.0))

  // The wider flank is trimmed, or it would pull the words away from the keel's narrow point.
  middle = concertina.unfold(stage, concertina.berg_center).point().x
  box = geometry.bounds([room])
  (left, right) = (point(2.0 * middle - box.right, 0.0), point(2.0 * middle - box.left, 0.0))
  geometry.beyond(geometry.beyond(room, left, point(1.0, 0.0)), right, point(-1.0, 0.0))
}

pub fn table_name_on(name: Str, shape: Ice, stage: Stage) -> Lettering {
  claim if succeeds {
    result.text == name and keep_clear.is_safe(result, :keel, shape, stage)
  }

  fitted = lettering.fit(name, room_below_alibi(shape, stage), 5.0, :ceiling)
    else fail Refusal.no_berg("the table's name \"{name}\"")
  if not keep_clear.is_clear(fitted, :keel, shape, stage) { too_near_a_cut() }
  fitted
}

// Words are fitted with more room than the last check asks for, so this would be a bug.
fn too_near_a_cut() -> never { panic("some words are too near a cut or a crease") }

spec fn is_named_for(name: Lettering?, seat: Seat, couple: Str) -> Bool {
  match seat {
    :guest(text) | :partner(text) => name is some(words) and words.text == text
    :couple => name is some(words) and words.text == couple
    :spare => name is none
  }
}

pub fn design(edit rng: random.Rng, greeting: Greeting, table_name: Text?, seats: [Seat]) -> Card {
  claim if succeeds {
    result.names.size == seats.size and any bergs: List<Int> {
      is_seating(bergs, seats) and every at, seat in seats {
        is_named_for(result.names[bergs[at]], seat, greeting.couple())
      }
    }
  }

  claim if succeeds and every stage, seat in seats {
    has_even_room(name_for(seat, greeting), result.ice, stage)
  } {
    every stage, seat in seats { is_named_for(result.names[stage], seat, greeting.couple()) }
  }

  claim if succeeds {
    result.title.text == greeting.couple() and result.message.text == greeting.message
  }

  // Every berg has the table's name, even a spare one.
  claim if succeeds and table_name is some(name) {
    result.table_names.size == seats.size
      and every words in result.table_names { words.text == name }
  }

  shape = ice.calve(edit rng, seats.size)
  bergs = bergs_for(seats, greeting, table_name, shape)
  var names = List<Lettering?>.filled(seats.size, none)
  for at, stage in bergs {
    invariant every done in 0..at {
      is_named_for(names[bergs[done]], seats[done], greeting.couple())
    }

    names[stage] = name_for(seats[at], greeting).map(name => name_on_berg(name, shape, stage))
  }

  var table_names = List<Lettering>()
  if table_name is some(name) {
    for stage in 0..shape.windows { table_names.push(table_name_on(name, shape, stage)) }
  }

  title = lettering.fit(greeting.couple(), title_space.outline(), 13.0)
    else fail Refusal.too_long("the couple's pair of names")
  message = lettering.fit(greeting.message, concertina.within(shape.windows, message_space), 8.0)
    else fail Refusal.too_long("the message")
  if not keep_clear.is_clear(title, :card, shape, 0) { too_near_a_cut() }
  if not keep_clear.is_clear(message, :card, shape, shape.windows) { too_near_a_cut() }
  Card { ice: shape, names, table_names, title, message }
}

// Whatever the seed, a window leaves room for the couple's names above it and the hole beside it.
pub proof fn windows_leave_room(shape: Ice, stage: Stage) {
  claim every corner in shape.outline(stage) {
    corner.point().y >= title_space.bottom + 4.0
      and corner.x <= concertina.thread_hole.x - concertina.hole_radius - 3000
  }
}

pub fn Card.window(self, stage: Stage) -> List<Point> {
  concertina.on_panel(stage, @ice.window(stage))
}

// The two ends of the crease that makes a berg stand.
pub fn Card.waterline(self, stage: Stage) -> List<Point> {
  peak = concertina.on_panel(stage, @ice.peak_at(stage))
  [peak[0], peak[peak.size - 1]]
}
