// Decides whose name goes on which berg.
import ./concertina { most_windows }
import ./ice { Ice, Stage }
import ./peak_layout { has_even_room, has_room }
import ./typesetting
import ./wedding { Greeting, Refusal }

// A spare berg has a line to write a name on.
pub type Seat = guest(Text) | partner(Text) | couple | spare

pub fn Seat.is_host(self) -> Bool { self is :partner(_) | :couple }

pub fn name_for(seat: Seat, greeting: Greeting) -> Text? {
  match seat {
    :guest(name) | :partner(name) => name
    :couple => greeting.couple()
    :spare => none
  }
}

// Shares the guests out as evenly as possible over as few cards as possible.
pub fn parties(guests: [Text]) -> List<List<Text>> {
  // Nobody is left out or invited twice, and every party fits on a card.
  claim result.flat_map(party => party) == guests
  claim every party in result { 1 <= party.size <= most_windows }

  // One card fewer couldn't hold them all, and no party has two guests more than another.
  claim (result.size - 1) * most_windows < guests.size
  claim every one in result {
    every other in result { one.size <= other.size + 1 }
  }

  spec cards = guests.size.ceil_div(most_windows)
  spec fewest = guests.size / max(cards, 1)
  var all = List<List<Text>>(), seated = 0
  while seated < guests.size {
    spec cards_left = cards - all.size

    invariant cards_left == (guests.size - seated).ceil_div(most_windows)
    invariant fewest * cards_left <= guests.size - seated <= (fewest + 1) * cards_left
    invariant every party in all { fewest <= party.size <= fewest + 1 }

    waiting = guests.size - seated
    size = waiting.ceil_div(waiting.ceil_div(most_windows))
    all.push(copy guests[seated..seated + size])
    seated += size
  }

  all
}

// One seat for each berg, from the largest to the smallest. If `partners` are given, they get the
// largest if there are any to spare. Longer names get larger bergs.
pub fn seats(party: [Text], partners: (Text, Text)?) -> List<Seat> {
  require party.size <= most_windows
  claim result.size == if party.size <= 6 { 6 } else { 8 }
  claim every name: Text {
    result.count(seat => seat is :guest(seated) and seated == name)
      == party.count(guest => guest == name)
  }

  // The couple share one berg that's left over, and have one each if there are more.
  spec left_over = result.size - party.size
  claim if partners is not none and left_over == 1 { result[0] is :couple }
  claim if partners is some(pair) and left_over >= 2 {
    result[0] is :partner(first)
      and first == pair.0
      and result[1] is :partner(second)
      and second == pair.1
  }

  // The guests come next, and only the smallest bergs are spare.
  spec first_guest = if partners is none { 0 } else { min(left_over, 2) }
  claim every at in first_guest..result.size {
    if at < first_guest + party.size { result[at] is :guest(_) } else { result[at] is :spare }
  }

  // No guest has a smaller berg than one with a shorter name.
  claim every smaller in 0..result.size {
    every larger in 0..smaller {
      if result[larger] is :guest(one) and result[smaller] is :guest(other) {
        not (typesetting.width(one) < typesetting.width(other))
      }
    }
  }

  bergs = if party.size <= 6 { 6 } else { most_windows }
  hosts: List<Seat> = match (bergs - party.size, partners) {
    (0, _) | (_, none) => []
    (1, _) => [:couple]
    (_, some(pair)) => [:partner(pair.0), :partner(pair.1)]
  }

  guests = party.sorted_by(name => -typesetting.width(name)).map(name => Seat.guest(name))
  hosts + guests + List.filled(bergs - hosts.size - party.size, Seat.spare)
}

// Each of these seats has a berg of its own, which is one of its choices.
spec fn is_shared_out(bergs: [Int], choices: [List<Int>]) -> Bool {
  bergs.size == choices.size
    and every at, berg in bergs { choices[at].has(berg) and not bergs[..at].has(berg) }
}

// Finds a berg for each seat, given those that the first few have `taken`. Earlier seats get the
// earliest of their choices that they can.
fn share_out(choices: [List<Int>], taken: [Int] = []) -> List<Int>? {
  proved require taken.size <= choices.size and is_shared_out(taken, choices[..taken.size])
  claim if result is some(bergs) { is_shared_out(bergs, choices) }

  // It only gives up if there's no way at all.
  claim every bergs: List<Int> {
    if is_shared_out(bergs, choices) and bergs[..taken.size] == taken { result is not none }
  }

  if taken.size == choices.size { return copy taken }
  for tried, berg in choices[taken.size] {
    invariant every bergs: List<Int> {
      if is_shared_out(bergs, choices) and bergs[..taken.size] == taken {
        not choices[taken.size][..tried].has(bergs[taken.size])
      }
    }

    if not taken.has(berg) and share_out(choices, taken + [berg]) is some(bergs) { return bergs }
  }

  none
}

// The first seat that can't have a berg if all those before it do.
fn first_left_out(choices: [List<Int>]) -> Int {
  for at in 0..choices.size {
    if share_out(choices[..=at]) is none { return at }
  }

  panic("every seat can have a berg")
}

// `bergs` says where each seat goes. No two share a berg, and the couple keep theirs.
pub spec fn is_seating(bergs: [Int], seats: [Seat]) -> Bool {
  bergs.size == seats.size and every at, stage in bergs {
    0 <= stage < seats.size
      and not bergs[..at].has(stage)
      and (stage == at or seats[at] is :guest(_) | :spare)
  }
}

// The couple can only have their usual bergs. A guest can have any with room, even a spare one.
fn choices_for(seat: Seat, usual: Stage, greeting: Greeting, shape: Ice) -> List<Int> {
  claim every stage in result { 0 <= stage < shape.windows }
  claim every stage in 0..shape.windows {
    result.has(stage)
      == ((stage == usual or not seat.is_host())
        and has_room(name_for(seat, greeting), shape, stage))
  }

  List.filled_by(shape.windows, stage => stage).filter(stage => {
    (stage == usual or not seat.is_host()) and has_room(name_for(seat, greeting), shape, stage)
  })
}

// The same choices, without the bergs where a name would need uneven lines.
fn even_choices(
  choices: [List<Int>],
  seats: [Seat],
  greeting: Greeting,
  shape: Ice,
) -> List<List<Int>> {
  claim result.size == choices.size and every at, stages in result {
    every stage in stages { choices[at].has(stage) }
  }

  List.filled_by(choices.size, at => {
    choices[at].filter(stage => has_even_room(name_for(seats[at], greeting), shape, stage))
  })
}

fn refusal_for(left_out: Seat, greeting: Greeting, table_name: Text?) -> Refusal {
  name = name_for(left_out, greeting) else panic("there's a berg left for each spare seat")
  place = if table_name is some(named) { " at \"{named}\"" } else { "" }
  what = "the name \"{name.replace("\n", " ")}\"{place}"
  :too_long(what, if left_out.is_host() { :no_advice } else { :shorten_or_reseed })
}

// The berg that each seat gets. Usually that's the one at its own place in `seats`.
pub fn bergs_for(seats: [Seat], greeting: Greeting, table_name: Text?, shape: Ice) -> List<Int> {
  require seats.size == shape.windows
  claim if succeeds { is_seating(result, seats) }
  claim if succeeds {
    every at, stage in result { has_room(name_for(seats[at], greeting), shape, stage) }
  }

  // It only refuses if no seating gives every name room.
  claim every bergs: List<Int> {
    if is_seating(bergs, seats)
        and every at, stage in bergs { has_room(name_for(seats[at], greeting), shape, stage) } {
      succeeds
    }
  }

  // Nobody moves if everyone has room for even lines where they are.
  claim if succeeds
      and every stage, seat in seats { has_even_room(name_for(seat, greeting), shape, stage) } {
    every at, stage in result { stage == at }
  }

  in_order = List.filled_by(seats.size, stage => stage)
  if in_order.all(stage => has_even_room(name_for(seats[stage], greeting), shape, stage)) {
    return in_order
  }

  choices = in_order.map(at => choices_for(seats[at], at, greeting, shape))
  prove every bergs: List<Int> {
    if is_seating(bergs, seats)
        and every at, stage in bergs { has_room(name_for(seats[at], greeting), shape, stage) } {
      is_shared_out(bergs, choices)
    }
  }

  // The first search allows any lines, and decides whether the card is refused. The second only
  // improves on it, by looking for a seating in which nobody needs uneven lines.
  any_lines =
    share_out(choices) else fail refusal_for(seats[first_left_out(choices)], greeting, table_name)
  share_out(even_choices(choices, seats, greeting, shape)) else any_lines
}
