// Decides whose name goes on which berg.
import ./concertina { most_windows }
import ./typesetting

// A spare berg has a line to write a name on.
pub type Seat = guest(Text) | partner(Text) | couple | spare

pub fn Seat.is_host(self) -> Bool { self is :partner(_) | :couple }

// Shares the guests out as evenly as possible over as few cards as possible.
pub fn parties(guests: [Text]) -> List<List<Text>> {
  // Nobody is left out or invited twice, and every party fits on a card.
  claim result.flat_map(party => party) == guests
  claim every party in result { 1 <= party.size <= most_windows }

  // One card fewer couldn't hold them all, and no party has two guests more than another.
  claim (result.size - 1) * most_windows < guests.size
  claim every one in result {
    every other in result { one.size <= other.size + 1 }
  }

  spec cards = guests.size.ceil_div(most_windows)
  spec fewest = guests.size / max(cards, 1)
  var all = List<List<Text>>(), seated = 0
  while seated < guests.size {
    spec cards_left = cards - all.size

    invariant cards_left == (guests.size - seated).ceil_div(most_windows)
    invariant fewest * cards_left <= guests.size - seated <= (fewest + 1) * cards_left
    invariant every party in all { fewest <= party.size <= fewest + 1 }

    waiting = guests.size - seated
    size = waiting.ceil_div(waiting.ceil_div(most_windows))
    all.push(copy guests[seated..seated + size])
    seated += size
  }

  all
}

// One seat for each berg, from the largest to the smallest. If `partners` are given, they get the
// largest if there are any to spare. Longer names get larger bergs.
pub fn seats(party: [Text], partners: (Text, Text)?) -> List<Seat> {
  require party.size <= most_windows
  claim result.size == if party.size <= 6 { 6 } else { 8 }
  claim every name: Text {
    result.count(seat => seat is :guest(seated) and seated == name)
      == party.count(guest => guest == name)
  }

  // The couple share one berg that's left over, and have one each if there are more.
  spec left_over = result.size - party.size
  claim if partners is not none and left_over == 1 { result[0] is :couple }
  claim if partners is some(pair) and left_over >= 2 {
    result[0] is :partner(first)
      and first == pair.0
      and result[1] is :partner(second)
      and second == pair.1
  }

  // The guests come next, and only the smallest bergs are spare.
  spec first_guest = if partners is none { 0 } else { min(left_over, 2) }
  claim every at in first_guest..result.size {
    if at < first_guest + party.size { result[at] is :guest(_) } else { result[at] is :spare }
  }

  // No guest has a smaller berg than one with a shorter name.
  claim every smaller in 0..result.size {
    every larger in 0..smaller {
      if result[larger] is :guest(one) and result[smaller] is :guest(other) {
        not (typesetting.width(one) < typesetting.width(other))
      }
    }
  }

  bergs = if party.size <= 6 { 6 } else { most_windows }
  hosts: List<Seat> = match (bergs - party.size, partners) {
    (0, _) | (_, none) => []
    (1, _) => [:couple]
    (_, some(pair)) => [:partner(pair.0), :partner(pair.1)]
  }

  guests = party.sorted_by(name => -typesetting.width(name)).map(name => Seat.guest(name))
  hosts + guests + List.filled(bergs - hosts.size - party.size, Seat.spare)
}

// Each of these seats has a berg of its own, which is one of its choices.
pub spec fn is_shared_out(bergs: [Int], choices: [List<Int>]) -> Bool {
  bergs.size == choices.size
    and every at, berg in bergs { choices[at].has(berg) and not bergs[..at].has(berg) }
}

// Finds a berg for each seat, given those that the first few have `taken`. Earlier seats get the
// earliest of their choices that they can.
pub fn share_out(choices: [List<Int>], taken: [Int] = []) -> List<Int>? {
  proved require taken.size <= choices.size and is_shared_out(taken, choices[..taken.size])
  claim if result is some(bergs) { is_shared_out(bergs, choices) }

  // It only gives up if there's no way at all.
  claim every bergs: List<Int> {
    if is_shared_out(bergs, choices) and bergs[..taken.size] == taken { result is not none }
  }

  if taken.size == choices.size { return copy taken }
  for tried, berg in choices[taken.size] {
    invariant every bergs: List<Int> {
      if is_shared_out(bergs, choices) and bergs[..taken.size] == taken {
        not choices[taken.size][..tried].has(bergs[taken.size])
      }
    }

    if not taken.has(berg) and share_out(choices, taken + [berg]) is some(bergs) { return bergs }
  }

  none
}

// The first seat that can't have a berg if all those before it do.
pub fn first_left_out(choices: [List<Int>]) -> Int {
  for at in 0..choices.size {
    if share_out(choices[..=at]) is none { return at }
  }

  panic("every seat can have a berg")
}

fn numbered(count: Int) -> List<Text> { List.filled_by(count, i => "Guest {i}") }

test "parties are even" {
  expect parties(numbered(8)).map(party => party.size) == [8]
  expect parties(numbered(9)).map(party => party.size) == [5, 4]
  expect parties(numbered(22)).map(party => party.size) == [8, 7, 7]
}

test "bergs that are left over go to the couple, and then are spare" {
  pair = ("Ada", "Bo")
  expect seats(["Jo", "Wilhelmina", "Jo"], pair)
    == [:partner("Ada"), :partner("Bo"), :guest("Wilhelmina"), :guest("Jo"), :guest("Jo"), :spare]
  expect seats(numbered(each(5, 7)), pair)[0] == :couple
  expect seats(numbered(each(6, 8)), pair).all(seat => seat is :guest(_))
}

test "without the couple, all the bergs that are left over are spare" {
  expect seats(["Jo", "Wilhelmina"], none)
    == [Seat.guest("Wilhelmina"), :guest("Jo")] + List.filled(4, Seat.spare)
  expect seats(numbered(each(5, 7)), none).filter(seat => seat is not :guest(_)) == [:spare]
}

test "a name's length is the room that it takes, and not its bytes or its letters" {
  expect seats(["éé", "iiii", "WWW", "李明李明"], ("Ada", "Bo"))[2..]
    == [:guest("李明李明"), :guest("WWW"), :guest("éé"), :guest("iiii")]
}

test "bergs are shared out even if everyone has to move, or a larger one has less room" {
  expect share_out([[0, 1], [1, 2], [2, 3], [0]]) == [1, 2, 3, 0]
  expect share_out([[1], [0, 1]]) == [1, 0]
  expect first_left_out([[0, 1, 2], [0], [0], [1, 2, 3]]) == 2
}
