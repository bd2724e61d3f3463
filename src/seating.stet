// Decides whose name goes on which berg.
import ./concertina { most_windows }
import ./lettering

// A spare berg has a line to write a name on.
pub type Seat = guest(Text) | partner(Text) | couple | spare

// Shares the guests out as evenly as possible over as few cards as possible.
pub fn parties(guests: [Text]) -> List<List<Text>> {
  // Nobody is left out or invited twice, and every party fits on a card.
  claim result.flat_map(party => party) == guests
  claim every party in result { 1 <= party.size <= most_windows }

  var all = List<List<Text>>(), seated = 0
  while seated < guests.size {
    waiting = guests.size - seated
    size = waiting.ceil_div(waiting.ceil_div(most_windows))
    all.push(copy guests[seated..seated + size])
    seated += size
  }

  all
}

// One seat for each berg, from the largest to the smallest. The couple get the largest if there are
// any to spare, and longer names get larger bergs.
pub fn seats(party: [Text], partners: (Text, Text)) -> List<Seat> {
  require party.size <= most_windows
  claim result.size == 6 or result.size == most_windows
  claim every name: Text {
    result.count(seat => seat is :guest(seated) and seated == name)
      == party.count(guest => guest == name)
  }

  bergs = if party.size <= 6 { 6 } else { most_windows }
  hosts: List<Seat> = match bergs - party.size {
    0 => []
    1 => [:couple]
    else => [:partner(partners.0), :partner(partners.1)]
  }

  guests = party.sorted_by(name => -lettering.width(name)).map(name => Seat.guest(name))
  hosts + guests + List.filled(bergs - hosts.size - party.size, Seat.spare)
}

fn numbered(count: Int) -> List<Text> { List.filled_by(count, i => "Guest {i}") }

test "parties are even" {
  expect parties(numbered(8)).map(party => party.size) == [8]
  expect parties(numbered(9)).map(party => party.size) == [5, 4]
  expect parties(numbered(22)).map(party => party.size) == [8, 7, 7]
}

test "bergs that are left over go to the couple, and then are spare" {
  pair = ("Ada", "Bo")
  expect seats(["Jo", "Wilhelmina", "Jo"], pair)
    == [:partner("Ada"), :partner("Bo"), :guest("Wilhelmina"), :guest("Jo"), :guest("Jo"), :spare]
  expect seats(numbered(each(5, 7)), pair)[0] == :couple
  expect seats(numbered(each(6, 8)), pair).all(seat => seat is :guest(_))
}
