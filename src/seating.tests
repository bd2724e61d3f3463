import random
import ./card
import ./lettering
import ./samples

fn numbered(count: Int) -> List<Text> { List.filled_by(count, i => "Guest {i}") }

test "parties are even" {
  expect parties(numbered(8)).map(party => party.size) == [8]
  expect parties(numbered(9)).map(party => party.size) == [5, 4]
  expect parties(numbered(22)).map(party => party.size) == [8, 7, 7]
}

test "bergs that are left over go to the couple, and then are spare" {
  pair = ("Ada", "Bo")
  expect seats(["Jo", "Wilhelmina", "Jo"], pair)
    == [:partner("Ada"), :partner("Bo"), :guest("Wilhelmina"), :guest("Jo"), :guest("Jo"), :spare]
  expect seats(numbered(each(5, 7)), pair)[0] == :couple
  expect seats(numbered(each(6, 8)), pair).all(seat => seat is :guest(_))
}

test "without the couple, all the bergs that are left over are spare" {
  expect seats(["Jo", "Wilhelmina"], none)
    == [Seat.guest("Wilhelmina"), :guest("Jo")] + List.filled(4, Seat.spare)
  expect seats(numbered(each(5, 7)), none).filter(seat => seat is not :guest(_)) == [:spare]
}

test "a name's length is the room that it takes, and not its bytes or its letters" {
  expect seats(["éé", "iiii", "WWW", "李明李明"], ("Ada", "Bo"))[2..]
    == [:guest("李明李明"), :guest("WWW"), :guest("éé"), :guest("iiii")]
}

test "bergs are shared out even if everyone has to move, or a larger one has less room" {
  expect share_out([[0, 1], [1, 2], [2, 3], [0]]) == [1, 2, 3, 0]
  expect share_out([[1], [0, 1]]) == [1, 0]
  expect first_left_out([[0, 1, 2], [0], [0], [1, 2, 3]]) == 2
}

const long_word = "Wolfeschlegelsteinhausenbergerdorff"

// Each is near the limit of some berg. It's one word, or several that can wrap.
fn awkward_name(edit rng: random.Rng) -> Text {
  if rng.chance(0.5) { return long_word[..rng.between(18, 35)] }
  List.filled_by(rng.between(2, 4), _ => copy long_word[..rng.between(6, 13)]).join(" ")
}

fn can_be_written(name: Str, shape: Ice, stage: Stage) -> Bool {
  peak = concertina.on_panel(stage, shape.peak_at(stage))
  samples.breakings(name).any(lines => lettering.fit(lines, peak, 11.0, :floor) is not none)
}

// Given the bergs that have room for each guest, this is how many guests have to go without. By
// Hall's theorem, it's the most by which any group outnumbers the bergs that suit its members.
fn shortfall(room: [List<Int>]) -> Int {
  var worst = 0
  for group in 0..1 << room.size {
    members = List.filled_by(room.size, i => i).filter(i => (group >> i) % 2 == 1)
    worst = max(worst, members.size - Set.of(members.flat_map(i => room[i])).size)
  }

  worst
}

type Outcome = in_order | moved | refused

fn expect_seated_if_possible(seed: Int, count: Int) -> Outcome {
  var rng = random.new(seed)
  invited = List.filled_by(count, _ => awkward_name(edit rng))
  greeting = Greeting("Ada", "Bo", "Hi")
  places = seats(invited, greeting.partners)
  var same_rng = copy rng
  shape = ice.calve(edit same_rng, places.size)
  hosts = min(places.size - count, 2)
  for_guests = List.filled_by(places.size - hosts, i => hosts + i)
  usual = places.map(seat => name_for(seat, greeting))
  guests = usual[hosts..].filter_map(name => name)
  room = guests.map(guest => for_guests.filter(stage => can_be_written(guest, shape, stage)))
  made = card.design(edit rng, greeting, none, places) catch refusal {
    expect shortfall(room) > 0

    // The guest who's named is one that the fullest seating can leave out.
    named = guests.find_last_where(
      guest => refusal == :too_long("the name \"{guest}\"", :shorten_or_reseed)
    ) else panic("{refusal.message()} names no guest")
    expect shortfall(room[..named] + room[named + 1..]) < shortfall(room)
    return :refused
  }

  // The next card's ice comes from what's left of the seed.
  expect made.ice == shape and rng.next() == same_rng.next()
  written = made.names.map(name => name.map(words => copy words.text))
  expect written.size == usual.size and written[..hosts] == usual[..hosts]
  expect written[hosts..].filter_map(name => name).sorted() == invited.sorted()
  if not every i, guest in guests { has_even_room(guest, shape, hosts + i) } { return :moved }
  expect written == usual
  :in_order
}

test "guests are refused only if no seating fits, and move only if they must" (seed: Int) {
  _ = expect_seated_if_possible(seed, each(3, 5, 6, 7, 8))
}

test "those guests are sometimes left in order, sometimes moved and sometimes refused" {
  outcomes = List.filled_by(40, seed => expect_seated_if_possible(seed, 4 + seed % 5))
  for outcome in Outcome.all { expect outcomes.count(seen => seen == outcome) >= 3 }
}

test "a name moves to a larger berg rather than take uneven lines on its own" {
  name = "Elizabeth Mary Montgomery Cholmondeley"
  guests: List<Text> = List.filled(3, "Mr and Mrs Al Li and Jo Li and Bo Li and Di Li") + [name]
  greeting = Greeting("Ada", "Bo", "Hi")
  var rng = random.new(214)
  made = card.design(edit rng, greeting, none, seats(guests, greeting.partners))
  expect seats(guests, greeting.partners)[5] == :guest(name)
  expect has_room(name, made.ice, 5) and made.names[5]?.text != name
  expect made.names.all(words => words?.is_even == true)
}
