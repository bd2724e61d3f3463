const long_word = "Wolfeschlegelsteinhausenbergerdorff"

// Each is near the limit of some berg. It's one word, or several that can wrap.
fn awkward_name(edit rng: random.Rng) -> Text {
  if rng.chance(0.5) { return long_word[..rng.between(18, 35)] }
  List.filled_by(rng.between(2, 4), _ => copy long_word[..rng.between(6, 13)]).join(" ")
}

fn can_be_written(name: Str, shape: Ice, stage: Stage) -> Bool {
  peak = concertina.on_panel(stage, shape.peak_at(stage))
  breakings(name).any(lines => lettering.fit(lines, peak, 11.0, :floor) is not none)
}

// Every way to type the text with line breaks in place of some of its spaces.
fn breakings(text: Str) -> List<Text> {
  (first, some(rest)) = text.cut(' ') else return [copy text]
  breakings(rest).flat_map(tail => ["{first} {tail}", "{first}\n{tail}"].list())
}

// Given the bergs that have room for each guest, this is how many guests have to go without. By
// Hall's theorem, it's the most by which any group outnumbers the bergs that suit its members.
fn shortfall(room: [List<Int>]) -> Int {
  var worst = 0
  for group in 0..1 << room.size {
    members = List.filled_by(room.size, i => i).filter(i => (group >> i) % 2 == 1)
    worst = max(worst, members.size - Set.of(members.flat_map(i => room[i])).size)
  }

  worst
}

type Outcome = in_order | moved | refused

fn expect_seated_if_possible(seed: Int, count: Int) -> Outcome {
  var rng = random.new(seed)
  invited = List.filled_by(count, _ => awkward_name(edit rng))
  greeting = Greeting("Ada", "Bo", "Hi")
  seats = seating.seats(invited, greeting.partners)
  var same_rng = copy rng
  shape = ice.calve(edit same_rng, seats.size)
  hosts = min(seats.size - count, 2)
  for_guests = List.filled_by(seats.size - hosts, i => hosts + i)
  usual = seats.map(seat => name_for(seat, greeting))
  guests = usual[hosts..].filter_map(name => name)
  room = guests.map(guest => for_guests.filter(stage => can_be_written(guest, shape, stage)))
  made = design(edit rng, greeting, none, seats) catch refusal {
    expect shortfall(room) > 0

    // The guest who's named is one that the fullest seating can leave out.
    named = guests.find_last_where(guest => refusal == :no_berg("the name \"{guest}\""))
      else panic("{refusal.message()} names no guest")
    expect shortfall(room[..named] + room[named + 1..]) < shortfall(room)
    return :refused
  }

  // The next card's ice comes from what's left of the seed.
  expect made.ice == shape and rng.next() == same_rng.next()
  written = made.names.map(name => name.map(words => copy words.text))
  expect written.size == usual.size and written[..hosts] == usual[..hosts]
  expect written[hosts..].filter_map(name => name).sorted() == invited.sorted()
  if not every i, guest in guests { has_even_room(guest, shape, hosts + i) } { return :moved }
  expect written == usual
  :in_order
}

test "guests are refused only if no seating fits, and move only if they must" (seed: Int) {
  _ = expect_seated_if_possible(seed, each(3, 5, 6, 7, 8))
}

test "those guests are sometimes left in order, sometimes moved and sometimes refused" {
  outcomes = List.filled_by(40, seed => expect_seated_if_possible(seed, 4 + seed % 5))
  for outcome in Outcome.all { expect outcomes.count(seen => seen == outcome) >= 3 }
}

const name_parts: List<Text> = [
  "Jo", "de", "Dr.", "Mary", "Ễva", "Quigley", "Elizabeth", "Montgomery", "Cholmondeley", "Ольга",
  "1%2%3%4%5%",
]

// Some words, and a space for them on the ice that the seed gives: a peak, a keel or a plain box.
fn text_and_space(seed: Int, rest: lettering.Rest) -> (Text, List<Point>) {
  var rng = random.new(seed)
  (shape, stage) = (ice.calve(edit rng, 8), rng.between(5, 7))
  text =
    List.filled_by(rng.between(3, 7), _ => copy name_parts[rng.below(name_parts.size)]).join(" ")
  space = match rest {
    :floor => concertina.on_panel(stage, shape.peak_at(stage))
    :ceiling =>
      keel_layout.room_below(keel_layout.lay_out("Table 1", shape, stage).alibi, shape, stage)
    :middle => concertina.within(0, Rect {
      left: 0.0,
      top: 0.0,
      right: 24.0 + 16.0 * rng.float(),
      bottom: 9.0 + 9.0 * rng.float(),
    })
  }

  (text, space)
}

fn expect_refused_only_if_nothing_fits(seed: Int, rest: lettering.Rest) {
  (text, roomy) = text_and_space(seed, rest)

  // It's shrunk until the text only just has no room.
  var space = roomy.map(corner => corner.times(2.0))
  while lettering.fit(text, space, 2.2, rest) is not none {
    space = space.map(corner => corner.times(0.98))
  }

  expect breakings(text).filter(lines => lettering.fit(lines, space, 2.2, rest) is not none) == []
}

test "a text is refused only if no way of breaking its lines fits" (
  seed: Int,
  rest: lettering.Rest,
) {
  expect_refused_only_if_nothing_fits(seed, rest)
}

test "a last line fits where a shorter one wouldn't, since it needs no room for tails" {
  expect_refused_only_if_nothing_fits(94178, :middle)
}

test "a name moves to a larger berg rather than take uneven lines on its own" {
  name = "Elizabeth Mary Montgomery Cholmondeley"
  guests: List<Text> = List.filled(3, "Mr and Mrs Al Li and Jo Li and Bo Li and Di Li") + [name]
  greeting = Greeting("Ada", "Bo", "Hi")
  var rng = random.new(214)
  made = design(edit rng, greeting, none, seating.seats(guests, greeting.partners))
  expect seating.seats(guests, greeting.partners)[5] == :guest(name)
  expect has_room(name, made.ice, 5) and made.names[5]?.text != name
  expect made.names.all(words => words?.is_even == true)
}
