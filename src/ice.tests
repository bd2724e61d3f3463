import ./keel_layout

fn from_seed(seed: Int, windows: WindowCount) -> Ice {
  var rng = random.new(seed)
  calve(edit rng, windows)
}

test "the seed shapes the ice" (seed: u32) {
  expect from_seed(seed, 6).window(0) == from_seed(seed, 6).window(0)
  expect from_seed(seed, 6).window(0) != from_seed(Int(seed) + 1, 6).window(0)
}

test "each berg is smaller than the last, and about a quarter arrives" (seed: Int, is_long: Bool) {
  ice = from_seed(seed, if is_long { 8 } else { 6 })
  for stage in 1..ice.windows { expect ice.remaining(stage) < ice.remaining(stage - 1) }
  expect 0.2 < ice.remaining(ice.windows - 1) < 0.3
}

test "sound shapes are common, so the search is short" {
  windows = each(6, 8)
  var rng = random.new(1), sound = 0
  for _ in 0..200 {
    ice = Ice { peak: rough_peak(edit rng, windows), keel: rough_keel(edit rng, windows), windows }
    if ice.windows_nest() and ice.bergs_stand() { sound += 1 }
  }

  expect sound > 100
}

test "every berg has to stand, down to the smallest" {
  var ice = from_seed(1, 6)
  for edit corner in ice.keel { corner.loss = 125 }
  for edit corner in ice.peak { corner.loss = 1 }
  expect balance.stands(ice.peak_at(0), ice.keel_at(0)) and not ice.bergs_stand()
}

test "windows don't count as nested if a corner hardly melts, or the glass is hidden" {
  ice = from_seed(1, 6)
  var stubborn = copy ice, tiny = copy ice
  stubborn.keel[3].loss = 1
  for edit corner in tiny.peak { corner.loss = 125 }
  expect not stubborn.windows_nest()
  expect not Ice { ..tiny, windows: 8 }.windows_nest()
}

// A drifting keel once went out of range on a few seeds, such as 210.
test "the first window stays clear of the cover's edge and the thread hole" {
  expect from_seed(each(0..300), 6).window(0).all(spot => 7_000 <= spot.x <= 93_000)
}

// A plain version in floating point, which asks for `spare` more room than the rule does.
fn plainly_nests(ice: Ice, spare: F64) -> Bool {
  windows = List.filled_by(ice.windows, stage => ice.window(stage).map(spot => spot.point()))
  glass = geometry.bounds([[glass_space.top_left.point(), glass_space.bottom_right.point()]])
  for stage in 1..ice.windows {
    if not geometry.encloses(windows[stage - 1], windows[stage], 1.5 + spare) { return false }
  }

  geometry.encloses(windows[ice.windows - 1], glass.outline(), 1.0 + spare)
}

test "the exact check takes just the shapes whose windows plainly nest" (seed: Int, is_long: Bool) {
  var rng = random.new(seed)
  windows = if is_long { 8 } else { 6 }
  ice = Ice { peak: rough_peak(edit rng, windows), keel: rough_keel(edit rng, windows), windows }
  if plainly_nests(ice, 1e-9) { expect ice.windows_nest() }
  if not plainly_nests(ice, -1e-9) { expect not ice.windows_nest() }
}

fn expect_room_for_friends(ice: Ice) {
  on_keels = keel_layout.lay_out("Friends from school", ice).on_keels
  for stage in 0..ice.windows {
    (alibi, name) = (keel_layout.alibi_on(ice, stage, has_table: true), on_keels[stage])
    expect name.ink(0).top > alibi.ink(alibi.line_count() - 1).bottom
  }
}

test "every keel has room for Friends from school, below its alibi" (seed: Int) {
  expect_room_for_friends(from_seed(seed, each(6, 8)))
}

// A flank of the keel whose corners are all as far in and up as they can be, or as far out.
fn extreme_flank(direction: Int, drift: Int, is_wide: Bool, windows: WindowCount) -> List<Corner> {
  [(41, 9), (36, 27), (27, 32), (21, 48), (11, 51)].map(((reach, depth)) => {
    x = direction * (reach + if is_wide { 2 } else { -3 }) + if depth > 40 { drift / 2 } else { 0 }
    melting(x, depth - 4, if is_wide { 500 } else { 520 }, windows)
  })
}

// Generated seeds hardly ever come near these.
test "the narrowest and the most lopsided keels have room for Friends from school" {
  (windows, drift) = (each(6, 8), each(-7, 0, 7))
  keel = extreme_flank(1, drift, each(false, true), windows)
    + [melting(drift, 59, 540, windows)]
    + extreme_flank(-1, drift, each(false, true), windows).reversed()
  expect_room_for_friends(Ice { ..from_seed(1, windows), keel })
}

test "a keel that's wide at the top and narrow at the bottom of one flank has room too" {
  narrow = extreme_flank(1, -7, false, 6)
  keel = extreme_flank(1, -7, true, 6)[..2]
    + narrow[2..]
    + [melting(-7, 59, 540, 6)]
    + extreme_flank(-1, -7, false, 6).reversed()
  expect_room_for_friends(Ice { ..from_seed(1, 6), keel })
}
