// These tests cut and fold the printed sheets, knowing only what their lines say.
import random
import ./card
import ./kit
import ./lettering
import ./printout { Printout, Words }
import ./reading
import ./samples { GuestCount }
import ./seating
import ./svg
import ./wedding { Wedding }

// A panel as it lies in the shut card, measured from the top left corner of the cover.
data Layer { width: F64, window: List<Point>?, hole: Point }

fn printed(seed: Int, guests: GuestCount, paper: Paper) -> List<Printout> {
  var rng = random.new(seed)
  design = samples.sample_card(edit rng, guests)
  all = pages(design, artwork.draw(edit rng, design), paper)
  all.map(page => Printout { svg: svg.document(page) })
}

fn fronts(all: [Printout]) -> List<Printout> {
  all.filter(page => not page.guides("cut").is_empty())
}

// The panel from `spine` to `edge` on the paper. Its spine is at the left of the shut card.
fn layer(sheet: Printout, spine: F64, edge: F64) -> Layer {
  cuts = sheet.cuts()
  top = cuts[0][0].y
  inside = cuts[1..].filter(cut => cut.all(spot => min(spine, edge) < spot.x < max(spine, edge)))
  shut = inside.map(cut => cut.map(spot => point((spot.x - spine).abs(), spot.y - top)))
  expect shut.size is 1 | 2
  Layer {
    width: (edge - spine).abs(),
    window: if shut.size == 2 { shut[0] } else { none },
    hole: geometry.center_of_mass(shut[shut.size - 1]),
  }
}

fn shut_card(sheets: [Printout]) -> List<Layer> {
  sheets.flat_map(sheet => {
    outline = sheet.cuts()[0]
    [ridge] = sheet.guides("mountain") else return [layer(sheet, outline[0].x, outline[1].x)]
    [joint] = sheet.guides("valley").filter(fold => fold[0].x == fold[1].x) else panic("no tab")
    [layer(sheet, outline[0].x, ridge[0].x), layer(sheet, joint[0].x, ridge[0].x)]
  })
}

test "shut, the windows nest and the holes line up" (seed: Int, guests: GuestCount, paper: Paper) {
  layers = shut_card(fronts(printed(seed, guests, paper)))
  windows = layers.filter_map(each_layer => each_layer.window)
  expect windows.size == if guests <= 6 { 6 } else { 8 }
  expect layers.size == windows.size + 1 and layers[windows.size].window is none
  for i in 1..windows.size { expect geometry.encloses(windows[i - 1], windows[i], 1.48) }
  for panel in layers {
    expect (panel.width - layers[0].width).abs() < 0.02
    expect panel.hole.distance(layers[0].hole) < 0.02
  }
}

test "every cut is clear of the others, and of the printer's margin" (
  seed: Int,
  guests: GuestCount,
  paper: Paper,
) {
  page = Rect { left: 0.0, top: 0.0, right: paper.width, bottom: paper.height }
  for sheet in fronts(printed(seed, guests, paper)) {
    cuts = sheet.cuts()
    expect geometry.encloses(page.outline(), cuts[0], 6.35)
    for i in 1..cuts.size {
      expect geometry.encloses(cuts[0], cuts[i], 6.0)
      for j in 1..i {
        expect cuts[i].all(a => cuts[j].all(b => a.distance(b) > 3.0))
      }
    }
  }
}

test "each window shows blue, with room for a print that is a little off" (
  seed: Int,
  guests: GuestCount,
  paper: Paper,
) {
  expect_blue_in_windows(seed, guests, paper)
}

test "the blue reaches past a spire's steep side" { expect_blue_in_windows(2162713, 6, :letter) }

fn expect_blue_in_windows(seed: Int, guests: GuestCount, paper: Paper) {
  all = printed(seed, guests, paper)
  for index in 0..all.size - 2 by 2 {
    (sheet, back, next) = (all[index], all[index + 1], all[index + 2])
    ridge = sheet.guides("mountain")[0][0].x
    windows = sheet.cuts()[1..3]

    // The second panel folds behind the first, and the paper turns over on its short edge.
    on_back = windows[0].map(spot => point(paper.width - (2.0 * ridge - spot.x), spot.y))
    expect back.blue_patches().any(patch => geometry.encloses(patch, on_back, 4.9))
    on_next = windows[1].map(spot => point(2.0 * ridge - spot.x, spot.y))
    expect next.blue_patches().any(patch => geometry.encloses(patch, on_next, 1.9))
  }
}

test "cuts are solid, and each kind of fold has its own dashes" {
  lines = printed(1, 4, :a4)[0].svg.lines()
  dashes = ["cut", "mountain", "valley"].map(kind => {
    found = lines.filter(line => line.contains("class=\"{kind}\""))
    Set.of(found.map(line => "{line.cut_text("dasharray=").1 else ""}")).keys()
  })

  expect dashes == [[`"none"/>`], [`"5 1.5 0.6 1.5"/>`], [`"1.8 1.8"/>`]]
}

// Each berg's outline, with the two ends of its crease.
fn bergs(sheet: Printout) -> List<(List<Point>, List<Point>)> {
  sheet.guides("valley").filter(fold => fold[0].y == fold[1].y).map(crease => {
    [cut] = sheet.cuts().filter(cut => cut.has(crease[0]) and cut.has(crease[1])) else {
      panic("a crease runs right across one berg")
    }

    (cut, crease)
  })
}

fn peak_of(cut: [Point], crease: [Point]) -> List<Point> {
  cut[1..].filter(spot => spot.y <= crease[0].y)
}

test "each guest's name is on one berg, clear of its cut and its crease" (
  seed: Int,
  guests: GuestCount,
) {
  var seated = List<Words>(), count = 0
  for sheet in fronts(printed(seed, guests, :a4)) {
    for (cut, crease) in bergs(sheet) {
      count += 1
      for words in sheet.words() {
        if words.is_inside(peak_of(cut, crease), 1.0) { seated.push(words) }
      }
    }
  }

  for name in samples.names[..guests] {
    expect seated.count(words => reading.spells(words, name)) == 1
  }

  expect count == if guests <= 6 { 6 } else { 8 }
}

test "no cut or crease comes near any words" (seed: Int, guests: GuestCount) {
  expect_words_clear(printed(seed, guests, :a4))
}

test "the words on a narrow keel are clear of its cut" { expect_words_clear(printed(9, 1, :a4)) }

test "no cut or crease comes near names that mix felt-tip and font" (seed: Int) {
  guests: List<Text> = ["Hương Phượng", "🌸 Peggy 🌸", "Иван and Ольга", "#WWWWW#", "محمد علي"]
  occasion = Wedding("★ Ada", "Bo ★", guests, "🥂 To you both! 🥂")
  var rng = random.new(seed)
  design = card.design(edit rng, occasion, seating.seats(guests, occasion.partners))
  all = pages(design, artwork.draw(edit rng, design), :a4)
  expect_words_clear(all.map(page => Printout { svg: svg.document(page) }))
}

fn expect_words_clear(all: [Printout]) {
  for sheet in fronts(all) {
    guides = sheet.guides("cut") + sheet.guides("mountain") + sheet.guides("valley")
    for words in sheet.words() { expect guides.all(guide => words.is_clear_of(guide, 1.0)) }
  }
}

// The fronts of each card's sheets, as the command would save them, or none if a text is too long.
fn saved_cards(occasion: Wedding, seed: Int, paper: Paper) -> List<List<Printout>>? {
  files = kit.files(occasion, seed, paper) catch _ { return none }
  var cards = List<List<Printout>>()
  for file in files {
    if file.name.ends_with("sheet-1-front.svg") { cards.push([]) }
    if file.name.ends_with("front.svg") {
      cards[cards.size - 1].push(Printout { svg: file.contents })
    }
  }

  cards
}

// What's written on each berg's peak, from the largest berg to the smallest.
fn on_peaks(sheets: [Printout]) -> List<List<Words>> {
  found = sheets.flat_map(sheet => {
    written = sheet.words()
    bergs(sheet).map(((cut, crease)) => {
      (
        geometry.area(cut).abs(),
        written.filter(words => words.is_inside(peak_of(cut, crease), 1.0)),
      )
    })
  })

  found.sorted_by(((area, _)) => -area).map(((_, words)) => words)
}

fn expect_seated(sheets: [Printout], party: [Text], partners: (Text, Text)) {
  peaks = on_peaks(sheets)
  expect peaks.size == if party.size <= 6 { 6 } else { 8 }
  var names = party.sorted_by(name => -lettering.width(name))
  if peaks.size - party.size == 1 { names.insert(0, "{partners.0} & {partners.1}") }
  if peaks.size - party.size >= 2 { names = [partners.0, partners.1] + names }
  for i, peak in peaks {
    expect peak.size == if i < names.size { 1 } else { 0 }
    if i < names.size { expect reading.spells(peak[0], names[i]) }
  }
}

// It has to be on what's left of the sheet's first panel when the cutting is done.
fn expect_on_first_panel(sheet: Printout, text: Str) {
  cuts = sheet.cuts()
  corner = cuts[0][0]
  panel = Rect { left: corner.x, top: corner.y, right: corner.x + 128.0, bottom: corner.y + 174.0 }
  kept = sheet.words().filter(words => {
    words.is_inside(panel.outline(), 1.0) and not cuts[1..].any(cut => words.is_inside(cut, 0.0))
  })

  expect kept.count(words => reading.spells(words, text)) == 1
}

fn expect_words_apart(sheet: Printout) {
  rooms = sheet.words().map(words => words.room())
  for i, one in rooms {
    for other in rooms[..i] {
      expect one.right < other.left
        or other.right < one.left
        or one.bottom < other.top
        or other.bottom < one.top
    }
  }
}

// Returns false if it was refused.
fn expect_well_printed(occasion: Wedding, seed: Int, paper: Paper) -> Bool {
  cards = saved_cards(occasion, seed, paper) else return false
  (guests, partners) = (occasion.guests, occasion.partners)
  half = (guests.size + 1) / 2
  parties: List<List<Text>> = if guests.size <= 8 {
    [copy guests]
  } else {
    [copy guests[..half], copy guests[half..]]
  }

  expect cards.size == parties.size
  for i, sheets in cards {
    expect_seated(sheets, parties[i], partners)
    expect_on_first_panel(sheets[0], "{partners.0} & {partners.1}")
    expect_on_first_panel(sheets[sheets.size - 1], occasion.message)
    expect_words_clear(sheets)
    for sheet in sheets { expect_words_apart(sheet) }
  }

  // Each card has its own ice.
  if cards.size == 2 { expect cards[0][0].cuts()[1] != cards[1][0].cuts()[1] }
  true
}

// That's enough for one card or two.
type Invited = Int where 1 <= it <= 16

test "any wedding's names and message are in their places, and clear of everything" (
  seed: Int,
  guests: Invited,
  paper: Paper,
) {
  set_time_limit(120s)
  _ = expect_well_printed(samples.some_wedding(seed, guests), seed, paper)
}

test "a wedding of each size is accepted, and well printed" {
  guests = each(1..=9)
  expect expect_well_printed(samples.some_wedding(guests, guests), guests, :a4)
}

// Weighs the berg as a grid of 1 mm squares, with no formula in common with the code that shaped
// it.
test "each berg stands, with its peak upright or leaning either way" (
  seed: Int,
  guests: GuestCount,
) {
  for sheet in fronts(printed(seed, guests, :a4)) {
    for (cut, crease) in bergs(sheet) {
      box = geometry.bounds([cut])
      grid = List.filled_by(
        90 * 120,
        i => point(box.left + F64(i % 90) + 0.5, box.top + F64(i / 90) + 0.5),
      )
      paper = grid.filter(square => geometry.contains(cut, square))
      waterline = crease[0].y
      foot = cut[1..].filter(spot => spot.y >= waterline)
      for lean in [-1.0, 0.0, 1.0] {
        var total = point(0.0, 0.0)
        for square in paper {
          below = if square.y > waterline {
            square.y
          } else {
            waterline + lean * (waterline - square.y)
          }

          total = total.plus(point(square.x, below))
        }

        expect geometry.encloses(foot, [total.times(1.0 / F64(paper.size))], 1.0)
      }
    }
  }
}

test "every sheet has a key, and no words are lost in the printer's margin" (paper: Paper) {
  page = Rect { left: 0.0, top: 0.0, right: paper.width, bottom: paper.height }
  all = printed(1, 8, paper)
  for sheet in fronts(all) { expect sheet.guides("key").size == 3 }
  for side in all {
    expect side.words().all(words => words.is_inside(page.outline(), 6.35))
  }
}

test "no glue tab shows through a window" (seed: Int, guests: GuestCount) {
  for layer in shut_card(fronts(printed(seed, guests, :a4)))[2..] {
    if layer.window is some(window) { expect window.all(spot => spot.x > tab_width + 1.0) }
  }
}
