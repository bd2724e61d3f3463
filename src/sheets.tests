// These tests cut and fold the printed sheets, knowing only what their lines say.
import random
import ./card
import ./finale
import ./kit
import ./lettering
import ./pen { Ink, Pen }
import ./printout { Paint, Printout, Words }
import ./reading
import ./samples { GuestCount }
import ./seating
import ./svg
import ./typesetting
import ./wedding { Greeting, Wedding }

// A panel as it lies in the shut card, measured from the top left corner of the cover.
data Layer { width: F64, window: List<Point>?, hole: Point }

// The front and the back of each sheet of a sample card.
fn sample_sides(seed: Int, guests: GuestCount, paper: Paper) -> List<Printout> {
  var rng = random.new(seed)
  design = samples.sample_card(edit rng, guests)
  all = pages(design, artwork.draw(edit rng, design), paper)
  all.map(page => Printout { svg: svg.document(page) })
}

fn fronts(all: [Printout]) -> List<Printout> {
  all.filter(page => not page.guides("cut").is_empty())
}

// The panel from `spine` to `edge` on the paper. Its spine is at the left of the shut card.
fn layer(sheet: Printout, spine: F64, edge: F64) -> Layer {
  cuts = sheet.cuts()
  top = cuts[0][0].y
  inside = cuts[1..].filter(cut => cut.all(spot => min(spine, edge) < spot.x < max(spine, edge)))
  shut = inside.map(cut => cut.map(spot => point((spot.x - spine).abs(), spot.y - top)))
  expect shut.size is 1 | 2
  Layer {
    width: (edge - spine).abs(),
    window: if shut.size == 2 { shut[0] } else { none },
    hole: geometry.center_of_mass(shut[shut.size - 1]),
  }
}

fn shut_card(sheets: [Printout]) -> List<Layer> {
  sheets.flat_map(sheet => {
    outline = sheet.cuts()[0]
    [ridge] = sheet.guides("mountain") else return [layer(sheet, outline[0].x, outline[1].x)]
    [joint] = sheet.guides("valley").filter(fold => fold[0].x == fold[1].x) else panic("no tab")
    [layer(sheet, outline[0].x, ridge[0].x), layer(sheet, joint[0].x, ridge[0].x)]
  })
}

test "shut, the windows nest and the holes line up" (seed: Int, guests: GuestCount, paper: Paper) {
  layers = shut_card(fronts(sample_sides(seed, guests, paper)))
  windows = layers.filter_map(each_layer => each_layer.window)
  expect windows.size == if guests <= 6 { 6 } else { 8 }
  expect layers.size == windows.size + 1 and layers[windows.size].window is none
  for i in 1..windows.size { expect geometry.encloses(windows[i - 1], windows[i], 1.48) }
  for panel in layers {
    expect (panel.width - layers[0].width).abs() < 0.02
    expect panel.hole.distance(layers[0].hole) < 0.02
  }
}

test "every cut is clear of the others, and of the printer's margin" (
  seed: Int,
  guests: GuestCount,
  paper: Paper,
) {
  page = Rect { left: 0.0, top: 0.0, right: paper.width, bottom: paper.height }
  for sheet in fronts(sample_sides(seed, guests, paper)) {
    cuts = sheet.cuts()
    expect geometry.encloses(page.outline(), cuts[0], 6.35)
    for i in 1..cuts.size {
      expect geometry.encloses(cuts[0], cuts[i], 6.0)
      for j in 1..i {
        expect cuts[i].all(a => cuts[j].all(b => a.distance(b) > 3.0))
      }
    }
  }
}

test "each window shows blue, with room for a print that is a little off" (
  seed: Int,
  guests: GuestCount,
  paper: Paper,
) {
  expect_blue_in_windows(seed, guests, paper)
}

test "the blue reaches past a spire's steep side" { expect_blue_in_windows(2162713, 6, :letter) }

fn expect_blue_in_windows(seed: Int, guests: GuestCount, paper: Paper) {
  all = sample_sides(seed, guests, paper)
  for index in 0..all.size - 2 by 2 {
    (sheet, back, next) = (all[index], all[index + 1], all[index + 2])
    ridge = sheet.guides("mountain")[0][0].x
    windows = sheet.cuts()[1..3]

    // The second panel folds behind the first, and the paper turns over on its short edge.
    on_back = windows[0].map(spot => point(paper.width - (2.0 * ridge - spot.x), spot.y))
    expect back.blue_patches().any(patch => geometry.encloses(patch, on_back, 4.9))
    on_next = windows[1].map(spot => point(2.0 * ridge - spot.x, spot.y))
    expect next.blue_patches().any(patch => geometry.encloses(patch, on_next, 1.9))
  }
}

// The last blue that's colored in all over a window hides what's under it. This is what's on top.
fn over_the_blue(side: Printout, window: [Point]) -> List<Paint> {
  paint = side.paint()
  blue = paint.find_last_where(
    area => area.spread == 0.0 and area.is_blue() and geometry.encloses(area.paths[0], window, 0.0)
  ) else panic("the window shows no blue")
  copy paint[blue + 1..]
}

// What you see through `window`, other than the blue. `hole` is the next window, which is cut away.
fn seen_through(window: List<Point>, side: Printout, hole: [Point] = []) -> List<Paint> {
  frame = geometry.bounds([window])
  over_the_blue(side, window).filter(paint => {
    room = paint.room()
    is_shading = paint.is_blue() and room.width() > frame.width()
    not is_shading and room.overlaps(frame) and paint.paths.any(path => {
      path.any(spot => geometry.contains(window, spot) and not geometry.contains(hole, spot))
    })
  })
}

fn Rect.overlaps(self, other: Rect) -> Bool {
  @left <= other.right and other.left <= @right and @top <= other.bottom and other.top <= @bottom
}

// Where an outline on the shut card lies on a sheet's first panel.
fn on_first_panel(sheet: Printout, outline: [Point]) -> List<Point> {
  corner = sheet.cuts()[0][0]
  outline.map(spot => corner.plus(spot))
}

test "shut, you see the whole glass through every window, and nothing else" (
  seed: Int,
  guests: GuestCount,
  paper: Paper,
) {
  sheets = fronts(sample_sides(seed, guests, paper))
  last = sheets[sheets.size - 1]
  windows = shut_card(sheets)
    .filter_map(each_layer => each_layer.window)
    .map(window => on_first_panel(last, window))
  tiniest = windows[windows.size - 1]
  seen = seen_through(tiniest, last)

  var alone = Pen { rng: random.new(seed) }
  finale.glass(edit alone)
  expect seen.size == alone.picture.size
  for paint in seen {
    expect windows.all(window => geometry.encloses(window, paint.room().outline(), 1.0))
  }

  // There's a red straw and a green one, and an ice cube between them, in the middle of the berg.
  straws = [Ink.red, :green].map(ink => {
    found =
      seen.filter(paint => paint.color == "#{Int(ink.hex).hex(6)}" and paint.room().height() > 20.0)
    expect found.size == 1
    found[0].room().center().x
  })

  cube = seen.last_where(paint => paint.is_blue())?.room() else panic("there's no ice")
  expect straws[0] < cube.center().x < straws[1] and cube.width() > 8.0
  expect (cube.center().x - geometry.bounds([tiniest]).center().x).abs() < 2.0
}

test "shut, nothing is drawn over the blue between one window and the next" (
  seed: Int,
  guests: GuestCount,
  paper: Paper,
) {
  expect_bare_blue(seed, guests, paper)
}

test "the frost under a steep spire stays off the blue" { expect_bare_blue(118, 1, :letter) }

fn expect_bare_blue(seed: Int, guests: GuestCount, paper: Paper) {
  all = sample_sides(seed, guests, paper)
  windows = shut_card(fronts(all)).filter_map(each_layer => each_layer.window)
  for panel in 1..windows.size {
    sheet = all[panel / 2 * 2]

    // The berg's own color runs right up to its cut, which ends where it starts.
    var rings = [windows[panel - 1], geometry.grown(windows[panel][1..], 0.02)].map(
      outline => on_first_panel(sheet, outline)
    )
    if panel % 2 == 0 {
      expect seen_through(rings[0], sheet, rings[1]).is_empty()
    } else {
      ridge = sheet.guides("mountain")[0][0].x
      rings =
        rings.map(ring => ring.map(spot => point(paper.width - (2.0 * ridge - spot.x), spot.y)))
      expect seen_through(rings[0], all[panel], rings[1]).is_empty()
    }
  }
}

test "cuts are solid, and each kind of fold has its own dashes" {
  lines = sample_sides(1, 4, :a4)[0].svg.lines()
  dashes = ["cut", "mountain", "valley"].map(kind => {
    found = lines.filter(line => line.contains("class=\"{kind}\""))
    Set.of(found.map(line => "{line.cut_text("dasharray=").1 else ""}")).keys()
  })

  expect dashes == [[`"none"/>`], [`"5 1.5 0.6 1.5"/>`], [`"1.8 1.8"/>`]]
}

// Each berg's outline, with the two ends of its crease.
fn bergs(sheet: Printout) -> List<(List<Point>, List<Point>)> {
  sheet.guides("valley").filter(fold => fold[0].y == fold[1].y).map(crease => {
    [cut] = sheet.cuts().filter(cut => cut.has(crease[0]) and cut.has(crease[1])) else {
      panic("a crease runs right across one berg")
    }

    (cut, crease)
  })
}

fn peak_of(cut: [Point], crease: [Point]) -> List<Point> {
  cut[1..].filter(spot => spot.y <= crease[0].y)
}

test "each guest's name is on one berg, clear of its cut and its crease" (
  seed: Int,
  guests: GuestCount,
) {
  var seated = List<Words>(), count = 0
  for sheet in fronts(sample_sides(seed, guests, :a4)) {
    for (cut, crease) in bergs(sheet) {
      count += 1
      for words in sheet.words() {
        if words.is_inside(peak_of(cut, crease), 1.0) { seated.push(words) }
      }
    }
  }

  for name in samples.names[..guests] {
    expect seated.count(words => reading.spells(words, name)) == 1
  }

  expect count == if guests <= 6 { 6 } else { 8 }
}

test "no cut or crease comes near any words" (seed: Int, guests: GuestCount) {
  expect_words_clear(sample_sides(seed, guests, :a4))
}

test "the words on a narrow keel are clear of its cut" {
  expect_words_clear(sample_sides(9, 1, :a4))
}

test "no cut or crease comes near names that mix felt-tip and font" (seed: Int) {
  guests: List<Text> = ["Hương Phượng", "🌸 Peggy 🌸", "Иван and Ольга", "#WWWWW#", "محمد علي"]
  greeting = Greeting("★ Ada", "Bo ★", "🥂 To you both! 🥂")
  var rng = random.new(seed)
  design = card.design(edit rng, greeting, none, seating.seats(guests, greeting.partners))
  all = pages(design, artwork.draw(edit rng, design), :a4)
  expect_words_clear(all.map(page => Printout { svg: svg.document(page) }))
}

fn expect_words_clear(all: [Printout]) {
  for sheet in fronts(all) {
    guides = sheet.guides("cut") + sheet.guides("mountain") + sheet.guides("valley")
    for words in sheet.words() { expect guides.all(guide => words.is_clear_of(guide, 1.0)) }
  }
}

// The fronts of each card's sheets, as the command would save them, or none if a text is too long.
fn saved_cards(occasion: Wedding, seed: Int, paper: Paper) -> List<List<Printout>>? {
  files = kit.files(occasion, seed, paper) catch _ { return none }
  var cards = List<List<Printout>>()
  for file in files {
    if file.name.ends_with("sheet-1-front.svg") { cards.push([]) }
    if file.name.ends_with("front.svg") {
      cards[cards.size - 1].push(Printout { svg: file.contents })
    }
  }

  cards
}

data Peak { outline: List<Point>, words: List<Words>, on_keel: List<Words> }

// Each berg's peak with what's written on it, from the largest berg to the smallest.
fn peaks_of(sheets: [Printout]) -> List<Peak> {
  found = sheets.flat_map(sheet => {
    written = sheet.words()
    bergs(sheet).map(((cut, crease)) => {
      outline = peak_of(cut, crease)
      words = written.filter(text => text.is_inside(outline, 1.0))
      keel = cut[1..].filter(spot => spot.y >= crease[0].y)
      on_keel = written.filter(text => text.is_inside(keel, 1.0))
      (geometry.area(cut).abs(), Peak { outline, words, on_keel })
    })
  })

  found.sorted_by(((area, _)) => -area).map(((_, peak)) => peak)
}

fn Peak.says(self, name: Str) -> Bool { @words is [words] and reading.spells(words, name) }

// The SVG rounds the outline, so a name that only just fits doesn't count.
fn Peak.has_room_for(self, name: Str) -> Bool {
  lettering.fit(name, geometry.grown(@outline, -0.05), lettering.smallest_size, :floor) is not none
}

fn expect_seated(sheets: [Printout], party: [Text], hosts: (Text, Text)?) {
  peaks = peaks_of(sheets)
  expect peaks.size == if party.size <= 6 { 6 } else { 8 }
  var names = party.sorted_by(name => -typesetting.width(name))
  if hosts is some(partners) {
    if peaks.size - party.size == 1 { names.insert(0, "{partners.0} & {partners.1}") }
    if peaks.size - party.size >= 2 { names = [partners.0, partners.1] + names }
  }

  is_usual_order = every i, name in names { peaks[i].has_room_for(name) }
  expect peaks.sum(peak => peak.words.size) == names.size
  for i, name in names {
    if is_usual_order or i < names.size - party.size { expect peaks[i].says(name) }
    expect peaks.count(peak => peak.says(name)) == names.count(other => other == name)
  }
}

fn expect_table_named(sheets: [Printout], name: Str, card_number: Int) {
  for berg in peaks_of(sheets) {
    [alibi, below] = berg.on_keel else panic("a keel has two texts")
    expect alibi.label.starts_with("Lost on day") and reading.spells(below, name)
    expect alibi.room().bottom < below.room().top
  }

  for sheet in sheets {
    heading = sheet.words().min_by(words => words.room().top) else panic("there are no words")
    expect heading.label.starts_with("{name} – Card {card_number}. Sheet ")
  }
}

// It has to be on what's left of the sheet's first panel when the cutting is done.
fn expect_on_first_panel(sheet: Printout, text: Str) {
  cuts = sheet.cuts()
  corner = cuts[0][0]
  panel = Rect { left: corner.x, top: corner.y, right: corner.x + 128.0, bottom: corner.y + 174.0 }
  kept = sheet.words().filter(words => {
    words.is_inside(panel.outline(), 1.0) and not cuts[1..].any(cut => words.is_inside(cut, 0.0))
  })

  expect kept.count(words => reading.spells(words, text)) == 1
}

fn expect_words_apart(sheet: Printout) {
  rooms = sheet.words().map(words => words.room())
  for i, one in rooms { expect not rooms[..i].any(other => one.overlaps(other)) }
}

// Returns false if it was refused.
fn expect_well_printed(occasion: Wedding, seed: Int, paper: Paper) -> Bool {
  cards = saved_cards(occasion, seed, paper) else return false
  [group] = occasion.groups else panic("these weddings have one table or none")
  (guests, partners) = (group.guests, occasion.greeting.partners)
  half = (guests.size + 1) / 2
  parties: List<List<Text>> = if guests.size <= 8 {
    [copy guests]
  } else {
    [copy guests[..half], copy guests[half..]]
  }

  expect cards.size == parties.size
  for i, sheets in cards {
    if group.table_name is some(name) {
      expect_seated(sheets, parties[i], none)
      expect_table_named(sheets, name, i + 1)
    } else {
      expect_seated(sheets, parties[i], partners)
    }

    expect_on_first_panel(sheets[0], "{partners.0} & {partners.1}")
    expect_on_first_panel(sheets[sheets.size - 1], occasion.greeting.message)
    expect_words_clear(sheets)
    for sheet in sheets { expect_words_apart(sheet) }
  }

  // Each card has its own ice.
  if cards.size == 2 { expect cards[0][0].cuts()[1] != cards[1][0].cuts()[1] }
  true
}

// That's enough for one card or two.
type Invited = Int where 1 <= it <= 16

test "any wedding's names and message are in their places, and clear of everything" (
  seed: Int,
  guests: Invited,
  paper: Paper,
) {
  set_time_limit(120s)
  _ = expect_well_printed(samples.some_wedding(seed, guests), seed, paper)
}

test "a wedding of each size is accepted, and well printed" {
  guests = each(1..=9)
  expect expect_well_printed(samples.some_wedding(guests, guests), guests, :a4)
}

test "guests who change bergs are well printed, and stay on their own cards" {
  wrapping = List.filled_by(4, i => "Great Aunt Wilhelmina Smith {i}")
  guests = wrapping + ["Wolfeschlegelsteinhausen"] + wrapping + ["Hubertblainewolfeschlegel"]
  expect expect_well_printed(Wedding("Ada", "Bo", guests, "With love"), 1, :a4)
}

test "any table's cards have its guests and its name in their places, and clear of everything" (
  seed: Int,
  guests: Invited,
  paper: Paper,
) {
  set_time_limit(120s)
  var rng = random.new(seed)
  table_name = "{samples.some_text(edit rng, 2)} 7"
  occasion = samples.at_one_table(samples.some_wedding(seed, guests), table_name)
  _ = expect_well_printed(occasion, seed, paper)
}

test "a table of each size is accepted, and well printed" {
  guests = each(1..=9)
  names: List<Text> = ["Friends from school", "Table 3", "שולחן א", "Côte d'Azur ★"]
  occasion = samples.at_one_table(samples.some_wedding(guests, guests), names[guests % 4])
  expect expect_well_printed(occasion, guests, :a4)
}

// Weighs the berg as a grid of 1 mm squares, with no formula in common with the code that shaped
// it.
test "each berg stands, with its peak upright or leaning either way" (
  seed: Int,
  guests: GuestCount,
) {
  for sheet in fronts(sample_sides(seed, guests, :a4)) {
    for (cut, crease) in bergs(sheet) {
      box = geometry.bounds([cut])
      grid = List.filled_by(
        90 * 120,
        i => point(box.left + F64(i % 90) + 0.5, box.top + F64(i / 90) + 0.5),
      )
      paper = grid.filter(square => geometry.contains(cut, square))
      waterline = crease[0].y
      foot = cut[1..].filter(spot => spot.y >= waterline)
      for lean in [-1.0, 0.0, 1.0] {
        var total = point(0.0, 0.0)
        for square in paper {
          below = if square.y > waterline {
            square.y
          } else {
            waterline + lean * (waterline - square.y)
          }

          total = total.plus(point(square.x, below))
        }

        expect geometry.encloses(foot, [total.times(1.0 / F64(paper.size))], 1.0)
      }
    }
  }
}

test "every sheet has a key, and no words are lost in the printer's margin" (paper: Paper) {
  page = Rect { left: 0.0, top: 0.0, right: paper.width, bottom: paper.height }
  all = sample_sides(1, 8, paper)
  for sheet in fronts(all) { expect sheet.guides("key").size == 3 }
  for side in all {
    expect side.words().all(words => words.is_inside(page.outline(), 6.35))
  }
}

test "no glue tab shows through a window" (seed: Int, guests: GuestCount) {
  for layer in shut_card(fronts(sample_sides(seed, guests, :a4)))[2..] {
    if layer.window is some(window) { expect window.all(spot => spot.x > tab_width + 1.0) }
  }
}

// Expects the number to be readable in its corner of the paper.
fn printed_number(number: Int, count: Int, paper: Paper) -> Words {
  [words] = Printout { svg: svg.document(page_number(number, count, paper)) }.words()
    else panic("the number is all that there is")
  expect reading.spells(words, "Page {number} of {count}") and words.in_font.is_empty()
  page = Rect { left: 0.0, top: 0.0, right: paper.width, bottom: paper.height }
  expect words.is_inside(page.outline(), 7.0)
  expect words.room().right > paper.width - 12.0 and words.room().top > paper.height - 20.0
  words
}

// The nib is in proportion to the letters.
fn Words.nib(self) -> F64 { @ink[0].1 }

type PageCount = Int where 1 <= it <= 9998

test "a page's number is as large as a heading" (one: PageCount, other: PageCount, paper: Paper) {
  heading = sheet_text.heading(none, "Sheet 1 of 4", pair_frame(0)) else panic("there's room")
  page = Page { name: "", view: view(0, paper), picture: heading }
  usual = Printout { svg: svg.document(page) }.words()[0].nib()

  // The widest digit is 4.
  for (number, count) in [(min(one, other), max(one, other)), (4444, 4444), (9998, 9998)] {
    expect printed_number(number, count, paper).nib() == usual
  }
}

test "a page's number is on the waste, clear of every cut, fold and other ink, on either side" (
  seed: Int,
  guests: GuestCount,
  paper: Paper,
) {
  all = sample_sides(seed, guests, paper)

  // The last has to shrink. Its sheets would take hundreds of terabytes of memory.
  numbers = [1, 4444, 4_444_444_444].map(count => printed_number(count, count, paper))
  for at, side in all {
    // This has the whole card in it, bergs and all. A back is cut and folded from its front.
    var kept =
      geometry.bounds(["cut", "mountain", "valley"].flat_map(kind => all[at / 2 * 2].guides(kind)))
    if at % 2 == 1 {
      kept = Rect { ..kept, left: paper.width - kept.right, right: paper.width - kept.left }
    }

    // The first paint is the white of the paper.
    inked = side.paint()[1..].map(paint => paint.room()) + side.words().map(words => words.room())
    for number in numbers {
      room = number.room().grown(1.0)
      expect not room.overlaps(kept) and not inked.any(other => room.overlaps(other))
      expect side.guides("key").all(sample => number.is_clear_of(sample, 1.0))
    }
  }
}
