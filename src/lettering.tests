import random
import ./concertina
import ./handwriting
import ./ice
import ./keel_layout
import ./pen { Pen, wobble }
import ./reading { backward }
import ./samples
import ./wedding { Greeting }

fn box(wide: F64, high: F64) -> List<Point> {
  Rect { left: 0.0, top: 0.0, right: wide, bottom: high }.outline()
}

test "a short text gets the largest size, a longer one wraps, and too much is refused" {
  expect fit("Bo", box(40.0, 20.0), 8.0)?.size == 8.0
  expect fit("Great Aunt Wilhelmina", box(40.0, 20.0), 8.0)?.lines.size == 2
  expect fit("W".repeat(40), box(40.0, 20.0), 8.0) is none
  expect fit("word ".repeat(100), box(40.0, 20.0), 8.0) is none
}

test "a word is refused just when it would need capitals under 2.2 mm" (seed: Int) {
  var rng = random.new(seed)
  word = "Wilhelmina".repeat(4)[..rng.between(1, 40)]
  largest = 2.2 + 11.0 * rng.float()
  needed = 0.22 * typesetting.width(word) + 2.0 * margin
  expect fit(word, box(needed + 0.001, 30.0), largest) is not none
  expect fit(word, box(needed - 0.001, 30.0), largest) is none
}

const name_parts: List<Text> = [
  "Jo", "de", "Dr.", "Mary", "Ễva", "Quigley", "Elizabeth", "Montgomery", "Cholmondeley", "Ольга",
  "1%2%3%4%5%",
]

// Some words, and a space for them on the ice that the seed gives: a peak, a keel or a plain box.
fn text_and_space(seed: Int, rest: Rest) -> (Text, List<Point>) {
  var rng = random.new(seed)
  (shape, stage) = (ice.calve(edit rng, 8), rng.between(5, 7))
  text =
    List.filled_by(rng.between(3, 7), _ => copy name_parts[rng.below(name_parts.size)]).join(" ")
  space = match rest {
    :floor => concertina.on_panel(stage, shape.peak_at(stage))
    :ceiling => keel_layout.room_below_alibi(shape, stage)
    :middle => concertina.within(0, Rect {
      left: 0.0,
      top: 0.0,
      right: 24.0 + 16.0 * rng.float(),
      bottom: 9.0 + 9.0 * rng.float(),
    })
  }

  (text, space)
}

fn expect_refused_only_if_nothing_fits(seed: Int, rest: Rest) {
  (text, roomy) = text_and_space(seed, rest)

  // It's shrunk until the text only just has no room.
  var space = roomy.map(corner => corner.times(2.0))
  while fit(text, space, 2.2, rest) is not none { space = space.map(corner => corner.times(0.98)) }

  expect samples.breakings(text).filter(lines => fit(lines, space, 2.2, rest) is not none) == []
}

test "a text is refused only if no way of breaking its lines fits" (seed: Int, rest: Rest) {
  expect_refused_only_if_nothing_fits(seed, rest)
}

test "a last line fits where a shorter one wouldn't, since it needs no room for tails" {
  expect_refused_only_if_nothing_fits(94178, :middle)
}

test "the last resort expects a line just where it's then placed" (seed: Int, rest: Rest) {
  var rng = random.new(seed)
  words = line_breaks.split_words(samples.some_text(edit rng, 12))
  lines = line_breaks.balanced(words, rng.between(1, 4))
  room = Rect { left: 10.0, top: 20.0, right: 90.0, bottom: 70.0 }
  outermost = if rest == :floor { 0 } else { lines.size - 1 }
  ink = lines[outermost].ink
  used = height_of(lines, alphabet.baseline) - ink.height()
  expected = outermost_box(ink, used, room, rest).outline()
  placed = place(lines, smallest_size, room, rest)[outermost].on_page(smallest_size, ink).outline()
  expect every i, corner in placed { corner.distance(expected[i]) < 1e-9 }
}

test "a newline always starts a line" {
  expect fit("Love,\nJo", box(90.0, 40.0), 5.0)?.lines.size == 2
}

test "every letter is written, and all the ink stays inside" (text: Text, seed: Int) {
  area = [point(0.0, 40.0), point(45.0, 0.0), point(90.0, 40.0)]
  fitted = fit(text, area, 12.0, :floor) else return
  words = line_breaks.split_words(text).map(word => word.phrase.text)
  expect words.join("") == text.lines().map(line => unicode.words(line).join(" ")).join("")
  var pen = Pen { rng: random.new(seed) }
  handwriting.write(edit pen, fitted, :navy)
  [:words(_, marks)] = pen.picture else panic("the words are one mark")
  for mark in marks {
    if mark is :stroke(ink) {
      expect ink.paths.all(path => geometry.encloses(area, path, margin + ink.width / 2.0))
    } else {
      expect mark is :typeset(_, _, frame, _, _)
        and geometry.encloses(area, frame.outline(), margin)
    }
  }
}

// Characters of every kind. `is_known` says whether the felt-tip can write one, and `script` is
// :neither for all that isn't a letter of one script.
type Script = latin | other | neither

table Key       | text: Str      | is_known: Bool | script: Script {
  wide_letter   | "W"            | true           | :latin
  narrow_letter | "i"            | true           | :latin
  accented      | "e\u{301}"     | true           | :latin
  digit         | "7"            | true           | :neither
  ampersand     | "&"            | true           | :neither
  heart         | "♥"            | true           | :neither
  middle_dot    | "·"            | true           | :neither
  space         | " "            | false          | :neither
  horned        | "ư"            | false          | :latin
  symbol        | "«"            | false          | :neither
  emoji         | "👩\u{200d}🚀" | false          | :neither
  letter_emoji  | "ℹ\u{fe0f}"    | false          | :neither
  arabic_digit  | "٢"            | false          | :neither
  hebrew        | "ש"            | false          | :other
  cyrillic      | "и\u{306}"     | false          | :other
  chinese       | "李"           | false          | :other
}

type Keys = List<Key> where it.size <= 24

fn typed(keys: [Key]) -> Text { keys.map(key => key.text).join("") }

// Whether it's a letter of a non-Latin script, or the nearest letter on each side is one.
fn is_amid_other_script(keys: [Key], at: Int) -> Bool {
  keys[..=at].last_where(key => key.script != :neither)?.script == :other
    and keys[at..].first_where(key => key.script != :neither)?.script == :other
}

// Whether this has to be in the same run as what's before it. A run only goes one way, so it can
// end where Hebrew meets a number, another script or ℹ, which a browser takes for Latin.
fn is_tied(keys: [Key], at: Int) -> Bool {
  if at == 0 or not (is_amid_other_script(keys, at - 1) and is_amid_other_script(keys, at)) {
    return false
  }

  from = keys[..at].find_last_where(key => key.script == :other) else panic("it's amid letters")
  to = at + (keys[at..].find_where(key => key.script == :other) else panic("it's amid letters"))

  // An Arabic number can turn what's beside it, in a Hebrew line or with another such number.
  if keys[from..=to].has(:arabic_digit) and keys.count(key => key is :arabic_digit | :hebrew) > 1 {
    return false
  }

  not keys[from..=to].has(:hebrew)
    or not keys[from..=to].any(
      key => key is :digit | :arabic_digit | :cyrillic | :chinese | :letter_emoji
    )
}

// Writes one line, and finds each of its characters in the ink. Returns the room that each letter
// and each run of the font takes, in the order they were typed.
fn read_back(keys: [Key], seed: Int) -> List<Rect> {
  fitted = fit(typed(keys), box(900.0, 40.0), alphabet.baseline) else panic("there's room")
  var pen = Pen { rng: random.new(seed) }
  handwriting.write(edit pen, fitted, :navy)
  [:words(_, marks)] = pen.picture else panic("the words are one mark")
  var paths = List<List<Point>>(), runs = List<(Text, Rect)>()
  for mark in marks {
    if mark is :stroke(ink) { paths.extend(ink.paths) }
    if mark is :typeset(text, _, frame, _, _) { runs.push((text, frame)) }
  }

  var found = List<Rect>(), rest_of_run = ""
  for at, key in keys {
    is_joined = is_amid_other_script(keys, at)
    if key == :space {
      if is_tied(keys, at) { expect rest_of_run != "" }
      rest_of_run = rest_of_run.trim_prefix(" ")
    } else if key.is_known and not is_joined {
      ideal = alphabet.strokes(key.text) else panic("it's known")
      expect rest_of_run == "" and paths.size >= ideal.size
      drawn = geometry.bounds(paths[..ideal.size])
      paths.remove_range(0, ideal.size)
      expect (drawn.width() - geometry.bounds(ideal).width()).abs()
        <= 2.0 * typesetting.nib * wobble
      found.push(drawn)
    } else {
      if rest_of_run == "" {
        expect not runs.is_empty()
        expect not is_tied(keys, at)
        (text, frame) = runs.remove(0)
        rest_of_run = text
        found.push(frame)
      }

      expect rest_of_run.starts_with(key.text)
      rest_of_run = rest_of_run.trim_prefix(key.text)
    }
  }

  expect paths.is_empty() and runs.is_empty() and rest_of_run == ""
  found
}

test "each character is written once, in order, and in felt-tip if it can be" (
  keys: Keys,
  seed: Int,
) {
  var found = read_back(keys, seed)

  // The tests of sentences, below, have the order of a line with Hebrew or Arabic numbers in it.
  if keys.has(:hebrew) or keys.count(key => key == :arabic_digit) > 1 {
    found.sort_by(room => room.left)
  }

  for i in 1..found.size { expect found[i - 1].right < found[i].left }
}

// Returns how many lines it took, which is 0 if it didn't fit.
fn expect_reads_back(text: Str, area: [Point], rest: Rest, seed: Int) -> Int {
  fitted = fit(text, area, 9.0, rest) else return 0
  lines = reading.lines_of(reading.written_out(fitted, seed), text)
  expect lines is not none
  rooms = lines else []
  expect rooms.size == fitted.line_count()

  // The SVG rounds both inks, and their widths, to 0.01 mm.
  for i in 1..rooms.size { expect rooms[i - 1].bottom < rooms[i].top + 0.015 }

  // The claims about cuts are about this space, so the ink has to keep to it.
  for i, room in rooms {
    expect geometry.encloses(fitted.ink(i).grown(0.01).outline(), room.outline(), 0.0)
  }

  rooms.size
}

fn wrapped_lines(seed: Int, rest: Rest) -> Int {
  var rng = random.new(seed)
  text = samples.some_text(edit rng, 16, breaks: 0.1)
  expect_reads_back(text, box(F64(rng.between(25, 90)), F64(rng.between(25, 90))), rest, seed)
}

test "a text that wraps reads back whole, and its lines don't overlap" (seed: Int, rest: Rest) {
  _ = wrapped_lines(seed, rest)
}

test "most of those texts do fit, and wrap" {
  expect List.filled_by(20, seed => wrapped_lines(seed, :middle)).count(lines => lines >= 3) > 10
}

const openings: List<Text> = ["", "\"", "'", "(", "#", "@", "*", "¡", "¿", "«", "...", "&", "7"]
const stems: List<Text> = ["Wilhelmina", "Ольга", "ברכות", "축하합니다", "Ｗｉｌｍａ", "สวัสดี"]
const endings: List<Text> = ["", "\"", ")", "!", ",", "»", " !"]

test "a text fits in a column as wide as its widest word, and no word is split" (seed: Int) {
  var rng = random.new(seed)
  words = List.filled_by(rng.between(2, 5), _ => {
    [openings, stems, endings].map(all => all[rng.below(all.size)]).join("")
  })

  // Its capitals can be 2.5 mm high.
  widest = words.map(word => typesetting.width(word)).max() else panic("there are words")
  column = box(0.25 * widest + 2.0 * margin, 60.0)
  expect expect_reads_back(words.join(" "), column, :middle, seed) > 0
}

test "tails and accents below keep off stacked accents on the next line" (seed: Int) {
  expect expect_reads_back("gjĄç Ậș\nỄǺỄ Ǜ\n(李),\n李ǺỄ", box(90.0, 90.0), :middle, seed) == 4
}

test "any message that's accepted reads back" (typed: Text, seed: Int) {
  greeting = Greeting("Ada", "Bo", typed) catch _ { return }
  _ = expect_reads_back(greeting.message, box(30.0, 90.0), :middle, seed)
}

test "odd spaces and marks read back" {
  typed = each(
    "Jo \u{301}Ann \u{301}Bo",
    "\u{301}Jo",
    "Jo\u{a0}Ann\u{3000}Bo",
    "Jo \u{200b} Ann",
    "- - -",
    "A-\u{301}B",
    "Jo\u{2028}Ann",
    "李 & 明&Bo",
    "Jo\u{600} Ann",
    "Jo \u{1f3fd} Ann",
    "Иван 'Ольга\" Петров",
  )
  greeting = Greeting("Ada", "Bo", typed) catch _ { return }
  expect expect_reads_back(greeting.message, box(each(24.0, 90.0), 90.0), :middle, 1) > 0
}

fn seen_from_left(text: Str, wide: F64 = 900.0) -> List<Text> {
  fitted = fit(text, box(wide, 900.0), 5.0) else panic("there's room")
  reading.seen_lines(reading.written_out(fitted, 1), text)
}

test "a Hebrew message ends at the left" {
  expect seen_from_left("מזל טוב!") == ["!" + backward("מזלטוב")]
}

test "brackets close round a Hebrew word" {
  expect seen_from_left("שרה (אמא)") == ["(" + backward("אמא") + ")" + backward("שרה")]
}

test "a time stays in one piece after an Arabic name" {
  expect seen_from_left("محمد ١٢:٣٠") == ["١٢:٣٠" + backward("محمد")]
}

test "the ampersand comes before the second of two long Hebrew names" {
  couple = Greeting("אברהם רוזנברג", "שרה גולדשטיין", "Hi").couple()
  expect seen_from_left(couple) == [backward("אברהםרוזנברג"), backward("&שרהגולדשטיין")]
}

// What may stand among the words of a Hebrew or Arabic sentence, and how it should look there, from
// left to right. `typed` starts with a space unless it's joined to the word before.
table Aside   | typed: Str    | seen: Str {
  nothing     | ""            | ""
  cheer       | "!"           | "!"
  question    | "?!"          | "!?"
  arabic_mark | "؟"           | "؟"
  comma       | ","           | ","
  ampersand   | " &"          | "&"
  heart       | " ♥"          | "♥"
  symbols     | " ★☂"         | "☂★"
  year        | " 2027"       | "2027"
  two_numbers | " 12 34."     | ".3412"
  date        | " 12.6.2027," | ",12.6.2027"
  share       | " 100%"       | "100%"
  price       | " $20"        | "$20"
  hindi_year  | " २०२७"       | "२०२७"
  arabic_time | " ١٢:٣٠"      | "١٢:٣٠"
  bracketed   | " (ש)"        | "(ש)"
  quoted      | " «ש»"        | "«ש»"
  latin       | " Ada"        | "Ada"
  latin_aside | " (Ada)!"     | "!(Ada)"
  cyrillic    | " Иван"       | "Иван"
  address     | " a.com/2027" | "a.com/2027"
}

type Asides = List<Aside> where 1 <= it.size <= 6

// A sentence as it's typed, and as it should be seen.
fn sentence(asides: [Aside], is_arabic: Bool) -> (Text, Text) {
  word = if is_arabic { "مبروك" } else { "ברכות" }
  (
    asides.map(aside => "{word}{aside.typed}").join(" "),
    asides.reversed().map(aside => "{aside.seen}{backward(word)}").join(""),
  )
}

test "a Hebrew or Arabic sentence reads from right to left, however it wraps" (
  asides: Asides,
  is_arabic: Bool,
) {
  (typed, seen) = sentence(asides, is_arabic)
  expect seen_from_left(typed, each(900.0, 70.0)).reversed().join("") == seen
}

test "it reads the same in an English sentence, which goes on from left to right" (
  asides: Asides,
  is_arabic: Bool,
) {
  quoted =
    asides.filter(aside => aside is not :latin | :latin_aside | :cyrillic | :address | :hindi_year)
  (typed, seen) = sentence(quoted + [each(Aside.nothing, :bracketed, :arabic_time)], is_arabic)
  expect seen_from_left("We say {typed}, 3 times!") == ["Wesay{seen},3times!"]
}

test "an English sentence may start in Hebrew, and a Hebrew one may have English in it" {
  expect seen_from_left("מזל טוב to you both!") == [backward("מזלטוב") + "toyouboth!"]
  expect seen_from_left("מזל טוב Ada & Bo!") == ["!Ada&Bo" + backward("מזלטוב")]
}

test "digits that follow a Hebrew or Arabic part stay with the English" (is_arabic: Bool) {
  (typed, seen) = sentence([each(Aside.nothing, :bracketed, :quoted, :arabic_time)], is_arabic)
  digits = each(" 3", ", 12 34", " $20", " 050-123-4567", ": 1 + 1")
  ending = each("", "!", " times", " (or so)")
  expect seen_from_left("We all of us say {typed}{digits}{ending}")
    == ["Weallofussay{seen}{digits}{ending}".replace(" ", "")]
}

test "digits stay with the English after a Hebrew word in brackets, but not in brackets of its own" {
  expect seen_from_left("We say (טוב) 3 (4) times") == ["Wesay({backward("טוב")})3(4)times"]
  expect seen_from_left("We say טוב (3) times") == ["Wesay(3){backward("טוב")}times"]
}

test "a number stays whole after a Hebrew or Arabic word, in any digits" (is_arabic: Bool) {
  (typed, seen) = sentence([:nothing], is_arabic)
  number = each("050-123-4567", "٠٥٠-١٢٣", "۰۵۰-۱۲۳", "२०-२७", "50%", "$٥٠", "२०%")
  expect seen_from_left("{typed} {number}") == ["{number}{seen}"]
  expect seen_from_left("We all say {typed} {number} {typed}")[0].contains(number)
}

test "Hindi digits go from the left like letters, and Arabic numbers follow each other leftward" {
  expect seen_from_left("We say טוב २७ שם too") == ["Wesay{backward("טוב")}२७{backward("שם")}too"]
  expect seen_from_left("Seats ١٢ & ٣٤!") == ["Seats٣٤&١٢!"]
}

test "vowel marks keep off the lines above and below" (seed: Int) {
  expect expect_reads_back("خَيْرٍ gj\nاللَّهُ Ễ\nأَحْمَد\nשָׁם Ẳ", box(90.0, 90.0), :middle, seed) == 4
}

test "every kind of middle dot is round and at mid height" (seed: Int) {
  dot = each("\u{b7}", "\u{2027}", "\u{2219}", "\u{22c5}")
  fitted = fit("H{dot}", box(90.0, 40.0), alphabet.baseline) else panic("there's room")
  inked =
    reading.written_out(fitted, seed).ink.map(((path, half)) => geometry.bounds([path]).grown(half))
  [stem, _, _, mark] = inked else panic("an H has three strokes, and a dot has one")
  expect mark.width() < 2.2 and mark.height() < 2.2 and (mark.width() - mark.height()).abs() < 0.4
  expect (mark.center().y - stem.center().y).abs() < 2.0
}
