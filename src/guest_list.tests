import random
import ./samples

// Each table with its guests, or else what's wrong.
fn answer_to(list: [u8]) -> Text {
  tables = read(list) catch problem { return problem.message() }
  tables.map(found => "{found.name}: {found.guests.join("|")}").join("; ")
}

test "tables come in order of first appearance, and their guests in row order" {
  expect answer_to("Name,Table\nAda,Top table\nJo,3\nBo,Top table\nJo,3\nPeggy,1")
    == "Top table: Ada|Bo; Table 3: Jo|Jo; Table 1: Peggy"
}

test "a table of only digits 0 to 9 is named for them" {
  expect answer_to("Name,Table\nA,3\nB, 3 \nC,Table  3\nD,\u{200e}3\nE,03\nF,3a\nG,٣\nH,3 4\nI,-3")
    == "Table 3: A|B|C|D; Table 03: E; 3a: F; ٣: G; 3 4: H; -3: I"
}

test "it reads what spreadsheets save" {
  rows = [
    `"TABLE",, name ,Diet,Diet`,
    `1,x,"Smith, Jr."`,
    ` ,,"",,,,`,
    "",
    "1,,\"Robert \"\"Bob\"\"\r\nLi\",\"no nuts,\n\u{7}\",",
  ]
  ending = each("\n", "\r\n", "\r")
  expect answer_to("{each("", "\u{feff}")}{rows.join(ending)}{each("", ending)}")
    == `Table 1: Smith, Jr.|Robert "Bob" Li`
}

expect answer_to("Name,Table\nJo\rAnn,1\r\r\nAl,1\r") == "Table 1: Jo Ann|Al"

test "it says if the list isn't UTF-8, or has no guests" {
  expect answer_to(concat(["Guest\nZo", [u8(0xeb)], ",1"])).starts_with("the list isn't UTF-8")
  expect answer_to(each("Name,Table", "Name,Table\n,\n\n")) == "the list has no guests"
  expect answer_to(each("", "\u{feff}")) == "the list has no guests, and no headings in row 1"
}

test "row 1 needs each heading once" {
  (headings, fault) = each(
    ("Guest,Table", `the heading "Name" is missing`),
    ("Name,Tables", `the heading "Table" is missing`),
    ("Name;Table", `the heading "Name" is missing`),
    ("\nName,Table", `the heading "Name" is missing`),
    ("Name,Table,NAME", `the heading "Name" is repeated`),
    ("table,Name,Table", `the heading "Table" is repeated`),
    (`Name,"Table`, "a quote isn't closed"),
  )
  expect answer_to("{headings}\nJo,1") == "row 1: {fault}"
}

test "the first bad row is numbered as a spreadsheet shows it" {
  (row, fault) = each(
    (`Jo "J",1`, "{csv.ErrorKind.bare_quote.message()}"),
    (`"Jo"x,1`, "{csv.ErrorKind.text_after_quote.message()}"),
    ("Jo,1,\"no\nnuts", "a quote isn't closed"),
    ("Jo,1,,", "there are more cells than headings"),
    (",,vegan", "the guest's name is blank"),
    ("\u{200f},1", "the guest's name is blank"),
    ("J\u{7}o,1", "the guest's name has a character that can't be printed"),
    ("Jo", "the table's name is blank"),
    ("Jo,\u{0}1", "the table's name has a character that can't be printed"),
    ("Jo,★ !", `the table's name "★ !" has no letter or digit`),
    ("Jo,\u{301}", "the table's name \"\u{301}\" has no letter or digit"),
    ("Jo,table 1", `"table 1" would have the same file names as "Table 1"`),
    ("Jo,Côte!", `"Côte!" would have the same file names as "Côte"`),
    ("Jo,Co\u{302}te", "\"Co\u{302}te\" would have the same file names as \"Côte\""),
  )
  before = "Name,Table,Diet\r\nAl,1,\"no nuts,\r\nno eggs\"\r\n\r\n,,\r\nBo,Côte\r\n"
  expect answer_to("{before}{row}\r\n,2\r\n") == "row 6: {fault}"
}

test "a bad name comes before a later quote that's never closed" {
  expect answer_to("Name,Table\n,1\n\"Jo,1") == "row 2: the guest's name is blank"
}

test "a file's name keeps the letters, accents and digits of any script" {
  (name, stem) = each(
    ("Top table", "top-table"),
    ("../Kids & co!", "kids-co"),
    ("CÔTE d'Azur", "côte-d-azur"),
    ("Co\u{302}te", "co\u{302}te"),
    ("a_b--c", "a-b-c"),
    ("ΝΑΞΟΣ ٣", "ναξος-٣"),
    ("हिन्दी", "हिन्दी"),
    ("Kids ❤\u{fe0f} 7\u{fe0f}\u{20e3}", "kids-7"),
  )
  expect file_stem(name) == stem
}

fn as_cell(edit rng: random.Rng, text: Str) -> Text {
  is_plain = not text.chars.any(c => c is ',' | '"' | '\n')
  if is_plain and rng.chance(0.7) { text } else { "\"{text.replace("\"", "\"\"")}\"" }
}

test "any list is read as it was written, and a bad row is found by its number" (seed: Int) {
  var rng = random.new(seed), headings: List<Text> = ["Name", "Table", "Diet", ""]
  rng.shuffle(edit headings)
  names = List.filled_by(4, i => "{samples.some_text(edit rng, 2)} {i}")
  var rows: List<Text> = [headings.join(",")], seated = Map<Text, List<Text>>()
  for _ in 0..rng.between(1, 40) {
    if rng.chance(0.2) { rows.push(",".repeat(rng.below(6))) }
    (guest, table_name) = (samples.some_text(edit rng, 3, breaks: 0.3), names[rng.below(4)])
    seated.get_or_insert(table_name, []).push(guest.replace("\n", " "))
    cells = headings.map(heading => match heading {
      "Name" => copy guest
      "Table" => copy table_name
      else => samples.some_text(edit rng, 3, breaks: 0.3)
    })

    rows.push(cells.map(cell => as_cell(edit rng, cell)).join(","))
  }

  ending = each("\n", "\r\n")
  expect read(rows.join(ending)) == seated.map((name, guests) => Table { name, guests })
  at = rng.between(1, rows.size)
  rows.insert(at, "Jo")
  expect answer_to(rows.join(ending)).starts_with("row {at + 1}: ")
}

test "any text is read or refused" (text: Text) {
  tables = read("Name,Table\n{text}") catch _ { return }
  expect tables.all(found => file_stem(found.name) != "" and not found.guests.is_empty())
}

test "a table is found by its name or its digits, but not by another spelling" {
  tables = read("Name,Table\nAda,Top table\nJo,3")
  expect find(tables, each("3", "Table 3", " \u{200e}3")) == tables[1]
  expect find(tables, "Top  table") == tables[0]
  expect find(tables, each("top table", "top-table", "Top", "03", "", "\u{7}")) is none
}
