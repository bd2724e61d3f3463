// These tests run the real main on a simulated machine.
import tasks
import server/scenarios { CommandResult, read_file, run_command }
import ./command/tool {
  expect_numbered, invited, listed, listing, run_guests, run_list, saved_sheet, saved_text,
  sheets_on,
}
import ./geometry
import ./print_page
import ./reading

pub fn with_tool(scene: fn()) {
  scenarios.run(main, autostart: false, files: [("taken", "")], scene)
}

test "saves the sheets at the paper's true size, and lists them" with scenarios {
  with_tool(() => {
    expect run_command("Ada Bo -g Jo -m Hi -o cards").stdout
        .replace(".svg\n", " ")
        .replace("sheet-", "")
      == "1-front 1-back 2-front 2-back 3-front 3-back 4-front 4-back preview-shut preview-open print.html\n"
    expect read_file("cards/sheet-4-front.svg")?.contains(`width="297mm" height="210mm"`) == true
    expect run_command("Ada Bo -g Jo -m Hi -o cards --paper letter").exit_code == 0
    expect read_file("cards/sheet-1-front.svg")?.contains(`width="279.4mm" height="215.9mm"`)
      == true
  })
}

test "says so if it can't save" with scenarios {
  with_tool(() => {
    result = run_command("Ada Bo -g Jo -m Hi -o taken")
    expect result.exit_code == 3 and result.stdout == "" and result.stderr.contains("taken")
  })
}

test "the print page has each front followed by its back, and no previews" with scenarios {
  with_tool(() => {
    saved = run_command("Ada Bo -g Jo -m Hi -o cards --paper letter").stdout
    page = saved_text("print.html")
    expect sheets_on(page).join(" ") == saved.lines()[..8].join(" ")
    expect page.contains("size: 279.4mm 215.9mm")
  })
}

test "after a failed save, the print page has no sheets and says why" with scenarios {
  with_tool(() => {
    scenarios.write_file("cards/sheet-5-front.svg/mine.txt", "Keep this.\n")
    small = "Ada Bo -g Jo -m 'With love' -o cards"
    saved = run_command(small)
    expect saved.exit_code == 0 and saved.stdout.lines().size == 11
    files = saved.stdout.lines().map(name => read_file("cards/{name}"))

    seven = invited(["Jo", "Al", "Peggy", "Kwame", "Zoë", "Gwyn", "Émile"])
    failed = run_command("Ada Bo {seven} -m 'With love' -s 2 -o cards")
    expect failed.exit_code == 3 and failed.stdout == ""
    expect failed.stderr.contains("sheet-5-front.svg")
    page = saved_text("print.html")
    expect sheets_on(page) == [] and page.contains("didn't finish")

    expect run_command(small) == saved
    expect saved.stdout.lines().map(name => read_file("cards/{name}")) == files
    expect read_file("cards/sheet-5-front.svg/mine.txt") == "Keep this.\n"
  })
}

// The contents of the sheets that a browser would print from the folder.
fn sheets_to_print() -> List<Text?> {
  page = read_file("cards/print.html") else return []
  expect sheets_on(page).is_empty() == page.contains("didn't finish")
  sheets_on(page).map(name => read_file("cards/{name}"))
}

test "whichever file can't be written, the print page has one run's sheets or none" with scenarios {
  blocked = each(0..11)
  with_tool(() => {
    names = run_command("Ada Bo -g Jo -m Hi -s 1 -o cards").stdout.lines()
    before = sheets_to_print()
    expect names.size == 11 and before.size == 8
    scenarios.main_host().edit_disk(disk => disk.denied = ["cards/{names[blocked]}"])
    failed = run_command("Ada Bo -g Jo -m Hi -s 2 -o cards")
    expect failed.exit_code == 3 and failed.stdout == "" and failed.stderr.contains(names[blocked])
    expect sheets_to_print() == before or sheets_to_print() == []
    expect names.all(name => read_file("cards/{name}") is not none)
  })
}

// Stands in for drawing, which is too slow to repeat for every fault. Each sheet holds its run's
// name.
data Sketch { run: Text, sheets: u8 }

Sketch is cli.Cli { run as "RUN", sheets as "SHEETS" }

fn save_sketch() -> u8 {
  sketch = cli.read<Sketch>("sketch") catch e { return cli.report(e) }
  pages =
    List.filled_by(Int(sketch.sheets), i => kit.File { name: "{i}.svg", contents: copy sketch.run })
  contents = print_page.document(pages.map(page => copy page.name), :a4)
  save("cards", pages + [kit.File { name: "print.html", contents }]) catch _ { return 3 }
  0
}

fn whole(run: Str, count: Size) -> List<Text?> { List.filled(count, some(copy run)) }

test "wherever a save stops, the print page has one run's sheets or none" with scenarios {
  (before, after): (Size, Size) = each((0, 2), (2, 3), (3, 2))
  scenarios.run(save_sketch, autostart: false, () => {
    if before > 0 { expect run_command("old {before}").exit_code == 0 }
    result = simulate(() => run_command("new {after}"))
    expect [whole("old", before), whole("new", after), []].has(sheets_to_print())
    if result.exit_code == 0 { expect sheets_to_print() == whole("new", after) }

    expect run_command("later {after}").exit_code == 0
      and sheets_to_print() == whole("later", after)
    expect every i in 0..before { read_file("cards/{i}.svg") is not none }
  })
}

test "two saves at once leave one run's whole set of sheets" with scenarios {
  scenarios.run(save_sketch, autostart: false, () => {
    codes =
      simulate(only: [], () => tasks.map_index(2, i => run_command("run{i} {2 + i}").exit_code))
    expect codes == [0, 0] and [whole("run0", 2), whole("run1", 3)].has(sheets_to_print())
  })
}

test "a save that starts at any point of another acts as if they took turns" with scenarios {
  scenarios.run(save_sketch, autostart: false, () => scenarios.check_concurrent("one 2", "other 3"))
}

test "a disk without locks can still be saved on" with scenarios {
  scenarios.run(save_sketch, autostart: false, () => {
    scenarios.main_host().edit_disk(disk => disk.has_flock = false)
    expect run_command("new 2").exit_code == 0 and sheets_to_print() == whole("new", 2)
  })
}

// The texts on the peaks of a card's bergs, in any order. Each keel has to spell the table's name.
fn names_on(card: Str, table_name: Str) -> List<Text> {
  var names = List<Text>()
  for number in 1..=4 {
    sheet = saved_sheet("{card}-sheet-{number}-front.svg")
    for cut in sheet.cuts()[1..].filter(cut => geometry.area(cut).abs() > 100.0) {
      written = sheet.words().filter(words => words.is_inside(cut, 1.0))
      expect reading.spells(written[1], table_name)
      for words in written[2..] {
        expect reading.spells(words, words.label)
        names.push(words.label)
      }
    }
  }

  names.sorted()
}

test "each table of a list gets its own card, with just its own guests" with scenarios {
  with_tool(() => {
    result = run_list("Name,Table\nAda,Top table\nJo,3\nBo,Top table\nKwame,3\nPeggy,1\n")
    expect result
      == listing([("top-table-card-1", 4), ("table-3-card-1", 4), ("table-1-card-1", 4)])
    expect names_on("top-table-card-1", "Top table") == ["Ada", "Bo"]
    expect names_on("table-3-card-1", "Table 3") == ["Jo", "Kwame"]
    expect names_on("table-1-card-1", "Table 1") == ["Peggy"]
    page = saved_text("print.html")
    expect sheets_on(page) == listed(result)[..24]
  })
}

test "a list saved by a spreadsheet has a table of two cards, and one of eight bergs"
    with scenarios {
  rows = [
    "\u{feff}RSVP,TABLE,name,Diet",
    "yes,12,Jo,\"no nuts,\r\nno eggs\"",
    "yes,Friends from school,José,",
    "yes,Table 12,Al",
    "yes,Friends from school,Priyanka,",
    "yes, 12 ,Peggy,",
    "yes,Friends from school,\"Great Aunt\r\nWilhelmina\",",
    "yes,12,Kwame,\"no nuts,\r\nno eggs\"",
    "yes,Friends from school,Mary-Jane,",
    "yes,Table 12,\"Smith, Jr.\"",
    "yes,Friends from school,Łukasz,",
    ",,,",
    "",
    "yes, 12 ,\"Robert \"\"Bob\"\" Li\",",
    "yes,Friends from school,Siobhán,",
    "yes,12,Zoë,\"no nuts,\r\nno eggs\"",
    "yes,Friends from school,Maximilian,",
    "yes,Table 12,Gwyn",
    "yes, 12 ,Émile,",
    "yes,12,Jo,\"no nuts,\r\nno eggs\"",
    "",
  ]
  with_tool(() => {
    expect run_list(rows.join("\r\n"), "-o cards -s 7 --paper letter") == listing([
      ("table-12-card-1", 4),
      ("table-12-card-2", 4),
      ("friends-from-school-card-1", 5),
    ])
    expect names_on("table-12-card-1", "Table 12") == ["Al", "Jo", "Kwame", "Peggy", "Smith, Jr."]
    expect names_on("table-12-card-2", "Table 12")
      == ["Gwyn", "Jo", `Robert "Bob" Li`, "Zoë", "Émile"]
    expect names_on("friends-from-school-card-1", "Friends from school") == [
      "Great Aunt Wilhelmina",
      "José",
      "Mary-Jane",
      "Maximilian",
      "Priyanka",
      "Siobhán",
      "Łukasz",
    ]
  })
}

test "a table's name in any script gives file names that stay in the folder" with scenarios {
  with_tool(() => {
    expect run_list("Name,Table\nJo,Côte d'Azur\nAl,../Kids & co!\nדוד,שולחן א")
      == listing([("côte-d-azur-card-1", 4), ("kids-co-card-1", 4), ("שולחן-א-card-1", 4)])
    expect names_on("kids-co-card-1", "../Kids & co!") == ["Al"]
    expect names_on("שולחן-א-card-1", "שולחן א") == ["דוד"]
  })
}

test "a list that's refused saves nothing, and its rows are checked before any name's room"
    with scenarios {
  wide = "W".repeat(60)
  no_room = "is too long to be readable on the card. Try a shorter name or another seed"
  (list, problem): (Text, Text) = each(
    (
      "Name,Table,Diet\nJo,1,\"no nuts,\nno eggs\"\n\nAl,1,\nPeggy\n,2,\n",
      "row 5: the table's name is blank",
    ),
    (
      "Name,Table\nAda,Top table\nJo,3\nBo,top table\n",
      `row 4: "top table" would have the same file names as "Top table"`,
    ),
    ("Name,Table\nJo,1\n{wide},Antarctica\n", "the name \"{wide}\" at \"Antarctica\" {no_room}"),
    ("Name,Table\nJo,1\nAl,{wide}\n", "the table's name \"{wide}\" {no_room}"),
    ("Name,Table\n{wide},1\n,1\n", "row 3: the guest's name is blank"),
    ("Name,Table\n", "the list has no guests"),
  )
  with_tool(() => {
    expect run_list(list) == CommandResult { exit_code: 1, stderr: "iceberg: {problem}\n" }
    expect read_file("cards/print.html") is none
  })
}

test "a list that isn't UTF-8 exits with 1, and one that can't be read with 2" with scenarios {
  with_tool(() => {
    latin = run_list(concat(["Name,Table\nZo", [u8(0xeb)], ",1\n"]))
    expect latin.exit_code == 1 and latin.stderr.contains("isn't UTF-8")
    missing = run_command("Ada Bo --list lost.csv -m Hi -o cards")
    expect missing.exit_code == 2 and missing.stderr.contains("lost.csv")
    expect read_file("cards/print.html") is none
  })
}

test "it takes a list or -g, but not both" with scenarios {
  with_tool(() => {
    for result in [
      run_list("Name,Table\nJo,1", "-g Al -o cards"),
      run_command("Ada Bo -m Hi -o cards"),
    ] {
      expect result.exit_code == 2 and result.stderr.contains("either -g or --list")
    }
  })
}

test "changing, adding, removing or moving a table changes no other table's files" with scenarios {
  ours = List.filled_by(9, i => "Guest {i},Ours")
  changed: List<List<Text>> = [
    ours + ["Jo,1"],
    List.filled(9, "Wilhelmina,1") + ours,
    ["Jo,Renamed", "Al,2"] + ours[..4] + ["Bo,2"] + ours[4..],
    ours,
  ]
  rows = changed[each(0..4)]
  with_tool(() => {
    before = run_list("Name,Table\nJo,1\n{ours.join("\n")}", "-o before").stdout
    expect run_list("Name,Table\n{rows.join("\n")}", "-o after").exit_code == 0
    names = before.lines().filter(name => name.starts_with("ours-"))
    expect names.size == 20
    for name in names {
      expect read_file("after/{name}") == read_file("before/{name}")
    }
  })
}

test "--only saves one table's files as the whole run would, and prints just those" with scenarios {
  list = "Name,Table\nAda,Top table\n{"Jo,3\n".repeat(9)}Peggy,1\n"
  with_tool(() => {
    expect run_list(list, "-s 5 -o whole").exit_code == 0
    result = run_list(list, "-s 5 -o one --only '{each("3", "Table 3")}'")
    expect result == listing([("table-3-card-1", 4), ("table-3-card-2", 4)])
    names = result.stdout.lines()
    for name in names[..20] { expect read_file("one/{name}") == read_file("whole/{name}") }
    expect read_file("one/top-table-card-1-sheet-1-front.svg") is none

    // In the whole run's folder, it leaves the other tables' sheets but doesn't print them.
    other = read_file("whole/table-1-card-1-sheet-1-front.svg") else panic("it was saved")
    expect run_list(list, "-s 5 -o whole --only 3") == result
    expect read_file("whole/table-1-card-1-sheet-1-front.svg") == other
    page = read_file("whole/print.html") else panic("it was saved")
    expect sheets_on(page) == names[..16].map(name => copy name)
  })
}

test "with --only, other tables needn't have room, but their rows are checked" with scenarios {
  wide = "W".repeat(60)
  list = "Name,Table\n{wide},Top table\nJo,3\nKwame,Table 3\n"
  with_tool(() => {
    expect run_list("{list}Al,top table\n", "-o cards --only 3").stderr.contains("row 5")
    expect run_list(list, "-o cards --only 'Top table'").exit_code == 1
    expect read_file("cards/print.html") is none
    expect run_list("{list}{each("", "Al,{wide}\n")}", "-o cards --only 3")
      == listing([("table-3-card-1", 4)])
  })
}

test "--only needs a list that has its table" with scenarios {
  with_tool(() => {
    expect run_list("Name,Table\nJo,1\nAl,2\n", "-o cards --only Narwhal")
      == CommandResult { exit_code: 2, stderr: "iceberg: the list has no table \"Narwhal\"\n" }
    alone = run_command("Ada Bo -g Jo -m Hi -o cards --only 1")
    expect alone.exit_code == 2 and alone.stderr.contains("--only needs --list")
    expect read_file("cards/print.html") is none
  })
}

const thirteen: List<Text> = [
  "Jo", "Al", "Zoë", "Kwame", "Peggy", "José", "Émile", "Gwyn", "Priyanka", "Łukasz", "Siobhán",
  "Nia", "Omar",
]

test "one card's pages are numbered, on either paper" with scenarios {
  (guests, options, count): (Size, Str, Size) = each((1, "", 8), (7, "--paper letter", 10))
  with_tool(() => {
    result = run_guests(thirteen[..guests], options)
    expect result == listing([("", count / 2)])
    _ = expect_numbered(result, count)
  })
}

test "page numbers run on into the next card, and don't count an earlier run's sheets"
    with scenarios {
  with_tool(() => {
    large = run_guests(thirteen, "-s 7")
    expect large == listing([("card-1", 5), ("card-2", 4)])
    expect expect_numbered(large, 18).find("card-2-sheet-1-front.svg") == 11 - 1

    small = run_guests(thirteen[..2], "-s 7")
    expect small == listing([("", 4)])
    _ = expect_numbered(small, 8)
  })
}

test "page numbers run on into a table's second card" with scenarios {
  with_tool(() => {
    result = run_list("Name,Table\n{thirteen[..9].join(",3\n")},3\n")
    expect result == listing([("table-3-card-1", 4), ("table-3-card-2", 4)])
    expect expect_numbered(result, 16).find("table-3-card-2-sheet-1-front.svg") == 9 - 1
  })
}

test "page numbers run on into the next table, but --only counts just its own" with scenarios {
  list = "Name,Table\nAda,Top table\nJo,3\nPeggy,1\n"
  with_tool(() => {
    _ = expect_numbered(run_list(list), 24)
    _ = expect_numbered(run_list(list, "-o cards --only 3"), 8)
  })
}

test "eighty guests print as a hundred numbered pages" with scenarios {
  set_time_limit(120s)
  cards = List.filled_by(10, i => "card-{i + 1}")
  with_tool(() => {
    result = run_guests(List.filled_by(80, i => "Guest {i + 1}"), "--paper letter")
    expect result == listing(cards.map(card => (card[..], 5)))
    _ = expect_numbered(result, 100)
  })
}

const four_tables = "Name,Table\nAda,Top table\nJo,3\nBo,Top table\nKwame,Café\nPeggy,1\nAl,3\n"

test "--only given again saves each of its tables once, in the list's order" with scenarios {
  with_tool(() => {
    result = run_list(four_tables, "-o cards --only 1 --only 3 --only 'Table 3'")
    expect result == listing([("table-3-card-1", 4), ("table-1-card-1", 4)])
    _ = expect_numbered(result, 16)
  })
}

test "an unknown table among several is refused" with scenarios {
  with_tool(() => {
    expect run_list(four_tables, "-o cards --only 3 --only Narwhal --only 1")
      == CommandResult { exit_code: 2, stderr: "iceberg: the list has no table \"Narwhal\"\n" }
    expect read_file("cards/print.html") is none
  })
}

test "a second list is refused" with scenarios {
  with_tool(() => {
    scenarios.write_file("friends.csv", "Name,Table\nAl,2\n")
    result = run_list("Name,Table\nJo,1\n", "--list friends.csv -o cards")
    expect result.exit_code == 2 and result.stdout == "" and result.stderr.contains("--list")
    expect read_file("cards/print.html") is none
  })
}

// A table as it may be asked for, and what its files begin with if the list has it.
table Asked | typed: Str  | stem: Str? {
  top       | "Top table" | "top-table"
  three     | "3"         | "table-3"
  in_full   | "Table 3"   | "table-3"
  cafe      | "Café"      | "café"
  one       | "1"         | "table-1"
  narwhal   | "Narwhal"   | none
  walrus    | "Walrus"    | none
}

type Asking = List<Asked> where 1 <= it.size <= 5

test "every table that's asked for is saved as in the whole run, or else nothing is" (asked: Asking)
    with scenarios {
  set_time_limit(120s)
  with_tool(() => {
    result = run_list(four_tables, "-o cards {asked.map(one => "--only '{one.typed}'").join(" ")}")
    if asked.first_where(one => one.stem is none) is some(unknown) {
      problem = "iceberg: the list has no table \"{unknown.typed}\"\n"
      expect result == CommandResult { exit_code: 2, stderr: problem }
      expect read_file("cards/print.html") is none
      return
    }

    cards = ["top-table", "table-3", "café", "table-1"]
      .filter(stem => asked.any(one => one.stem == stem))
      .map(stem => "{stem}-card-1")
    expect result == listing(cards.map(card => (card[..], 4)))
    _ = expect_numbered(result, 8 * cards.size)
    expect run_list(four_tables, "-o whole").exit_code == 0
    for name in result.stdout.lines().filter(name => name != "print.html") {
      expect read_file("cards/{name}") == read_file("whole/{name}")
    }
  })
}

test "an option with one value is refused by name if it's given twice" with scenarios {
  (option, again): (Str, Str) = each(
    ("--list", "--list guests.csv"),
    ("--message", "--message Hi"),
    ("--message", "-m Hi"),
    ("--out", "--out other"),
    ("--out", "-o other"),
    ("--seed", "--seed 2"),
    ("--seed", "-s 1"),
    ("--paper", "--paper=letter"),
  )
  with_tool(() => {
    result = run_list(four_tables, "-o cards -s 1 --paper a4 {again}")
    expect result.exit_code == 2 and result.stdout == ""
    expect result.stderr.contains("{option} was given twice")
    expect read_file("cards/print.html") is none and read_file("other/print.html") is none
  })
}

test "rows may end in a lone CR, and 03 is another table than 3" with scenarios {
  with_tool(() => {
    expect run_list("Name,Table\rJo,3\rAl,03\rZoë,Table 3\r")
      == listing([("table-3-card-1", 4), ("table-03-card-1", 4)])
  })
}

test "a table's name that's too tall for a heading is refused, and no seed would help"
    with scenarios {
  name = "A{"\u{301}".repeat(6)}"
  problem = "the table's name \"{name}\" is too long to be readable on the card"
  with_tool(() => {
    expect run_list("Name,Table\nJo,{name}\n")
      == CommandResult { exit_code: 1, stderr: "iceberg: {problem}\n" }
  })
}

test "a list with semicolons lacks its headings" with scenarios {
  with_tool(() => {
    expect run_list("Name;Table\nJo;1\n")
      == CommandResult { exit_code: 1, stderr: "iceberg: row 1: the heading \"Name\" is missing\n" }
  })
}

test "the first fault is refused: the list's, a partner's, a guest's, and then the message's"
    with scenarios {
  (arguments, problem): (Str, Str) = each(
    ("' ' Bo --list empty.csv", "the list has no guests"),
    ("' ' Bo --list guests.csv", "a partner's name is blank"),
    ("' ' Bo -g Ma\u{7}ry", "a partner's name is blank"),
    ("Ada Bo -g Jo -g Ma\u{7}ry", "the name of guest 2 has a character that can't be printed"),
    ("Ada Bo --list guests.csv", "the message is blank"),
  )
  with_tool(() => {
    scenarios.write_file("empty.csv", "Name,Table\n")
    scenarios.write_file("guests.csv", "Name,Table\nJo,1\n")
    expect run_command("{arguments} -m ' ' -o cards")
      == CommandResult { exit_code: 1, stderr: "iceberg: {problem}\n" }
  })
}
