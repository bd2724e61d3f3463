// The cards that --list makes for each table, and the lists that it refuses.
import server/scenarios { CommandResult, read_file, run_command }
import ../geometry
import ../main { with_tool }
import ../reading
import ./tool { listed, listing, run_list, saved_sheet, saved_text, sheets_on }

// The texts on the peaks of a card's bergs, in any order. Each keel has to spell the table's name.
fn names_on(card: Str, table_name: Str) -> List<Text> {
  var names = List<Text>()
  for number in 1..=4 {
    sheet = saved_sheet("{card}-sheet-{number}-front.svg")
    for cut in sheet.cuts()[1..].filter(cut => geometry.area(cut).abs() > 100.0) {
      written = sheet.words().filter(words => words.is_inside(cut, 1.0))
      expect reading.spells(written[1], table_name)
      for words in written[2..] {
        expect reading.spells(words, words.label)
        names.push(words.label)
      }
    }
  }

  names.sorted()
}

test "each table of a list gets its own card, with just its own guests" with scenarios {
  with_tool(() => {
    result = run_list("Name,Table\nAda,Top table\nJo,3\nBo,Top table\nKwame,3\nPeggy,1\n")
    expect result
      == listing([("top-table-card-1", 4), ("table-3-card-1", 4), ("table-1-card-1", 4)])
    expect names_on("top-table-card-1", "Top table") == ["Ada", "Bo"]
    expect names_on("table-3-card-1", "Table 3") == ["Jo", "Kwame"]
    expect names_on("table-1-card-1", "Table 1") == ["Peggy"]
    page = saved_text("print.html")
    expect sheets_on(page) == listed(result)[..24]
  })
}

test "a list saved by a spreadsheet has a table of two cards, and one of eight bergs"
    with scenarios {
  rows = [
    "\u{feff}RSVP,TABLE,name,Diet",
    "yes,12,Jo,\"no nuts,\r\nno eggs\"",
    "yes,Friends from school,José,",
    "yes,Table 12,Al",
    "yes,Friends from school,Priyanka,",
    "yes, 12 ,Peggy,",
    "yes,Friends from school,\"Great Aunt\r\nWilhelmina\",",
    "yes,12,Kwame,\"no nuts,\r\nno eggs\"",
    "yes,Friends from school,Mary-Jane,",
    "yes,Table 12,\"Smith, Jr.\"",
    "yes,Friends from school,Łukasz,",
    ",,,",
    "",
    "yes, 12 ,\"Robert \"\"Bob\"\" Li\",",
    "yes,Friends from school,Siobhán,",
    "yes,12,Zoë,\"no nuts,\r\nno eggs\"",
    "yes,Friends from school,Maximilian,",
    "yes,Table 12,Gwyn",
    "yes, 12 ,Émile,",
    "yes,12,Jo,\"no nuts,\r\nno eggs\"",
    "",
  ]
  with_tool(() => {
    expect run_list(rows.join("\r\n"), "-o cards -s 7 --paper letter") == listing([
      ("table-12-card-1", 4),
      ("table-12-card-2", 4),
      ("friends-from-school-card-1", 5),
    ])
    expect names_on("table-12-card-1", "Table 12") == ["Al", "Jo", "Kwame", "Peggy", "Smith, Jr."]
    expect names_on("table-12-card-2", "Table 12")
      == ["Gwyn", "Jo", `Robert "Bob" Li`, "Zoë", "Émile"]
    expect names_on("friends-from-school-card-1", "Friends from school") == [
      "Great Aunt Wilhelmina",
      "José",
      "Mary-Jane",
      "Maximilian",
      "Priyanka",
      "Siobhán",
      "Łukasz",
    ]
  })
}

test "rows may end in a lone CR, and 03 is another table than 3" with scenarios {
  with_tool(() => {
    expect run_list("Name,Table\rJo,3\rAl,03\rZoë,Table 3\r")
      == listing([("table-3-card-1", 4), ("table-03-card-1", 4)])
  })
}

test "a table's name in any script gives file names that stay in the folder" with scenarios {
  with_tool(() => {
    expect run_list("Name,Table\nJo,Côte d'Azur\nAl,../Kids & co!\nדוד,שולחן א")
      == listing([("côte-d-azur-card-1", 4), ("kids-co-card-1", 4), ("שולחן-א-card-1", 4)])
    expect names_on("kids-co-card-1", "../Kids & co!") == ["Al"]
    expect names_on("שולחן-א-card-1", "שולחן א") == ["דוד"]
  })
}

test "changing, adding, removing or moving a table changes no other table's files" with scenarios {
  ours = List.filled_by(9, i => "Guest {i},Ours")
  changed: List<List<Text>> = [
    ours + ["Jo,1"],
    List.filled(9, "Wilhelmina,1") + ours,
    ["Jo,Renamed", "Al,2"] + ours[..4] + ["Bo,2"] + ours[4..],
    ours,
  ]
  rows = changed[each(0..4)]
  with_tool(() => {
    before = run_list("Name,Table\nJo,1\n{ours.join("\n")}", "-o before").stdout
    expect run_list("Name,Table\n{rows.join("\n")}", "-o after").exit_code == 0
    names = before.lines().filter(name => name.starts_with("ours-"))
    expect names.size == 20
    for name in names {
      expect read_file("after/{name}") == read_file("before/{name}")
    }
  })
}

test "a list that's refused saves nothing, and its rows are checked before any name's room"
    with scenarios {
  wide = "W".repeat(60)
  no_room = "is too long to be readable on the card. Try a shorter name or another seed"
  (list, problem): (Text, Text) = each(
    (
      "Name,Table,Diet\nJo,1,\"no nuts,\nno eggs\"\n\nAl,1,\nPeggy\n,2,\n",
      "row 5: the table's name is blank",
    ),
    (
      "Name,Table\nAda,Top table\nJo,3\nBo,top table\n",
      `row 4: "top table" would have the same file names as "Top table"`,
    ),
    ("Name,Table\nJo,1\n{wide},Antarctica\n", "the name \"{wide}\" at \"Antarctica\" {no_room}"),
    ("Name,Table\nJo,1\nAl,{wide}\n", "the table's name \"{wide}\" {no_room}"),
    ("Name,Table\n{wide},1\n,1\n", "row 3: the guest's name is blank"),
    ("Name,Table\n", "the list has no guests"),
  )
  with_tool(() => {
    expect run_list(list) == CommandResult { exit_code: 1, stderr: "iceberg: {problem}\n" }
    expect read_file("cards/print.html") is none
  })
}

test "a list with semicolons lacks its headings" with scenarios {
  with_tool(() => {
    expect run_list("Name;Table\nJo;1\n")
      == CommandResult { exit_code: 1, stderr: "iceberg: row 1: the heading \"Name\" is missing\n" }
  })
}

test "a table's name that's too tall for a heading is refused, and no seed would help"
    with scenarios {
  name = "A{"\u{301}".repeat(6)}"
  problem = "the table's name \"{name}\" is too long to be readable on the card"
  with_tool(() => {
    expect run_list("Name,Table\nJo,{name}\n")
      == CommandResult { exit_code: 1, stderr: "iceberg: {problem}\n" }
  })
}

test "a list that isn't UTF-8 exits with 1, and one that can't be read with 2" with scenarios {
  with_tool(() => {
    latin = run_list(concat(["Name,Table\nZo", [u8(0xeb)], ",1\n"]))
    expect latin.exit_code == 1 and latin.stderr.contains("isn't UTF-8")
    missing = run_command("Ada Bo --list lost.csv -m Hi -o cards")
    expect missing.exit_code == 2 and missing.stderr.contains("lost.csv")
    expect read_file("cards/print.html") is none
  })
}
