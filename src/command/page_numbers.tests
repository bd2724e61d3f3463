// What print.html shows, and how it numbers the pages.
import server/scenarios { run_command }
import ../main { with_tool }
import ./tool { expect_numbered, listing, run_guests, run_list, saved_text, sheets_on }

const thirteen: List<Text> = [
  "Jo", "Al", "Zoë", "Kwame", "Peggy", "José", "Émile", "Gwyn", "Priyanka", "Łukasz", "Siobhán",
  "Nia", "Omar",
]

test "the print page has each front followed by its back, and no previews" with scenarios {
  with_tool(() => {
    saved = run_command("Ada Bo -g Jo -m Hi -o cards --paper letter").stdout
    page = saved_text("print.html")
    expect sheets_on(page).join(" ") == saved.lines()[..8].join(" ")
    expect page.contains("size: 279.4mm 215.9mm")
  })
}

test "one card's pages are numbered, on either paper" with scenarios {
  (guests, options, count): (Size, Str, Size) = each((1, "", 8), (7, "--paper letter", 10))
  with_tool(() => {
    result = run_guests(thirteen[..guests], options)
    expect result == listing([("", count / 2)])
    _ = expect_numbered(result, count)
  })
}

test "page numbers run on into the next card, and don't count an earlier run's sheets"
    with scenarios {
  with_tool(() => {
    large = run_guests(thirteen, "-s 7")
    expect large == listing([("card-1", 5), ("card-2", 4)])
    expect expect_numbered(large, 18).find("card-2-sheet-1-front.svg") == 11 - 1

    small = run_guests(thirteen[..2], "-s 7")
    expect small == listing([("", 4)])
    _ = expect_numbered(small, 8)
  })
}

test "page numbers run on into a table's second card" with scenarios {
  with_tool(() => {
    result = run_list("Name,Table\n{thirteen[..9].join(",3\n")},3\n")
    expect result == listing([("table-3-card-1", 4), ("table-3-card-2", 4)])
    expect expect_numbered(result, 16).find("table-3-card-2-sheet-1-front.svg") == 9 - 1
  })
}

test "page numbers run on into the next table, but --only counts just its own" with scenarios {
  list = "Name,Table\nAda,Top table\nJo,3\nPeggy,1\n"
  with_tool(() => {
    _ = expect_numbered(run_list(list), 24)
    _ = expect_numbered(run_list(list, "-o cards --only 3"), 8)
  })
}

test "eighty guests print as a hundred numbered pages" with scenarios {
  set_time_limit(120s)
  cards = List.filled_by(10, i => "card-{i + 1}")
  with_tool(() => {
    result = run_guests(List.filled_by(80, i => "Guest {i + 1}"), "--paper letter")
    expect result == listing(cards.map(card => (card[..], 5)))
    _ = expect_numbered(result, 100)
  })
}
