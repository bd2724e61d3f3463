// Saving just some tables of a list, with --only.
import server/scenarios { CommandResult, read_file, run_command }
import ../main { with_tool }
import ./tool { expect_numbered, listing, run_list, sheets_on }

const four_tables = "Name,Table\nAda,Top table\nJo,3\nBo,Top table\nKwame,Café\nPeggy,1\nAl,3\n"

test "--only saves one table's files as the whole run would, and prints just those" with scenarios {
  list = "Name,Table\nAda,Top table\n{"Jo,3\n".repeat(9)}Peggy,1\n"
  with_tool(() => {
    expect run_list(list, "-s 5 -o whole").exit_code == 0
    result = run_list(list, "-s 5 -o one --only '{each("3", "Table 3")}'")
    expect result == listing([("table-3-card-1", 4), ("table-3-card-2", 4)])
    names = result.stdout.lines()
    for name in names[..20] { expect read_file("one/{name}") == read_file("whole/{name}") }
    expect read_file("one/top-table-card-1-sheet-1-front.svg") is none

    // In the whole run's folder, it leaves the other tables' sheets but doesn't print them.
    other = read_file("whole/table-1-card-1-sheet-1-front.svg") else panic("it was saved")
    expect run_list(list, "-s 5 -o whole --only 3") == result
    expect read_file("whole/table-1-card-1-sheet-1-front.svg") == other
    page = read_file("whole/print.html") else panic("it was saved")
    expect sheets_on(page) == names[..16].map(name => copy name)
  })
}

test "--only given again saves each of its tables once, in the list's order" with scenarios {
  with_tool(() => {
    result = run_list(four_tables, "-o cards --only 1 --only 3 --only 'Table 3'")
    expect result == listing([("table-3-card-1", 4), ("table-1-card-1", 4)])
    _ = expect_numbered(result, 16)
  })
}

test "with --only, other tables needn't have room, but their rows are checked" with scenarios {
  wide = "W".repeat(60)
  list = "Name,Table\n{wide},Top table\nJo,3\nKwame,Table 3\n"
  with_tool(() => {
    expect run_list("{list}Al,top table\n", "-o cards --only 3").stderr.contains("row 5")
    expect run_list(list, "-o cards --only 'Top table'").exit_code == 1
    expect read_file("cards/print.html") is none
    expect run_list("{list}{each("", "Al,{wide}\n")}", "-o cards --only 3")
      == listing([("table-3-card-1", 4)])
  })
}

test "--only needs a list that has its table" with scenarios {
  with_tool(() => {
    expect run_list("Name,Table\nJo,1\nAl,2\n", "-o cards --only Narwhal")
      == CommandResult { exit_code: 2, stderr: "iceberg: the list has no table \"Narwhal\"\n" }
    alone = run_command("Ada Bo -g Jo -m Hi -o cards --only 1")
    expect alone.exit_code == 2 and alone.stderr.contains("--only needs --list")
    expect read_file("cards/print.html") is none
  })
}

test "an unknown table among several is refused" with scenarios {
  with_tool(() => {
    expect run_list(four_tables, "-o cards --only 3 --only Narwhal --only 1")
      == CommandResult { exit_code: 2, stderr: "iceberg: the list has no table \"Narwhal\"\n" }
    expect read_file("cards/print.html") is none
  })
}

// A table as it may be asked for, and what its files begin with if the list has it.
table Asked | typed: Str  | stem: Str? {
  top       | "Top table" | "top-table"
  three     | "3"         | "table-3"
  in_full   | "Table 3"   | "table-3"
  cafe      | "Café"      | "café"
  one       | "1"         | "table-1"
  narwhal   | "Narwhal"   | none
  walrus    | "Walrus"    | none
}

type Asking = List<Asked> where 1 <= it.size <= 5

test "every table that's asked for is saved as in the whole run, or else nothing is" (asked: Asking)
    with scenarios {
  set_time_limit(120s)
  with_tool(() => {
    result = run_list(four_tables, "-o cards {asked.map(one => "--only '{one.typed}'").join(" ")}")
    if asked.first_where(one => one.stem is none) is some(unknown) {
      problem = "iceberg: the list has no table \"{unknown.typed}\"\n"
      expect result == CommandResult { exit_code: 2, stderr: problem }
      expect read_file("cards/print.html") is none
      return
    }

    cards = ["top-table", "table-3", "café", "table-1"]
      .filter(stem => asked.any(one => one.stem == stem))
      .map(stem => "{stem}-card-1")
    expect result == listing(cards.map(card => (card[..], 4)))
    _ = expect_numbered(result, 8 * cards.size)
    expect run_list(four_tables, "-o whole").exit_code == 0
    for name in result.stdout.lines().filter(name => name != "print.html") {
      expect read_file("cards/{name}") == read_file("whole/{name}")
    }
  })
}
