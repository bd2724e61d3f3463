// The command's options, and how it saves. Its other tests are in command/, by subject.
import tasks
import server/scenarios { CommandResult, read_file, run_command }
import ./command/tool { invited, run_list, saved_text, sheets_on }
import ./print_page

// Runs the real main on a simulated machine.
pub fn with_tool(scene: fn()) {
  scenarios.run(main, autostart: false, files: [("taken", "")], scene)
}

// The contents of the sheets that a browser would print from the folder.
fn sheets_to_print() -> List<Text?> {
  page = read_file("cards/print.html") else return []
  expect sheets_on(page).is_empty() == page.contains("didn't finish")
  sheets_on(page).map(name => read_file("cards/{name}"))
}

// Stands in for drawing, which is too slow to repeat for every fault. Each sheet holds its run's
// name.
data Sketch { run: Text, sheets: u8 }

Sketch is cli.Cli { run as "RUN", sheets as "SHEETS" }

fn save_sketch() -> u8 {
  sketch = cli.read<Sketch>("sketch") catch e { return cli.report(e) }
  pages =
    List.filled_by(Int(sketch.sheets), i => kit.File { name: "{i}.svg", contents: copy sketch.run })
  contents = print_page.document(pages.map(page => copy page.name), :a4)
  save("cards", pages + [kit.File { name: "print.html", contents }]) catch _ { return 3 }
  0
}

fn whole(run: Str, count: Size) -> List<Text?> { List.filled(count, some(copy run)) }

test "it takes a list or -g, but not both" with scenarios {
  with_tool(() => {
    for result in [
      run_list("Name,Table\nJo,1", "-g Al -o cards"),
      run_command("Ada Bo -m Hi -o cards"),
    ] {
      expect result.exit_code == 2 and result.stderr.contains("either -g or --list")
    }
  })
}

test "a second list is refused" with scenarios {
  with_tool(() => {
    scenarios.write_file("friends.csv", "Name,Table\nAl,2\n")
    result = run_list("Name,Table\nJo,1\n", "--list friends.csv -o cards")
    expect result.exit_code == 2 and result.stdout == "" and result.stderr.contains("--list")
    expect read_file("cards/print.html") is none
  })
}

test "an option with one value is refused by name if it's given twice" with scenarios {
  (option, again): (Str, Str) = each(
    ("--list", "--list guests.csv"),
    ("--message", "--message Hi"),
    ("--message", "-m Hi"),
    ("--out", "--out other"),
    ("--out", "-o other"),
    ("--seed", "--seed 2"),
    ("--seed", "-s 1"),
    ("--paper", "--paper=letter"),
  )
  with_tool(() => {
    result = run_list("Name,Table\nJo,1\n", "-o cards -s 1 --paper a4 {again}")
    expect result.exit_code == 2 and result.stdout == ""
    expect result.stderr.contains("{option} was given twice")
    expect read_file("cards/print.html") is none and read_file("other/print.html") is none
  })
}

test "the first fault is refused: the list's, a partner's, a guest's, and then the message's"
    with scenarios {
  (arguments, problem): (Str, Str) = each(
    ("' ' Bo --list empty.csv", "the list has no guests"),
    ("' ' Bo --list guests.csv", "a partner's name is blank"),
    ("' ' Bo -g Ma\u{7}ry", "a partner's name is blank"),
    ("Ada Bo -g Jo -g Ma\u{7}ry", "the name of guest 2 has a character that can't be printed"),
    ("Ada Bo --list guests.csv", "the message is blank"),
  )
  with_tool(() => {
    scenarios.write_file("empty.csv", "Name,Table\n")
    scenarios.write_file("guests.csv", "Name,Table\nJo,1\n")
    expect run_command("{arguments} -m ' ' -o cards")
      == CommandResult { exit_code: 1, stderr: "iceberg: {problem}\n" }
  })
}

test "saves the sheets at the paper's true size, and lists them" with scenarios {
  with_tool(() => {
    expect run_command("Ada Bo -g Jo -m Hi -o cards").stdout
        .replace(".svg\n", " ")
        .replace("sheet-", "")
      == "1-front 1-back 2-front 2-back 3-front 3-back 4-front 4-back preview-shut preview-open print.html\n"
    expect read_file("cards/sheet-4-front.svg")?.contains(`width="297mm" height="210mm"`) == true
    expect run_command("Ada Bo -g Jo -m Hi -o cards --paper letter").exit_code == 0
    expect read_file("cards/sheet-1-front.svg")?.contains(`width="279.4mm" height="215.9mm"`)
      == true
  })
}

test "says so if it can't save" with scenarios {
  with_tool(() => {
    result = run_command("Ada Bo -g Jo -m Hi -o taken")
    expect result.exit_code == 3 and result.stdout == "" and result.stderr.contains("taken")
  })
}

test "after a failed save, the print page has no sheets and says why" with scenarios {
  with_tool(() => {
    scenarios.write_file("cards/sheet-5-front.svg/mine.txt", "Keep this.\n")
    small = "Ada Bo -g Jo -m 'With love' -o cards"
    saved = run_command(small)
    expect saved.exit_code == 0 and saved.stdout.lines().size == 11
    files = saved.stdout.lines().map(name => read_file("cards/{name}"))

    seven = invited(["Jo", "Al", "Peggy", "Kwame", "Zoë", "Gwyn", "Émile"])
    failed = run_command("Ada Bo {seven} -m 'With love' -s 2 -o cards")
    expect failed.exit_code == 3 and failed.stdout == ""
    expect failed.stderr.contains("sheet-5-front.svg")
    page = saved_text("print.html")
    expect sheets_on(page) == [] and page.contains("didn't finish")

    expect run_command(small) == saved
    expect saved.stdout.lines().map(name => read_file("cards/{name}")) == files
    expect read_file("cards/sheet-5-front.svg/mine.txt") == "Keep this.\n"
  })
}

test "whichever file can't be written, the print page has one run's sheets or none" with scenarios {
  blocked = each(0..11)
  with_tool(() => {
    names = run_command("Ada Bo -g Jo -m Hi -s 1 -o cards").stdout.lines()
    before = sheets_to_print()
    expect names.size == 11 and before.size == 8
    scenarios.main_host().edit_disk(disk => disk.denied = ["cards/{names[blocked]}"])
    failed = run_command("Ada Bo -g Jo -m Hi -s 2 -o cards")
    expect failed.exit_code == 3 and failed.stdout == "" and failed.stderr.contains(names[blocked])
    expect sheets_to_print() == before or sheets_to_print() == []
    expect names.all(name => read_file("cards/{name}") is not none)
  })
}

test "wherever a save stops, the print page has one run's sheets or none" with scenarios {
  (before, after): (Size, Size) = each((0, 2), (2, 3), (3, 2))
  scenarios.run(save_sketch, autostart: false, () => {
    if before > 0 { expect run_command("old {before}").exit_code == 0 }
    result = simulate(() => run_command("new {after}"))
    expect [whole("old", before), whole("new", after), []].has(sheets_to_print())
    if result.exit_code == 0 { expect sheets_to_print() == whole("new", after) }

    expect run_command("later {after}").exit_code == 0
      and sheets_to_print() == whole("later", after)
    expect every i in 0..before { read_file("cards/{i}.svg") is not none }
  })
}

test "two saves at once leave one run's whole set of sheets" with scenarios {
  scenarios.run(save_sketch, autostart: false, () => {
    codes =
      simulate(only: [], () => tasks.map_index(2, i => run_command("run{i} {2 + i}").exit_code))
    expect codes == [0, 0] and [whole("run0", 2), whole("run1", 3)].has(sheets_to_print())
  })
}

test "a save that starts at any point of another acts as if they took turns" with scenarios {
  scenarios.run(save_sketch, autostart: false, () => scenarios.check_concurrent("one 2", "other 3"))
}

test "a disk without locks can still be saved on" with scenarios {
  scenarios.run(save_sketch, autostart: false, () => {
    scenarios.main_host().edit_disk(disk => disk.has_flock = false)
    expect run_command("new 2").exit_code == 0 and sheets_to_print() == whole("new", 2)
  })
}
