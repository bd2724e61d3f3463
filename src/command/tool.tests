// What the tests of the whole command share: ways to run it, and to read what it saved.
// They save in the folder `cards`, unless they compare two runs.
import server/scenarios { CommandResult, read_file, run_command }
import ../printout { Printout, Words }
import ../reading

pub fn invited(guests: [Str]) -> Text { guests.map(guest => "-g \"{guest}\"").join(" ") }

pub fn run_guests(guests: [Text], options: Str = "") -> CommandResult {
  run_command("Ada Bo {invited(guests.map(guest => guest[..]))} -m 'With love' -o cards {options}")
}

pub fn run_list(list: [u8], options: Str = "-o cards") -> CommandResult {
  scenarios.write_file("guests.csv", list)
  run_command("Ada Bo --list guests.csv -m 'With love' {options}")
}

// What's listed for cards whose files begin like this, and that have this many sheets.
pub fn listing(cards: [(Str, Int)]) -> CommandResult {
  var sheets = "", previews = ""
  for (card, count) in cards {
    prefix = if card == "" { "" } else { "{card}-" }
    for sheet in 1..=count {
      sheets.add("{prefix}sheet-{sheet}-front.svg\n{prefix}sheet-{sheet}-back.svg\n")
    }

    previews.add("{prefix}preview-shut.svg\n{prefix}preview-open.svg\n")
  }

  CommandResult { exit_code: 0, stdout: "{sheets}{previews}print.html\n" }
}

// The names of the files that a run listed.
pub fn listed(result: CommandResult) -> List<Text> { result.stdout.lines().map(name => copy name) }

pub fn fronts_of(result: CommandResult) -> List<Text> {
  listed(result).filter(name => name.ends_with("front.svg"))
}

pub fn saved_text(name: Str) -> Text { read_file("cards/{name}") else panic("{name} wasn't saved") }

pub fn saved_sheet(name: Str) -> Printout { Printout { svg: saved_text(name) } }

pub fn words_on(names: [Text]) -> List<Words> { names.flat_map(name => saved_sheet(name).words()) }

// The names of the sheets that print.html, or a part of it, shows.
pub fn sheets_on(page: Str) -> List<Text> {
  page.split_text("src=\"./")
    .list()[1..]
    .map(rest => rest.cut('"').0.percent_decode() else panic("it's no URL"))
}

// Expects print.html to have the sheets that were listed, each under its own number and nothing
// else. Returns their names.
pub fn expect_numbered(result: CommandResult, count: Int) -> List<Text> {
  page = saved_text("print.html")
  sides = page.split_text("<div>").list()[1..]
  names = listed(result).filter(name => name.contains("sheet-"))
  expect result.exit_code == 0 and sides.size == count and names.size == count
  for at, side in sides {
    expect sheets_on(side) == [names[at]]
    expect names[at].ends_with(if (at + 1) % 2 == 1 { "front.svg" } else { "back.svg" })
    overlay = Printout { svg: copy side }
    [number] = overlay.words() else panic("a page has one number")
    expect reading.spells(number, "Page {at + 1} of {count}") and overlay.paint().size == 1

    // They're the same size, so the number is where it was drawn on the paper.
    sheet = saved_text(names[at])
    expect side.contains(sheet.cut_text("viewBox").0)
  }

  for name in result.stdout.lines().filter(name => name != "print.html") {
    expect read_file("cards/{name}")?.contains(`aria-label="Page`) == false
  }

  names
}
