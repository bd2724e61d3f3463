// The command: reads its arguments, and saves the pages in a folder.
import cli
import io
import system
import ./guest_list
import ./kit
import ./sheets { Paper }
import ./wedding { Greeting, Group, Refusal, Wedding }

// Draws a folding wedding card in which a towed iceberg dwindles to one ice cube, and all the lost
// ice becomes place cards.
data Options {
  first: Text,         // one partner's name
  second: Text,        // the other's
  guests: List<Text>,  // who gets a place card
  list: cli.File?,     // or a CSV file of guests, with the headings Name and Table
  only: List<Text>,    // save just this table of the list
  message: Text,       // what the last panel says
  out: cli.File,       // the folder to save the sheets in
  seed: Int = 1,       // shapes the ice and picks the well-wishers
  paper: Paper = :a4,  // the size of your paper
}
  where guests.is_empty() != (list is none), "give either -g or --list, but not both",
    only.is_empty() or list is not none, "--only needs --list"

Options is cli.Cli {
  first as "PARTNER",
  second as "OTHER_PARTNER",
  guests as "-g --guest NAME",
  list as "--list FILE",
  only as "--only TABLE",
  message as "-m --message",
  out as "-o --out FOLDER",
  seed as "-s --seed",
  paper as "--paper"
}

// The whole list is checked, even if only some tables are wanted.
fn tables_in(file: cli.File, only: [Text]) -> List<guest_list.Table> {
  tables = guest_list.read(io.read(file.path()))
  if only.is_empty() { tables } else { guest_list.choose(tables, only) }
}

fn wedding_for(options: Options) -> Wedding {
  file =
    options.list else return Wedding(options.first, options.second, options.guests, options.message)
  tables = tables_in(file, options.only)
  Wedding {
    greeting: Greeting(options.first, options.second, options.message),
    groups: tables.map(one => Group { guests: one.guests, table_name: one.name }),
  }
}

fn refuse(code: u8, message: Str) -> u8 {
  io.report(code, "iceberg: {system.unquoted_line(message)}")
}

// Waits until no other run is saving in the folder, if its disk has locks.
fn take_turn(folder: Path) -> io.Lock? {
  io.lock("{folder}/") catch io.Error { reason: :unsupported, .. } { none }
}

// The print page is emptied before any sheet is replaced, and the last of the files fills it again.
// Each file is on the disk before the next is begun.
fn save(folder: Path, files: [kit.File]) {
  io.make_folders(folder)
  _turn = take_turn(folder)
  unfinished = kit.unfinished_page()
  io.save("{folder}/{unfinished.name}", unfinished.contents)
  for file in files { io.save("{folder}/{file.name}", file.contents) }
}

fn main() -> u8 {
  options = cli.read<Options>("iceberg", reject_repeats: true) catch e { return cli.report(e) }
  files = kit.files(wedding_for(options), options.seed, options.paper) catch e {
    return match e {
      io.Error(unread) => io.report(2, "iceberg: {unread}")
      guest_list.UnknownTable(unknown) => refuse(2, "the list has no table \"{unknown.typed}\"")
      guest_list.Problem(problem) => refuse(1, problem.message())
      Refusal(refusal) => refuse(1, refusal.message())
    }
  }

  save(options.out.path(), files) catch e { return io.report(3, "iceberg: {e}") }
  for file in files { Console.print(file.name) }
  0
}
