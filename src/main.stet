// The command: reads its arguments, and saves the pages in a folder.
import cli
import io
import system
import ./kit
import ./sheets { Paper }
import ./wedding { Wedding }

// Draws a folding wedding card in which a towed iceberg dwindles to one ice cube, and all the lost
// ice becomes place cards.
data Options {
  first: Text,         // one partner's name
  second: Text,        // the other's
  guests: Guests,      // who gets a place card
  message: Text,       // what the last panel says
  out: cli.File,       // the folder to save the sheets in
  seed: Int = 1,       // shapes the ice and picks the well-wishers
  paper: Paper = :a4,  // the size of your paper
}

type Guests = List<Text> where it.size > 0

Options is cli.Cli {
  first as "PARTNER",
  second as "OTHER_PARTNER",
  guests as "-g --guest NAME",
  message as "-m --message",
  out as "-o --out FOLDER",
  seed as "-s --seed",
  paper as "--paper"
}

fn draw(options: Options) -> List<kit.File> {
  occasion = Wedding(options.first, options.second, options.guests, options.message)
  kit.files([occasion], options.seed, options.paper)
}

// Waits until no other run is saving in the folder, if its disk has locks.
fn take_turn(folder: Path) -> io.Lock? {
  io.lock("{folder}/") catch io.Error { reason: :unsupported, .. } { none }
}

// The print page is emptied before any sheet is replaced, and the last of the files fills it again.
// Each file is on the disk before the next is begun.
fn save(folder: Path, files: [kit.File]) {
  io.make_folders(folder)
  _turn = take_turn(folder)
  unfinished = kit.unfinished_page()
  io.save("{folder}/{unfinished.name}", unfinished.contents)
  for file in files { io.save("{folder}/{file.name}", file.contents) }
}

fn main() -> u8 {
  options = cli.read<Options>("iceberg") catch e { return cli.report(e) }
  files = draw(options) catch refusal {
    return io.report(1, "iceberg: {system.unquoted_line(refusal.message())}")
  }

  save(options.out.path(), files) catch e { return io.report(3, "iceberg: {e}") }
  for file in files { Console.print(file.name) }
  0
}
