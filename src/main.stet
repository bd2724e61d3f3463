// The command: reads its arguments, and saves the pages in a folder.
import cli
import io
import random
import ./artwork
import ./card
import ./preview
import ./sheets { Paper }
import ./svg

// Draws a folding wedding card in which a towed iceberg dwindles to one ice cube.
data Options {
  out: cli.File,       // the folder to save the sheets in
  seed: Int = 1,       // shapes the ice and picks the well-wishers
  paper: Paper = :a4,  // the size of your paper
}

Options is cli.Cli {
  out as "-o --out FOLDER", seed as "-s --seed", paper as "--paper"
}

fn save(folder: Path, files: [(Text, Text)]) {
  io.make_folders(folder)
  for (name, contents) in files { io.save("{folder}/{name}", contents) }
}

fn main() -> u8 {
  options = cli.read<Options>("iceberg") catch e { return cli.report(e) }
  var rng = random.new(options.seed)
  design = card.design(edit rng)
  art = artwork.draw(edit rng, design)
  pages = sheets.pages(design, art, options.paper)
    + [preview.shut(design, art), preview.open(design, art)]
  files = pages.map(page => ("{page.name}.svg", svg.document(page)))
  save(options.out.path(), files) catch e { return io.report(3, "iceberg: {e}") }
  for (name, _) in files { Console.print(name) }
  0
}
