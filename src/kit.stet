// Everything that the command saves, worked out before anything is written.
import random
import ./artwork
import ./card
import ./picture { Page }
import ./preview
import ./print_page
import ./seating
import ./sheets { Paper }
import ./svg
import ./wedding { Wedding }

pub data File { name: Text, contents: Text }

fn saved_as(page: Page, prefix: Str) -> File {
  File { name: "{prefix}{page.name}.svg", contents: svg.document(page) }
}

const page_name: Text = "print.html"

pub fn unfinished_page() -> File {
  File { name: copy page_name, contents: print_page.unfinished() }
}

// The print page comes last, so that it's saved after the sheets that it shows.
pub fn files(occasion: Wedding, seed: Int, paper: Paper) -> List<File> {
  var rng = random.new(seed), to_print = List<File>(), previews = List<File>()
  parties = seating.parties(occasion.guests)
  for index, party in parties {
    prefix = if parties.size == 1 { "" } else { "card-{index + 1}-" }
    label = if parties.size == 1 { "" } else { "Card {index + 1}. " }
    design = card.design(edit rng, occasion, seating.seats(party, occasion.partners))
    art = artwork.draw(edit rng, design)
    for page in sheets.pages(design, art, paper, label) { to_print.push(saved_as(page, prefix)) }
    previews.push(saved_as(preview.shut(design, art), prefix))
    previews.push(saved_as(preview.open(design, art), prefix))
  }

  contents = print_page.document(to_print.map(file => copy file.name), paper)
  to_print + previews + [File { name: copy page_name, contents }]
}
