// Everything that the command saves, worked out before anything is written.
import random
import ./artwork
import ./card
import ./preview
import ./seating
import ./sheets { Paper }
import ./svg
import ./wedding { Wedding }

pub data File { name: Text, contents: Text }

pub fn files(occasion: Wedding, seed: Int, paper: Paper) -> List<File> {
  var rng = random.new(seed), all = List<File>()
  parties = seating.parties(occasion.guests)
  for index, party in parties {
    prefix = if parties.size == 1 { "" } else { "card-{index + 1}-" }
    design = card.design(edit rng, occasion, seating.seats(party, occasion.partners))
    art = artwork.draw(edit rng, design)
    previews = [preview.shut(design, art), preview.open(design, art)]
    for page in sheets.pages(design, art, paper) + previews {
      all.push(File { name: "{prefix}{page.name}.svg", contents: svg.document(page) })
    }
  }

  all
}
