// Everything that the command saves, worked out before anything is written.
import random
import siphash
import ./artwork
import ./card
import ./guest_list
import ./picture { Page }
import ./preview
import ./print_page
import ./seating
import ./sheets { Paper }
import ./svg
import ./wedding { Greeting, Group, Wedding }

pub data File { name: Text, contents: Text }

fn saved_as(page: Page, prefix: Str) -> File {
  File { name: "{prefix}{page.name}.svg", contents: svg.document(page) }
}

const page_name: Text = "print.html"

pub fn unfinished_page() -> File {
  File { name: copy page_name, contents: print_page.unfinished() }
}

// A table's ice comes from its name, and not from its place in the list.
fn rng_for(group: Group, seed: Int) -> random.Rng {
  name = group.table_name else return random.new(seed)
  random.new(siphash.siphash13([0; 16], u64.wrap(seed), name))
}

// What the names of a card's files begin with.
fn prefix_for(table_name: Text?, card_number: Int?) -> Text {
  var prefix = ""
  if table_name is some(name) { prefix.add("{guest_list.file_stem(name)}-") }
  if card_number is some(number) { prefix.add("card-{number}-") }
  prefix
}

data Cards { to_print: List<File>, previews: List<File> }

fn cards_for(greeting: Greeting, group: Group, seed: Int, paper: Paper) -> Cards {
  var rng = rng_for(group, seed), to_print = List<File>(), previews = List<File>()
  parties = seating.parties(group.guests)

  // At tables, the couple only have bergs if they're among the guests.
  hosts = if group.table_name is none { some(greeting.partners) } else { none }

  // A card has no number if it's the only one of a wedding without tables.
  is_numbered = group.table_name is not none or parties.size > 1
  for index, party in parties {
    number = if is_numbered { some(index + 1) } else { none }
    prefix = prefix_for(group.table_name, number)
    design = card.design(edit rng, greeting, group.table_name, seating.seats(party, hosts))
    art = artwork.draw(edit rng, design)
    for page in sheets.pages(design, art, paper, number) { to_print.push(saved_as(page, prefix)) }
    previews.push(saved_as(preview.shut(design, art), prefix))
    previews.push(saved_as(preview.open(design, art), prefix))
  }

  Cards { to_print, previews }
}

// The print page comes last, so that it's saved after the sheets that it shows.
pub fn files(occasion: Wedding, seed: Int, paper: Paper) -> List<File> {
  // A table has the files that it would have alone, whatever other tables there are.
  claim if succeeds {
    every group in occasion.groups {
      every file in cards_for(occasion.greeting, group, seed, paper).to_print { result.has(file) }
        and every file in cards_for(occasion.greeting, group, seed, paper).previews {
          result.has(file)
        }
    }
  }

  var to_print = List<File>(), previews = List<File>()
  for at, group in occasion.groups {
    invariant every done in occasion.groups[..at] {
      every file in cards_for(occasion.greeting, done, seed, paper).to_print { to_print.has(file) }
        and every file in cards_for(occasion.greeting, done, seed, paper).previews {
          previews.has(file)
        }
    }

    cards = cards_for(occasion.greeting, group, seed, paper)
    to_print.append(take cards.to_print)
    previews.append(take cards.previews)
  }

  contents = print_page.document(to_print.map(file => copy file.name), paper)
  to_print + previews + [File { name: copy page_name, contents }]
}
