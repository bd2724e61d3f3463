import ./geometry { Rect }
import ./lettering
import ./printout { Printout }
import ./reading

fn at_table(name: Str, guests: Size = 1) -> Group {
  Group { guests: List.filled(guests, "Jo"), table_name: copy name }
}

fn files_for(tables: [Group], seed: Int = 1) -> List<File> {
  files(Wedding { greeting: Greeting("Ada", "Bo", "Hi"), groups: copy tables }, seed, :a4)
}

test "every card has its own ice, even with the same guests, and another seed gives other ice" {
  tables = [
    at_table("Table 1", 10),
    at_table("Table 2", 10),
    at_table("Table 12"),
    at_table("Table 21"),
  ]
  covers = (files_for(tables) + files_for(tables[..2], seed: 2)).filter(
    file => file.name.ends_with("sheet-1-front.svg")
  )
  windows = covers.map(file => "{Printout { svg: file.contents }.cuts()[1]}")
  expect windows.size == 10 and Set.of(windows).size == 10
}

test "the back of each sheet also gives its table and card" {
  backs = files_for([at_table("Top table", 9)]).filter(file => file.name.ends_with("back.svg"))
  expect backs.size == 8
  for i, back in backs {
    title = "Top table – Card {i / 4 + 1}. Sheet {i % 4 + 1} of 4"
    expect Printout { svg: back.contents }.words().map(words => copy words.label)
      == ["{title}, back. Cut from the other side."]
  }
}

fn refusal_of(table_name: Str) -> wedding.Refusal? {
  _ = files_for([at_table(table_name)]) catch refusal { return refusal }
  none
}

test "a table's name that's too wide for a keel is refused" {
  name = "W".repeat(12)
  expect refusal_of(name) == :too_long("the table's name \"{name}\"", :shorten_or_reseed)
}

test "a table's name that fits a keel, but is too tall for a heading, is refused" {
  name = "A{"\u{301}".repeat(6)}"
  expect refusal_of(name) == :too_long("the table's name \"{name}\"", :no_advice)
}

test "a table whose name looks like another's files doesn't replace them" {
  tables = ["A", "A card 1", "A card 1 sheet 1", "Card 1", "Print"].map(name => at_table(name))
  names = files_for(tables).map(file => copy file.name)
  expect names.size == 51 and Set.of(names).size == 51
}

table Part      | text: Str {
  hebrew        | "טוב"
  arabic        | "علي"
  latin         | "Bo"
  number        | "3"
  arabic_number | "٣"
  mark          | "!"
  opening       | "("
  closing       | ")"
}

type Parts = List<Part> where it.size <= 3

test "a table's name reads in each heading as it does by itself" (first: Part, rest: Parts) {
  name = ([first] + rest).map(part => part.text).join(" ")
  space = Rect { left: 0.0, top: 0.0, right: 100.0, bottom: 10.0 }.outline()
  alone = lettering.fit(name, space, 3.0) else panic("there's room")
  [seen] = reading.seen_lines(reading.written_out(alone, 1), name) else panic("it's one line")
  for file in files_for([at_table(name)]).filter(file => file.name.contains("sheet")) {
    heading = Printout { svg: file.contents }.words().min_by(words => words.room().top)
      else panic("there are no words")
    expect reading.seen_lines(heading, heading.label)[0].starts_with("{seen}–Card1.Sheet")
  }
}
