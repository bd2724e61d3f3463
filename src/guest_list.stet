// Reads the guests and their tables from a spreadsheet's CSV.
import csv
import unicode
import ./wedding

pub data Table { name: Text, guests: List<Text> }
data Guest { name: Text, table_name: Text }

pub type Problem = not_utf8 | empty | no_guests | bad_row(number: Int, fault: Fault)

pub type Fault =
  | syntax(csv.ErrorKind)
  | no_heading(Text)
  | repeated_heading(Text)
  | extra_cells
  | unwritable(wedding.Refusal)
  | no_letter(table_name: Text)
  | same_files(table_name: Text, earlier: Text)

pub fn Problem.message(self) -> Text {
  match self {
    :not_utf8 => "the list isn't UTF-8. Save it as \"CSV UTF-8\""
    :empty => "the list has no guests, and no headings in row 1"
    :no_guests => "the list has no guests"
    :bad_row(number, fault) => "row {number}: {fault.message()}"
  }
}

fn Fault.message(self) -> Text {
  match self {
    :syntax(kind) => "{kind.message()}"
    :no_heading(heading) => "the heading \"{heading}\" is missing"
    :repeated_heading(heading) => "the heading \"{heading}\" is repeated"
    :extra_cells => "there are more cells than headings"
    :unwritable(refusal) => refusal.message()
    :no_letter(name) => "the table's name \"{name}\" has no letter or digit"
    :same_files(name, earlier) => "\"{name}\" would have the same file names as \"{earlier}\""
  }
}

fn name_of_table(typed: Str) -> Text {
  name = wedding.tidy(typed, "the table's name")
  if name.chars.all(c => c is '0'..='9') { "Table {name}" } else { name }
}

fn is_letter_or_digit(c: Char) -> Bool { unicode.is_letter(c) or unicode.is_digit(c) }

// Unicode also counts the invisible selector after an emoji as a mark.
fn is_accent(c: Char) -> Bool {
  unicode.category(c) is :nonspacing_mark | :spacing_mark and not unicode.is_default_ignorable(c)
}

// What the names of a table's files begin with.
pub fn file_stem(table_name: Str) -> Text {
  unicode
    .split_where(unicode.lower(table_name), c => not is_letter_or_digit(c) and not is_accent(c))
    .filter(word => word != "")
    .join("-")
}

// Some disks, such as a Mac's, take é for e with a separate accent, and ς for σ.
fn file_key(table_name: Str) -> Text { unicode.nfd(unicode.fold_simple(file_stem(table_name))) }

data Columns { name: Int, table_name: Int, count: Int }

fn column_of(heading: Str, cells: [Text]) -> Int {
  is_match = cells.map(
    cell => (wedding.tidy(cell, "a heading") catch _ { "" }).equals_no_case_ascii(heading)
  )
  if is_match.count(found => found) > 1 { fail Fault.repeated_heading(heading) }
  is_match.find(true) else fail Fault.no_heading(heading)
}

fn columns_of(cells: [Text]) -> Columns {
  Columns {
    name: column_of("Name", cells),
    table_name: column_of("Table", cells),
    count: cells.size,
  }
}

// `spellings` has the name of each table so far, by its `file_key`.
fn guest_in(cells: [Text], columns: Columns, edit spellings: Map<Text, Text>) -> Guest {
  if cells.size > columns.count { fail Fault.extra_cells }
  guest = Guest {
    name: wedding.tidy(cells.get(columns.name) else "", "the guest's name"),
    table_name: name_of_table(cells.get(columns.table_name) else ""),
  }

  if not guest.table_name.chars.any(is_letter_or_digit) { fail Fault.no_letter(guest.table_name) }
  earlier = spellings.get_or_insert(file_key(guest.table_name), guest.table_name)
  if earlier != guest.table_name { fail Fault.same_files(guest.table_name, earlier) }
  guest
}

fn guests_in(text: Str) -> List<Guest> {
  strict = csv.repair(text.trim_prefix("\u{feff}"), ',', csv.Leniency { allow_lone_cr: true })
  var rows = csv.reader_with_blank_lines(strict, ','), number = 1
  var guests = List<Guest>(), spellings = Map<Text, Text>()
  {
    if not rows.next() { fail Problem.empty }
    columns = columns_of(rows.row)
    loop {
      number += 1
      if not rows.next() { return guests }
      if rows.row.all(cell => wedding.is_blank(cell)) { continue }
      guests.push(guest_in(rows.row, columns, edit spellings))
    }
  } catch e {
    fail match e {
      Problem(problem) => problem
      csv.ParseError(error) => Problem.bad_row(number, :syntax(error.kind))
      wedding.Refusal(refusal) => Problem.bad_row(number, :unwritable(refusal))
      Fault(fault) => Problem.bad_row(number, fault)
    }
  }
}

// Tables come in the order that they first appear.
fn tables_of(guests: [Guest]) -> List<Table> {
  // Each table has just its own guests, in their order, whoever else is in the list.
  claim every found in result {
    found.guests == guests.filter(guest => guest.table_name == found.name).map(guest => guest.name)
  }

  // Every guest's table is there, and just once.
  claim every guest in guests { result.any(found => found.name == guest.table_name) }
  claim every i in 0..result.size {
    every j in 0..i { result[i].name != result[j].name }
  }

  guests
    .group_by(guest => copy guest.table_name)
    .map((name, seated) => { Table { name, guests: seated.map(guest => copy guest.name) } })
}

pub fn read(contents: [u8]) -> List<Table> {
  guests = guests_in(contents.utf8() else fail Problem.not_utf8)
  if guests.is_empty() { fail Problem.no_guests }
  tables_of(guests)
}

// Finds a table by its name, typed in any way that a cell of the list could have it.
pub fn find(tables: [Table], typed: Str) -> Table? {
  name = name_of_table(typed) catch _ { return none }
  tables.first_where(found => found.name == name)
}

pub data UnknownTable { typed: Text }

// The tables that were asked for, once each and in the list's order.
pub fn choose(tables: [Table], asked: [Text]) -> List<Table> {
  // None is left out without a refusal, and only one that the list lacks is refused.
  claim succeeds == every typed in asked { find(tables, typed) is not none }
  claim if succeeds {
    every typed in asked { find(tables, typed) is some(found) and result.has(found) }
  }

  if asked.first_where(typed => find(tables, typed) is none) is some(typed) {
    fail UnknownTable { typed }
  }

  wanted = asked.map(typed => find(tables, typed))
  tables.filter(one => wanted.has(one))
}
