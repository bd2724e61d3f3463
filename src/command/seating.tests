// Which guests of -g get a berg, and which are refused.
import server/scenarios { CommandResult, read_file, run_command }
import ../main { with_tool }
import ../reading
import ./tool { fronts_of, invited, listing, run_guests, saved_text, words_on }

// Expects this many files, and each guest's name once on the sheets.
fn expect_all_seated(guests: [Str], options: Str, files: Int) {
  with_tool(() => {
    result = run_command("Ada Bo {invited(guests)} -m 'With love' {options} -o cards")
    expect result.stderr == "" and result.exit_code == 0 and result.stdout.lines().size == files
    written = words_on(fronts_of(result))
    for guest in guests {
      expect written.count(words => reading.spells(words, guest)) == 1
    }
  })
}

fn no_room_for(guest: Str) -> CommandResult {
  problem = "the name \"{guest}\" is too long to be readable on the card"
  CommandResult { exit_code: 1, stderr: "iceberg: {problem}. Try a shorter name or another seed\n" }
}

test "names with letters that are easily mixed up are on their bergs" with scenarios {
  expect_all_seated(["Bob", "Dad", "Mădălina", "Dvořák"], "", files: 11)
}

test "a ninth guest starts a second card, and each guest is on just one" with scenarios {
  with_tool(() => {
    guests = List.filled_by(9, i => "Guest{i}")
    fronts = fronts_of(run_command("Ada Bo -m Hi -o cards -g {guests.join(" -g ")}"))
    expect fronts.size == 8 and fronts[4] == "card-2-sheet-1-front.svg"
    sheets = fronts.map(name => saved_text(name))
    written = words_on(fronts)
    for guest in guests {
      expect sheets.join("").count("aria-label=\"{guest}\"") == 1
      expect written.count(words => reading.spells(words, guest)) == 1
    }
  })
}

test "seventeen guests get three cards" with scenarios {
  with_tool(() => {
    expect run_guests(List.filled_by(17, i => "Guest {i + 1}"))
      == listing([("card-1", 4), ("card-2", 4), ("card-3", 4)])
  })
}

test "a name that can't wrap gets a larger berg than longer ones that can" with scenarios {
  guests = [
    "Great Aunt Wilhelmina",
    "Christopher van der Berg",
    "Alexandra Papadopoulos",
    "Maximilian Okonkwo-Lee",
    "Bartholomew de la Cruz",
    "Siobhán Mary O'Brien",
    "Mary Anne Subramanian",
    "Venkatasubramanian",
  ]
  expect_all_seated(guests, "-s 3", files: 13)
}

test "a name that can't wrap finds room on a card of six bergs" with scenarios {
  guests = [
    "Great Aunt Wilhelmina Smith",
    "Grandpa Christopher Jones",
    "Alexandra Maria Papadopoulos",
    "Professor Maximilian Okonkwo",
    "Reverend Bartholomew Smith",
    "Wolfeschlegelsteinhausen",
  ]
  expect_all_seated(guests, "", files: 11)
}

test "a name that only fits its berg in uneven lines is drawn" with scenarios {
  guests = [
    "Mr. and Mrs. John Paul Smith and their son Tom",
    "Mr. and Mrs. Alan Mark Jones and their son Ben",
    "Mr. and Mrs. Eric Sean Brown and their son Sam",
    "Elizabeth Mary Montgomery Cholmondeley",
  ]
  expect_all_seated(guests, "--seed 214", files: 11)
}

test "if no seating fits, it names a guest and suggests another seed" with scenarios {
  with_tool(() => {
    name = "Wolfeschlegelsteinhausen"
    expect run_command("Ada Bo {"-g {name} ".repeat(6)}-m 'With love' -o cards")
      == no_room_for(name)
    expect read_file("cards/print.html") is none
  })
}

test "refuses what it can't write readably, and saves nothing" with scenarios {
  with_tool(() => {
    long = "W".repeat(80)
    too_long = "is too long to be readable on the card\n"
    expect run_command("Ada Bo -g {long} -m Hi -o cards") == no_room_for(long)
    expect run_command("Ada {long} -g W{long} -m Hi -o cards")
      == CommandResult { exit_code: 1, stderr: "iceberg: the name \"{long}\" {too_long}" }
    expect run_command("Ada Bo -g Jo -m {long} -o cards")
      == CommandResult { exit_code: 1, stderr: "iceberg: the message {too_long}" }
    expect run_command("Ada Bo -m Hi -o cards").exit_code == 2
    expect read_file("cards/sheet-1-front.svg") is none
  })
}

test "a name that's too long for the second card saves nothing of the first" with scenarios {
  with_tool(() => {
    result = run_command("Ada Bo -m Hi -o cards {"-g Jo ".repeat(8)}-g {"W".repeat(80)}")
    expect result.exit_code == 1 and result.stdout == ""
    expect read_file("cards/card-1-sheet-1-front.svg") is none
  })
}

test "a refusal says which guest, counting over the whole wedding" with scenarios {
  with_tool(() => {
    first_eight = invited(["Jo", "Al", "Peggy", "Kwame", "Zoë", "Gwyn", "Émile", "José"])
    expect run_command(
      "Ada Bo {first_eight} -g \u{202a}\u{202c} -g Ma\u{7}ry -m 'With love' -o cards"
    ) == CommandResult { exit_code: 1, stderr: "iceberg: the name of guest 9 is blank\n" }
  })
}
