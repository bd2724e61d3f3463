// How the command writes names and messages, as read back from its sheets.
import server/scenarios { CommandResult, read_file, run_command }
import ../main { with_tool }
import ../reading { backward }
import ./tool { listed, listing, saved_text, words_on }

// Expects each text on a sheet and in a preview, with just these parts of it in a font.
fn expect_in_font(arguments: Str, texts: [(Str, List<Text>)]) {
  with_tool(() => {
    result = run_command("{arguments} -o cards")
    expect result.exit_code == 0 and result.stdout.lines().size == 11
    for kind in ["sheet", "preview"] {
      written = words_on(listed(result).filter(name => name.starts_with(kind)))
      for (text, parts) in texts {
        labeled = written.filter(words => words.label == text.replace("\n", " "))
        expect Set.of(labeled.map(words => copy words.in_font)).keys() == [parts]
        expect labeled.all(words => reading.spells(words, text))
      }
    }
  })
}

// What you see of a text on a saved sheet: each of its lines from left to right, without spaces.
fn seen_on(sheet: Str, text: Str) -> List<Text> {
  words = words_on(["{sheet}-front.svg"]).first_where(words => words.label.starts_with(text))
    else panic("no {text}")
  reading.seen_lines(words, words.label)
}

test "a message's words are in felt-tip between two symbols" with scenarios {
  (message, parts): (Str, List<Text>) = each(
    ("🥂 To you both! 🥂", ["🥂", "🥂"]),
    ("¡Felicidades! ¡Os queremos!", ["¡", "¡"]),
    ("« Vive les mariés »\n#AdaAndBo #2027", ["«", "»", "#", "#"]),
  )
  expect_in_font("Ada Bo -g Jo -m '{message}'", [(message, parts)])
}

test "names are in felt-tip between two characters that it doesn't know" with scenarios {
  expect_in_font(
    "'★ Ada' 'Bo ★' -g 'Hương Phượng' -g '🌸 Peggy 🌸' -g 'Иван and Ольга' -m 'With love'",
    [
      ("★ Ada & Bo ★", ["★", "★"]),
      ("Hương Phượng", ["ươ", "ượ"]),
      ("🌸 Peggy 🌸", ["🌸", "🌸"]),
      ("Иван and Ольга", ["Иван", "Ольга"]),
    ],
  )
}

test "names in other scripts stay whole" with scenarios {
  expect_in_font("דוד שרה -g 'محمد علي' -g 'Dr Иван Петров' -m 'With love'", [
    ("דוד & שרה", ["דוד & שרה"]),
    ("محمد علي", ["محمد علي"]),
    ("Dr Иван Петров", ["Иван", "Петров"]),  // It takes two lines on its berg.
  ])
}

test "middle dots are in felt-tip in Catalan names" with scenarios {
  blessing = "بَارَكَ اللَّهُ لَكُمَا وَجَمَعَ بَيْنَكُمَا فِي خَيْرٍ"
  expect_in_font("Gal·la Marcel·lí -g أَحْمَد -m '{blessing}'", [
    ("Gal·la & Marcel·lí", []),
    ("Gal·la", []),
    ("Marcel·lí", []),
    ("أَحْمَد", ["أَحْمَد"]),
  ])
}

test "middle dots are in felt-tip in a date" with scenarios {
  expect_in_font("Ada Bo -g Jo -m 12·06·2027", [("12·06·2027", [])])
}

test "narrow letters between two symbols fit" with scenarios {
  message = "#{"i".repeat(80)}#"
  expect_in_font("Ada Bo -g Jo -m '{message}'", [(message, ["#", "#"])])
}

test "wide letters between two symbols are too long" with scenarios {
  with_tool(() => {
    expect run_command("Ada Bo -g Jo -m '#{"W".repeat(60)}#' -o cards") == CommandResult {
      exit_code: 1,
      stderr: "iceberg: the message is too long to be readable on the card\n",
    }
  })
}

test "a message that only fits at the smallest size is accepted" with scenarios {
  message = "W".repeat(39)
  expect_in_font("Ada Bo -g Jo -m {message}", [(message, [])])
}

test "a message of hashtags wraps at its spaces" with scenarios {
  message = "#AdaAndBo #JustMarried #IcebergWedding #HappilyEverAfter #TeamAda #TeamBo #Forever2027"
  expect_in_font("Ada Bo -g Jo -m '{message}'", [(message, List.filled(7, "#"))])
}

test "a nickname in quotes can have its own line on the smallest berg" with scenarios {
  name = `Christopher "Topher" Lee`
  others = "-g 'Great Aunt Wilhelmina of Hove' ".repeat(5)
  expect_in_font("Ada Bo {others}-g '{name}' -m Hi", [(name, [])])
}

test "a Korean message wraps between its words" with scenarios {
  message = "결혼을 진심으로 축하합니다 행복하세요"
  expect_in_font("Ada Bo -g Jo -m '{message}'", [
    (message, ["결혼을 진심으로", "축하합니다 행복하세요"]),
  ])
}

test "a long Thai message needs a space where a line may break" with scenarios {
  wish = "ขอให้มีความสุขมากๆ"
  with_tool(() => {
    expect run_command("Ada Bo -g Jo -m {wish.repeat(6)} -o cards") == CommandResult {
      exit_code: 1,
      stderr: "iceberg: the message is too long to be readable on the card\n",
    }

    expect run_command("Ada Bo -g Jo -m '{"{wish} ".repeat(6)}' -o cards").exit_code == 0
  })
}

test "a message pasted from a word processor keeps its line breaks" with scenarios {
  expect_in_font("Ada Bo -g Jo -m 'A\u{2028}B\u{b}C\rD'", [("A\nB\nC\nD", [])])
}

test "characters that can't be seen leave no mark on a name" with scenarios {
  expect_in_font(
    "Ada Bo -g 'Wolf\u{ad}gang' -g 'Jo\u{200b}hann' -g 'Rolf\u{200c}i' -m 'Love,\n\u{200b}\nJo'",
    [("Wolfgang", []), ("Johann", []), ("Rolfi", []), ("Love,\nJo", [])],
  )
}

test "marks of direction from a phone's contacts change no file" with scenarios {
  with_tool(() => {
    guests = "-g '\u{202a}Mary Smith\u{202c}' -g '\u{200f}דוד' -g '\u{2067}محمد\u{61c} علي\u{2069}'"
    message = "\u{200f}מזל טוב!\n\u{200e}\nWith \u{202e}love"
    pasted = run_command("\u{200e}Ada Bo {guests} -m '{message}' -o pasted")
    expect pasted.stderr == "" and pasted.stdout.lines().size == 11
    typed = "Ada Bo -g 'Mary Smith' -g דוד -g 'محمد علي' -m 'מזל טוב!\n\nWith love' -o typed"
    expect run_command(typed) == pasted
    for name in pasted.stdout.lines() {
      expect read_file("pasted/{name}") == read_file("typed/{name}")
    }
  })
}

test "a name can't break out of the SVG" with scenarios {
  with_tool(() => {
    expect run_command("<b> Bo -g Jo -m Hi -o cards").exit_code == 0
    cover = saved_text("sheet-1-front.svg")
    expect cover.contains("&lt;b&gt; &amp; Bo") and not cover.contains("<b>")
    expect cover.contains(">&lt;</text>")
  })
}

test "a web address keeps its number in a Hebrew message" with scenarios {
  message = "כל התמונות מהחתונה: example.com/2027"
  with_tool(() => {
    expect run_command("Ada Bo -g Jo -m '{message}' -o cards") == listing([("", 4)])
    expect seen_on("sheet-4", message).last() == "example.com/2027"
  })
}

test "brackets close round Hebrew in an English line, also when it wraps" with scenarios {
  message = "As we say at home, with all our love: מזל טוב (לחתן ולכלה היקרים) and cheers"
  with_tool(() => {
    expect run_command("'David (דוד)' שרה -g Jo -m '{message}' -o cards") == listing([("", 4)])
    expect seen_on("sheet-1", "David (דוד) & שרה") == ["David({backward("דוד")})&{backward("שרה")}"]
    expect seen_on("sheet-4", message).last() == "({backward("ולכלההיקרים")}andcheers"
  })
}

test "an Arabic date reads from the right, and so does a table's name in a heading" with scenarios {
  message = "On ١٢ يونيو ٢٠٢٧"
  with_tool(() => {
    scenarios.write_file("guests.csv", "Name,Table\nJo,طاولة 3\n")
    expect run_command("Ada Bo --list guests.csv -m '{message}' -o cards")
      == listing([("طاولة-3-card-1", 4)])
    last = "طاولة-3-card-1-sheet-4"
    expect seen_on(last, message).join("") == "On٢٠٢٧{backward("يونيو")}١٢"
    expect seen_on(last, "طاولة 3 – Card 1")[0].starts_with("3{backward("طاولة")}–Card1")
  })
}
