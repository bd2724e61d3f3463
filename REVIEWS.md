# Reviews

## 2027-01-06, at 270b173

### Bugs

Each is run as `tmp/main Ada Bo -o cards`, with the options given.

**1. In a Hebrew line, a number moves in front of the Latin word that it ends.** Give `-g Jo` and
this message:

    כל התמונות מהחתונה: example.com/2027

- Right: the address reads `example.com/2027`, as Chromium shows the same text. NOTES.md says that
  characters keep their order (rule 9), and that numbers and Latin words in such a line still go
  from left to right.
- Seen: it exits with 0, and sheet-4-front.svg says `2027/example.com`, on a line of its own.
- Likewise `נתראה באולם B-12` gives `12-B`, and `נתראה במועדון Studio 54` gives `54 Studio`.

**2. In an English line, an Arabic date is put out of order.** Give `-g Jo` and this message, which
is typed as day, month, year:

    On ١٢ يونيو ٢٠٢٧

- Right: from the right, it reads day, month, year. NOTES.md says that the Arabic part reads from
  right to left, with an Arabic number that belongs to it.
- Seen: it exits with 0, and from the right it reads month, year, day. In sheet-4-front.svg the day
  is at x = 805, the year at 822 and the month at 849.

**3. A name that has room is refused as too long, and a longer one is accepted.** Give
`-m "With love" --seed 214` and these guests:

    -g "Mr. and Mrs. John Paul Smith and their son Tom"
    -g "Mr. and Mrs. Alan Mark Jones and their son Ben"
    -g "Mr. and Mrs. Eric Sean Brown and their son Sam"
    -g "Elizabeth Mary Montgomery Cholmondeley"

- Right: a card. NOTES.md refuses a name only if no seating fits (rule 10), with capitals of 2.2 mm.
  Put "Dr." before her name, and the same run succeeds. The smallest berg has room for
  "Dr. Elizabeth / Mary Montgomery / Cholmondeley", and so for those lines without the "Dr.".
- Seen: it exits with 1, says that her name is too long, and suggests a shorter one.
- It takes a card full of long names. With six guests of her name, 37 of the seeds from 1 to 219
  refuse it, but accept it with "Dr.".

### For the owner to decide
- **Should `--only` take two tables?** README.md says to reprint both if a guest moves. Given twice,
  as in `--only 1 --only Café`, it saves just the last and exits with 0, with no warning. A second
  `--list` or `-m` isn't refused either.
- **Should a table's old cards be removed, or pointed out?** Take a table from nine guests to eight,
  and save it with `--only`. Its ten `card-2` files stay, unmentioned. print.html is right, but
  anyone who prints the folder's SVGs gets a card too many.
- **Should a lone CR among LF rows be refused?** `Name,Table,Diet\nJo,1\rAl,2\n` exits with 0, seats
  Jo at the table "1 Al", and gives Al no berg. NOTES.md allows that.
- **Should a second row of headings be refused?** Two lists joined end to end give a whole card for a
  guest called "Name", at the table "Table".
- **Should the couple give up their bergs before a guest is refused?** On seed 214, four guests with
  the name in bug 3 are refused. Add `-g Jo -g Al`, which leaves the couple no bergs, and all fit.
- **Should a long Thai sentence be told to add a space?** One of about 100 characters is refused as
  "too long", though 150 English words fit. Only README.md says what to do.

### Also tried, with no bug found
- 1,000 generated lists, each on its own seed: every guest had one berg, on their own table's card.
- 2,000 runs with jumbled accents, joiners, emoji and scripts, the largest and smallest seeds, and
  messages of up to 2,000 words: no panic.
- About 50 lists by hand: quotes, line ends, encodings, blank rows, markup, `../`, and tables whose
  file names clash. Lists from a pipe and through a link.
- A folder reached through a link, a link or a folder in a sheet's place, three saves at once, and a
  kill during a save: print.html showed one run's sheets or none.
- Printing in Chromium: 174 pages on A4 and on letter, and 16 with `--only`. Each page had its own
  number, in its place.
- Sheets looked at by eye, with Latin, Vietnamese, Cyrillic, Greek, Hebrew and Arabic texts.

Not tried: real paper, another browser, a disk without locks, or how Chinese, Thai and Indic texts
look, since there were no fonts for them.

## 2027-01-07, at 80c3006

The code is as it was at the last review, so its three bugs still stand. These four are new.

### Bugs

Each is run as `tmp/main -g Jo -o cards`, with the names and message given. Each exits with 0, with
no warning. The sheets were looked at in Chromium.

**1. A name in brackets jumbles the couple on the cover.** Give `-m Hi` and these two names:

    David (דוד)
    שרה

- Right: from the left come David, his Hebrew name in its brackets, "&" and her name, as Chromium
  shows the same text. NOTES.md says that characters keep their order (rule 9), and README.md says
  that Hebrew reads properly with its brackets.
- Seen: from the left, sheet-1-front.svg has David, "(", her name, "&", "(" and his Hebrew name.
  Both brackets face one way, and hers is the name in the bracket after David.
- Likewise for a Latin word in brackets in a Hebrew line. This message ends in `Hilton) TLV)`, where
  Chromium shows `TLV (Hilton)`:

      מחכים לכם במלון (Hilton) TLV

**2. When a Hebrew phrase wraps in an English line, its closing bracket lands at the wrong end.**
Give `Ada Bo` and this message:

    As we say at home, with all our love: מזל טוב (לחתן ולכלה היקרים) and cheers

- Right: the bracket closes after the last Hebrew word, at the left end of line 3, as in Chromium
  when it wraps at the same place. NOTES.md says that the Hebrew part reads from right to left, with
  a closing bracket that belongs to it.
- Seen: in sheet-4-front.svg it's at the right of that line's two Hebrew words, and faces the same
  way as the opening one. So the bracket opens twice and never closes.

**3. Arabic vowel marks are cut off.** Give `Ada Bo` and this usual wedding blessing as the message:

    بَارَكَ اللَّهُ لَكُمَا وَجَمَعَ بَيْنَكُمَا فِي خَيْرٍ

- Right: every mark is there, since every character typed is written (rule 9). The font, DejaVu
  Sans, can draw them all.
- Seen: in sheet-4-front.svg the fatha above the shadda of the second word is gone. The kasratan
  under the last word has lost one of its two strokes, so it reads as a kasra.
- Names such as أَحْمَد lose their top vowel too.

**4. A middle dot turns into a hyphen.** Give `Gal·la Marcel·lí -m 12·06·2027`.

- Right: dots, as typed. They're part of the spelling of these Catalan names.
- Seen: the cover and the bergs say "Gal-la" and "Marcel-lí", and the message says "12-06-2027".
  Another font may give the dot another shape.

### For the owner to decide
- **Should each of the couple keep their own names together?** If he is `Ali علي`, and she is
  `سارة Sara`, the cover has her Arabic name beside "Ali", and his beside "Sara". NOTES.md allows
  that, and Chromium does the same with the joined text.
- **Should a run say which tables it found, and how many guests each has?** With a spare column, an
  unquoted comma goes unnoticed: `Name,Table,Diet\nKwame, Jr.,3\n` exits with 0, and seats "Kwame"
  at the table "Jr.". And `3` and `3.0` become two tables. Only the files' names give it away.
- **Should a sheet still say which card it's from once it's cut round?** Its heading and page number
  go with the waste. Each card has its own ice, so sheets that get mixed up aren't interchangeable.
- **Should `-g=Jo` be refused?** `-g=Jo -m=Hi` exits with 0, with "=Jo" on a berg and "=Hi" as the
  message.

### Also tried, with no bug found
- The saved SVGs of 6,000 seeds, folded by a script, with six and eight bergs, on A4 and letter. The
  windows nested, the holes lined up, the backs' blue covered the windows, no glue tab reached a
  window, and the "% left" always fell.
- The instructions, followed through on the drawings: the folds, the tabs and the thread's length.
- 26 likely table names on 100 seeds, with six and eight bergs. All fit, but for long single words
  such as "Chrysanthemum", which 1% to 7% of seeds refuse, as NOTES.md allows.
- The command line: values that begin with a dash, missing values, a name that isn't UTF-8, bad
  seeds and papers, and folders with `#`, `%` or `..` in their names.
- A save stopped by a limit on file size, and by Ctrl-C, TERM and HUP at five moments. print.html
  said that the save didn't finish. A hidden part-written file may stay until the next save.
- Size: 200 guests took 3 to 5 s, and 2,000 took 33 s and 1.3 GB.
- By eye: flags, keycaps, joined emoji, Icelandic, Slovak and punctuation.

Not tried: real paper, another browser, other fonts, or opening print.html during a save.
