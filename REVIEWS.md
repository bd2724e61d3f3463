# Reviews

## 2027-01-06, at 270b173

### Bugs

Each is run as `tmp/main Ada Bo -o cards`, with the options given.

**1. In a Hebrew line, a number moves in front of the Latin word that it ends.** Give `-g Jo` and
this message:

    כל התמונות מהחתונה: example.com/2027

- Right: the address reads `example.com/2027`, as Chromium shows the same text. NOTES.md says that
  characters keep their order (rule 9), and that numbers and Latin words in such a line still go
  from left to right.
- Seen: it exits with 0, and sheet-4-front.svg says `2027/example.com`, on a line of its own.
- Likewise `נתראה באולם B-12` gives `12-B`, and `נתראה במועדון Studio 54` gives `54 Studio`.

**2. In an English line, an Arabic date is put out of order.** Give `-g Jo` and this message, which
is typed as day, month, year:

    On ١٢ يونيو ٢٠٢٧

- Right: from the right, it reads day, month, year. NOTES.md says that the Arabic part reads from
  right to left, with an Arabic number that belongs to it.
- Seen: it exits with 0, and from the right it reads month, year, day. In sheet-4-front.svg the day
  is at x = 805, the year at 822 and the month at 849.

**3. A name that has room is refused as too long, and a longer one is accepted.** Give
`-m "With love" --seed 214` and these guests:

    -g "Mr. and Mrs. John Paul Smith and their son Tom"
    -g "Mr. and Mrs. Alan Mark Jones and their son Ben"
    -g "Mr. and Mrs. Eric Sean Brown and their son Sam"
    -g "Elizabeth Mary Montgomery Cholmondeley"

- Right: a card. NOTES.md refuses a name only if no seating fits (rule 10), with capitals of 2.2 mm.
  Put "Dr." before her name, and the same run succeeds. The smallest berg has room for
  "Dr. Elizabeth / Mary Montgomery / Cholmondeley", and so for those lines without the "Dr.".
- Seen: it exits with 1, says that her name is too long, and suggests a shorter one.
- It takes a card full of long names. With six guests of her name, 37 of the seeds from 1 to 219
  refuse it, but accept it with "Dr.".

### For the owner to decide
- **Should `--only` take two tables?** README.md says to reprint both if a guest moves. Given twice,
  as in `--only 1 --only Café`, it saves just the last and exits with 0, with no warning. A second
  `--list` or `-m` isn't refused either.
- **Should a table's old cards be removed, or pointed out?** Take a table from nine guests to eight,
  and save it with `--only`. Its ten `card-2` files stay, unmentioned. print.html is right, but
  anyone who prints the folder's SVGs gets a card too many.
- **Should a lone CR among LF rows be refused?** `Name,Table,Diet\nJo,1\rAl,2\n` exits with 0, seats
  Jo at the table "1 Al", and gives Al no berg. NOTES.md allows that.
- **Should a second row of headings be refused?** Two lists joined end to end give a whole card for a
  guest called "Name", at the table "Table".
- **Should the couple give up their bergs before a guest is refused?** On seed 214, four guests with
  the name in bug 3 are refused. Add `-g Jo -g Al`, which leaves the couple no bergs, and all fit.
- **Should a long Thai sentence be told to add a space?** One of about 100 characters is refused as
  "too long", though 150 English words fit. Only README.md says what to do.

### Also tried, with no bug found
- 1,000 generated lists, each on its own seed: every guest had one berg, on their own table's card.
- 2,000 runs with jumbled accents, joiners, emoji and scripts, the largest and smallest seeds, and
  messages of up to 2,000 words: no panic.
- About 50 lists by hand: quotes, line ends, encodings, blank rows, markup, `../`, and tables whose
  file names clash. Lists from a pipe and through a link.
- A folder reached through a link, a link or a folder in a sheet's place, three saves at once, and a
  kill during a save: print.html showed one run's sheets or none.
- Printing in Chromium: 174 pages on A4 and on letter, and 16 with `--only`. Each page had its own
  number, in its place.
- Sheets looked at by eye, with Latin, Vietnamese, Cyrillic, Greek, Hebrew and Arabic texts.

Not tried: real paper, another browser, a disk without locks, or how Chinese, Thai and Indic texts
look, since there were no fonts for them.
