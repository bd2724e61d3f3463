# An Iceberg for the Wedding

This command draws a folding wedding card for you to print and cut out. On the card, in wobbly
felt-tip, a towed iceberg dwindles to one ice cube. When the card is shut, its windows stack into
one deep blue berg, with a glass and two straws at the bottom. When it's open, the voyage stands
along a table, with a real thread for a tow rope.

Each berg that you cut out folds into a guest's place card. Its *peak* stands up with the guest's
name on it, and its *keel* lies on the table.

## Make a card

Build the program, and give it the couple's names, each guest after `-g`, and a message. Run these
from the top of the project:

```sh
stet build -o tmp/iceberg
tmp/iceberg Marisol Tobias -g "Great Aunt Wilhelmina" -g Zoë -g Kwame -g Peggy \
  -m "We set out with rather more ice than this." --seed 7 --out tmp/card
```

Another `--seed` gives other ice and moves the well-wishers about. The paper is A4, unless you add
`--paper letter`. The program saves these files in the `--out` folder, and lists them:

| File | What it is |
|-|-|
| `print.html` | This page has all the sheets in order, with page numbers. |
| `sheet-N-front.svg`, `sheet-N-back.svg` | These are the four or five sheets, at their true size. |
| `preview-shut.svg`, `preview-open.svg` | These show the finished card and the place cards. |

A card holds up to eight guests. If you give more, you get more cards, whose files begin `card-1-`,
`card-2-` and so on.

## Print it

Open `print.html` in a browser. Print on thin card at 100%, on both sides, flipping on the short
edge. If your printer only does one side, color the backs blue around the windows by hand. Solid
pink lines are cuts, and broken black ones are folds. The last sheet has the instructions. You'll
need a craft knife, glue, a needle, thread and two buttons.

Each page of `print.html` says "Page N of M" in its bottom right corner, on the paper that you throw
away. That's the number to type in the print dialog. Fronts are odd and backs are even. If the
printer jams, start again from an odd page, so that each back stays behind its front: if page 12 is
spoiled, start from 11. The SVG files have no numbers of their own.

## Make cards for each table

Save your guest list from a spreadsheet as UTF-8 CSV, with the headings Name and Table in row 1.
Other columns are ignored, and a table that's just a number, such as 3, is named "Table 3". This
makes a small list to try:

```sh
cat > tmp/guests.csv <<END
Name,Table,Diet
Marisol,Top table,
Tobias,Top table,
"Kwame, Jr.",3,no nuts
Zoë,Friends from school,
Peggy,3,
END
```

Then give the list in place of `-g`:

```sh
tmp/iceberg Marisol Tobias --list tmp/guests.csv -m "With love" --seed 7 --out tmp/cards
```

Each table gets its own cards, with files such as `top-table-card-1-sheet-1-front.svg`. Every berg
has its table's name on its keel. Leftover bergs are blank, so put yourselves in the list. If a row
has a mistake, the program says which, and saves nothing.

If a table changes, mend the list and run the same command with `--only`:

```sh
tmp/iceberg Marisol Tobias --list tmp/guests.csv -m "With love" --seed 7 --out tmp/cards --only 3
```

That saves just that table's files, and `print.html` shows just those, numbered from 1. The other
tables' cards are still right. If a guest moves, reprint both tables, as in
`--only 3 --only "Top table"`. They're saved in the list's order. If the list lacks one of them, the
program says which, and saves nothing.

## If something goes wrong

The program says what's wrong, and exits with one of these codes:

| Code | What it means |
|-|-|
| 1 | A name or the message can't be written, or the list has a mistake. |
| 2 | An option is wrong, or the list can't be read. Only `-g` and `--only` may be given twice. |
| 3 | The files can't be saved. |

If a save stops partway, `print.html` says so and shows no sheets, until you save again.

## Hebrew, Arabic and other scripts

The felt-tip writes Latin letters with most accents, digits and common punctuation. Anything else,
such as Cyrillic, Chinese, emoji or a letter with an accent that it doesn't know, is set in a font
on the computer that shows or prints the sheet.

A typed line reads from right to left if its first letter and at least half of its letters do, as in
Hebrew or Arabic. Its characters then stand and face as a browser shows that line, by Unicode's
bidirectional algorithm, also when it wraps. There are three exceptions:
- A number in any digits stays whole, with its marks and unit, as in "050-123-4567".
- Guillemets pair like brackets.
- In a left-to-right line, digits 0 to 9 that follow the Hebrew or Arabic part stay with the
  English.

If that joins two parts of your message wrongly, separate them with a line break. A table's name
reads in a sheet's heading as it does on its keels.

## Limits

- When a table shrinks, its old second card's files stay in the folder. Print from `print.html`,
  which has only the new sheets.
- A second row of headings, a lone CR among rows that end in LF, or an unquoted comma beside a spare
  column can give a wrong table with no warning. "3" and "3.0" are two tables. Check the names of
  the files that the program lists.
- A sheet that's been cut round no longer says which card it's from. Each card has its own ice, so
  keep its sheets together.
- Thai, Lao, Khmer and Burmese wrap only at spaces, so a long sentence without any is refused. Type
  a space where a line may break.
- Arabic vowel marks and stacked accents are given the room that they need in the font DejaVu Sans.
  Another font may still cut a mark off or stretch it, so look before you print.
- A mark at either end of a run of the font that isn't Arabic may be shaved at the side, as the
  shin's dot of שָׁלוֹם is in DejaVu Sans.
- A middle dot that's set in the font may look like a hyphen, as it does in "שלום 12·06 עולם".

## What's proved, and what's only tested

A proof covers every input, and a test covers only those that it tries. `stet prove --thorough`
checks the proofs, and `stet test --thorough --scripts` runs the tests.

The proofs are about the card's design: its shapes, and the space that each text is given. Passing
the guests from one step to the next, drawing the design in felt-tip and writing it as SVG are only
tested. So is that a text is accepted when it has room.

### Proved

- When the card is folded shut, every panel's thread hole lands on the same spot. The windows are
  placed on their panels in the same way.
- Whatever shows through a window shows through the one before it. No window reaches the space for
  the couple's names, or comes within 3 mm of the thread hole.
- The guests of one table, or those of `-g`, are shared over as few cards as possible, in order, and
  none of those cards has two more than another. Nobody is lost or repeated.
- A card has six bergs for up to six guests, and otherwise eight. With `-g`, the couple get the
  largest if any are left over. The guests come next with the longer names first, and the rest are
  blank. Measuring a name's length is only tested.
- Guests change bergs only if a name doesn't fit its own berg in lines of even length. The couple
  keep theirs, and each guest still gets one, or else the card is refused.
- The search for a seating only gives up if there's none in which every name has room, with the
  couple on their own bergs and nobody moved to another card. Whether one name has room on one berg,
  and which guest a refusal names, are only tested.
- Each table of a list gets just its own guests, in row order, and nobody is lost or repeated. Every
  berg of its cards has the table's name. Reading the rows is only tested.
- A table's sheets and previews are the same whatever the other tables are, though its page numbers
  in `print.html` may change. That no two tables share a file name is only tested.
- Every table that `--only` names is chosen, unless one isn't in the list, and then all are refused.
  Matching a name to its table, and saving each once and in order, are only tested.
- The space for a page's number is at least 1 mm below every panel, and 7 mm inside the paper's
  edges. That the number is printed in that space, and is the right one, is only tested.
- The search for ice ends. It can only fail if 200 shapes in a row fail the checks below.
- A Latin letter that the felt-tip knows is never left to your computer's font, whatever else is on
  the line. Telling which letters those are, and drawing them, is only tested.

### Checked on every run

No card can be made without passing these checks, and each is proved to mean what it says here. That
they let good cards through is only tested.
- Every point of a window's cut is at least 1.5 mm from the one before, and the tiniest keeps 1 mm
  off the space for the glass.
- However far a berg is folded, its center of mass is at least 1.5 mm inside a triangle between
  three corners of its foot.
- The space taken by the couple's names, the message, and the guest's and table's names on each berg
  is at least 1 mm from every cut and crease of its panel. A guest's name is on the peak, a table's
  is on the keel, and the others aren't on a piece that's cut out.

These proofs take a window to be the wedges between its center and its sides, and weigh a berg by
those wedges. Tests compare both with other methods. Texts are also fitted 1.2 mm inside their
spaces, by a check that's only tested.

### Only tested

Most of these tests read the SVG back and fold it, on generated seeds.
- More than half of all shapes of ice pass those checks.
- The printed windows nest, the printed holes line up, and the printed bergs balance.
- Through the printed windows you see blue and the whole glass, with its cube and two straws. The
  blue is there even if the backs print a few millimetres off.
- On generated weddings, the ink on each berg, on the cover and on the last panel spells the right
  name or message. No cut or crease comes within 1 mm of any words, and no two texts overlap.
- A table's name is spelled out below the other words on each keel, and is in each sheet's heading.
  "Friends from school" fits on generated ice, and on the narrowest keels that a seed can give.
- A list is read as spreadsheets save it, and its first bad row is refused by its number.
- Every card has its own ice, and `--only` saves the same bytes as the whole run.
- Each character is written once and in its order, also when a text wraps. A line's ink stays in
  its space, and off the next line.
- Lines break between words. A text is refused only if no way of breaking its lines fits, with
  capitals of 2.2 mm, on a peak, on a keel or in a box.
- Invisible characters don't change a Latin text, and every kind of line break is kept.
- Marks of direction change no text, in any script. A blank or unprintable name is refused with its
  guest's number.
- Lines that mix directions stand and face as they do in Chromium, but for the three exceptions,
  also when they wrap. A table's name reads in a heading as it does by itself.
- Digits and marks that the felt-tip knows are in felt-tip too, except between letters of a
  non-Latin script, which stay whole. No felt-tip letter touches a character in the font.
- A middle dot is round, and at mid height.
- No letter is written on top of the one before, and no accent is lost in its own letter.
- In Chromium with DejaVu Sans, Arabic vowel marks show whole, and no mark is cut off above or
  below. The room that they're given keeps off other lines.
- `print.html` shows one run's whole set of sheets or none, through a failing disk, a kill, a power
  cut or two saves at once. The last needs a disk that has locks.
- Each page's number spells its place in `print.html`, and is as large as a heading up to "Page 9998
  of 9998". On fronts and backs, it's 1 mm or more from the card and from all other ink.
- Chromium prints one side to a page, each with its own number in its place, even if a sheet's file
  is lost.
- Cuts and folds have different dashes, and the same seed draws the same card.

The tests read ink by the felt-tip's own alphabet, and hold each of its letters, digits, marks and
accents to [a record of their shapes](src/golden/alphabet.html) that has been checked by eye. The
record tells ă from ǎ, though the tests that read wobbly ink can't. Only the tests in Chromium see
what a font draws. They're skipped where there's no Chromium, and no other browser has been tried.
No card has been made from real paper yet.
