# Notes

## Open questions
- Should Hebrew, Greek, Cyrillic and Latin in the font get more room at their sides? A mark on a run's first or last letter can be shaved there, as the shin's dot of שָׁלוֹם is where Hebrew is drawn in DejaVu Sans. It's left, since it isn't an Arabic mark, and mending it would change many cards' files.
- Should a middle dot between two digits be part of their number? In "שלום 12·06 עולם" it isn't, so the date reads from the right, as in a browser. The dot stays in the font, as the ticket says, and by itself there it's stretched like a short hyphen.

## Rules that must always hold
1. When I shut the card, each window lies inside the one before, and I see one blue berg with the whole glass in the middle.
2. When I shut the card, one needle goes straight through all the thread holes.
3. Every berg that I cut out stands by itself.
4. No cut or crease crosses a name, in felt-tip or in a font.
5. Every guest gets one place card, and every berg is a place card.
6. I can tell a cut from a fold, even on a black and white print.
7. The same names and seed give me the same card again, and another seed gives me other ice.
8. A letter that the felt-tip knows is always in felt-tip, whatever else is on its line.
9. Every character that I typed is written once, whole and in its order, and none on top of another.
10. A guest's name is refused as too long only if no seating of that card's guests fits, however its lines are broken.
11. Invisible marks of direction never change my card.
12. print.html never shows sheets from two different runs. On a disk without locks, that's if I save one at a time.
13. Changing, adding, removing or moving one table never changes another table's files.
14. Every guest in my list gets exactly one berg, on a card of their own table, with that table's name on it.
15. No cut or crease crosses a table's name.
16. The number on a page is the one that I type in the print dialog to print that page again.
17. No page number ends up on the finished card or on a berg.
18. No table that I ask for is left out without a refusal.

## Other rules
- The last panel has no window, since the glass is drawn on it.
- Sheets print on both sides, since every other panel of the shut card shows its back through the windows.
- Up to six guests get a card with six bergs, and seven or eight get one with eight and a longer sea.
- With `-g`, if one berg is left over, the couple share it. If two are, they get one each. Any more have a blank line to write on.
- The couple's bergs are the largest, and then longer names get larger bergs. Two guests may have the same name.
- If that order leaves a name without room for even lines, that card's guests change bergs, and may take a blank one. Longer names still get the largest that they can. The couple keep theirs, nobody changes card, and the ice stays as it is.
- Any text has room if some allowed way of breaking its lines fits. Lines are as even as they can be, and uneven ones are a last resort: a name only gets them if no seating gives every name even lines, so it may move off a berg that has room for uneven ones.
- If no seating fits, the refusal names the first guest, from the longest name down, who can't be seated with those before, and suggests a shorter name or another seed.
- Nobody is turned away. More than eight guests given by `-g` are shared evenly, in the order given, over whole cards whose files begin `card-1-`, `card-2-` and so on. Each card has its own ice, and its own bergs for the couple if there's room.
- At least one guest and a message are needed. The seed is 1 unless you give one.
- A text is refused if it's blank, has control characters, or would need capitals under 2.2 mm high. Words aren't split, except at a hyphen, after an emoji, or in Chinese and Japanese, which can break between any two characters. A name that only just fits may fit on one seed's ice and not on another's. Nothing is saved after a refusal.
- A message keeps its line breaks, of any kind, but not its blank lines.
- Characters that can't be seen, such as soft hyphens, are left out, unless they shape an emoji or another script.
- Marks of direction (U+061C, U+200E, U+200F, U+202A to U+202E, U+2066 to U+2069) are always left out, even if one asks for another order. A text with nothing else in it is blank.
- If a guest's name is blank or unprintable, the refusal gives the number of the first such guest, as in "guest 2", counting over the whole wedding.
- The felt-tip writes Latin letters with most accents, digits and common punctuation, wherever they stand. Anything else, such as Cyrillic, Chinese, emoji or a letter with an accent that it doesn't know, is set in its place in a font on the computer that shows or prints the sheet, so look at it before you print.
- The felt-tip writes · (U+00B7), U+2027, U+2219 and U+22C5 as a round dot at mid height. So it does the Greek U+0387, which Unicode counts as the same character as ·.
- Whatever lies between two non-Latin letters on one written line stays in the font with them, unless it has a Latin letter in it. So "محمد علي" stays joined, and "דוד & שרה" reads from right to left. The two letters needn't be of the same script, and a symbol such as µ or ℹ isn't a letter of any.
- A number's marks are . , : / - and the Arabic separators, between two digits. Its unit is %, ٪, #, ° or a currency, next to a digit. It may still wrap after a hyphen. Single guillemets pair too.
- Digits in a bracket that the Hebrew or Arabic part opens, or between its words, belong to that part.
- As in a browser, flags, µ and digits such as Hindi's go from the left like Latin letters, so they split a Hebrew phrase in an English line. Arabic numbers that stand side by side follow each other leftward, in any line.
- A line grows taller or wider only for marks that may need it, judging each Arabic letter by its largest form. So a text with such marks may be a little smaller, or too long where it would fit without them.
- A letter moves along if its accent would touch the one before, as in "Vĩnh". An accent under a letter with a tail hangs below the tail.
- Whether a text fits is judged as it's written: felt-tip by the width of its letters, and the font by the room it's given.
- Saving replaces files of the same names, and removes nothing. Sheets from an earlier, larger run may remain, but print.html has only the new ones.
- Page numbers are in print.html alone, which lays them over the sheets. In the sheets' own files they'd break rule 13, since one table's size moves the next one's numbers. So an SVG that's printed by itself has no number.
- A page's number is in felt-tip at the headings' usual size, level with the key, in the bottom right corner of fronts and backs alike. It's at least 1 mm from every cut, fold and other words, and 7 mm from the paper's edge. It may shrink only past "Page 9998 of 9998".
- If a sheet's file is lost, its page is still printed, so the later numbers stay right.
- A save replaces print.html first, with a page that has no sheets and says that the save didn't finish, and saves the real page last. If it can't replace print.html, it changes no sheet.
- Two saves in one folder take turns, by a lock on the folder. On a disk without locks it saves anyway, so run one at a time there.

## Other rules for a guest list
- Each table's guests are shared over its own cards and seated as those of `-g` are, but every leftover berg is blank.
- Every berg has its table's name on its keel, below the words already there. "Friends from school" fits on any seed. A name has no room unless it fits every keel of its table, and the sheets' headings.
- A sheet's heading begins with its table and card, as in "Top table – Card 1."
- A table's ice comes from the seed and the table's name, so a table that's renamed gets other ice.
- Headings and names are tidied before they're compared, and so is the name after `--only`. So "3", " 3 " and "Table 3" are one table, and "03" is another. A table's case has to match.
- A table's files begin with its name in lower case, with one hyphen for each run of anything but letters, accents and digits, and none at its ends. Characters that can't be seen aren't accents.
- Two tables count as having the same file names if a Mac would take them for the same, as when one has é and the other has e with a separate accent.
- Row 1 is the headings even if it's blank. A later row of blank cells is skipped however many it has, but it still counts in the rows' numbers.
- Rows may also end in a lone CR, as on old Macs, if row 1 does. Otherwise a lone CR is a space.
- A list is refused for the first of these: it can't be read, it isn't UTF-8, a row is bad, it has no guests, an `--only` names no table of it, or a text can't be written. Of several unknown tables, the refusal names the one given first.
- An option with one value is refused if it's given twice, even with the same value.
