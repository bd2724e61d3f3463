# Notes

## Rules that must always hold
1. When I shut the card, each window lies inside the one before, and I see one blue berg with the whole glass in the middle.
2. When I shut the card, one needle goes straight through all the thread holes.
3. Every berg that I cut out stands by itself.
4. No cut or crease crosses a name, a person's or a table's, in felt-tip or in a font.
5. Every guest gets exactly one berg, and every berg is a place card. If the guest is in my list, it's on a card of their own table, with that table's name on it.
6. I can tell a cut from a fold, even on a black and white print.
7. The same names and seed give me the same card again, and another seed gives me other ice.
8. A letter that the felt-tip knows is always in felt-tip, whatever else is on its line.
9. Every character that I typed is written once, whole and in its order, and none on top of another.
10. A guest's name is refused as too long only if no seating of that card's guests fits, however its lines are broken.
11. Invisible marks of direction (U+061C, U+200E, U+200F, U+202A to U+202E, U+2066 to U+2069) never change my card, even if one asks for another order.
12. print.html never shows sheets from two different runs. On a disk without locks, that's if I save one at a time.
13. Changing, adding, removing or moving one table never changes another table's files.
14. The number on a page is the one that I type in the print dialog to print that page again.
15. No page number ends up on the finished card or on a berg.
16. No table that I ask for is left out without a refusal.

## Other rules

### The card and its seating
- At least one guest and a message are needed. The seed is 1 unless you give one. An option with one value is refused if it's given twice, even with the same value.
- The last panel has no window, since the glass is drawn on it. A card with eight bergs has a longer sea.
- With `-g`, each card has its own bergs for the couple if there's room. If one berg is left over, they share it, and if two are, they get one each.
- A blank berg has a line to write on. Two guests may have the same name.
- Guests who have to change bergs may take a blank one, and longer names still get the largest that they can. The ice stays as it is.
- Lines are as even as they can be, and uneven ones are a last resort. A name only gets them if no seating gives every name even lines, so it may move off a berg that has room for uneven ones.

### Refusals
- A text is refused if it's blank, has control characters, or would need capitals under 2.2 mm high. A text with nothing but characters that can't be seen is blank. Nothing is saved after a refusal.
- Whether a text fits is judged as it's written: felt-tip by the width of its letters, and the font by the room it's given. A name that only just fits may fit on one seed's ice and not on another's.
- If no seating fits, the refusal names the first guest, from the longest name down, who can't be seated with those before, and suggests a shorter name or another seed.
- If a guest's name is blank or unprintable, the refusal gives the number of the first such guest, as in "guest 2", counting over the whole wedding.
- A list is refused for the first of these: it can't be read, it isn't UTF-8, a row is bad, it has no guests, an `--only` names no table of it, or a text can't be written. Of several unknown tables, the refusal names the one given first.

### Lettering
- Words aren't split, except at a hyphen, after an emoji, or in Chinese and Japanese, which can break between any two characters.
- A message keeps its line breaks, of any kind, but not its blank lines.
- Characters that can't be seen, such as soft hyphens, are left out, unless they shape an emoji or another script.
- The middle dots that the felt-tip writes are · (U+00B7), U+2027, U+2219, U+22C5 and the Greek U+0387, which Unicode counts as the same character as ·.
- Whatever lies between two non-Latin letters on one written line stays in the font with them, unless it has a Latin letter in it. So "محمد علي" stays joined, and "דוד & שרה" reads from right to left. The two letters needn't be of the same script, and a symbol such as µ or ℹ isn't a letter of any.
- A number's marks are . , : / - and the Arabic separators, between two digits. A middle dot isn't one, so the date in "שלום 12·06 עולם" reads from the right. A number's unit is %, ٪, #, ° or a currency, next to a digit. It may still wrap after a hyphen.
- Single guillemets pair, as double ones do. Digits in a bracket that the Hebrew or Arabic part opens, or between its words, belong to that part.
- As in a browser, flags, µ and digits such as Hindi's go from the left like Latin letters, so they split a Hebrew phrase in an English line. Arabic numbers that stand side by side follow each other leftward, in any line.
- A line grows taller or wider only for marks that may need it, judging each Arabic letter by its largest form. So a text with such marks may be a little smaller, or too long where it would fit without them.
- A letter moves along if its accent would touch the one before, as in "Vĩnh". An accent under a letter with a tail hangs below the tail.

### Guest lists
- Row 1 is the headings even if it's blank. A later row of blank cells is skipped however many it has, but it still counts in the rows' numbers.
- Rows may also end in a lone CR, as on old Macs, if row 1 does. Otherwise a lone CR is a space.
- Headings and names are tidied before they're compared, and so is the name after `--only`. So "3", " 3 " and "Table 3" are one table, and "03" is another. A table's case has to match.
- A table's name goes below the words that are already on each keel, and a sheet's heading begins with its table and card, as in "Top table – Card 1." The name has no room unless it fits every keel of its table, and the sheets' headings. "Friends from school" fits on any seed.
- A table's ice comes from the seed and the table's name, so a table that's renamed gets other ice.
- A table's files begin with its name in lower case, with one hyphen for each run of anything but letters, accents and digits, and none at its ends. Characters that can't be seen aren't accents.
- Two tables count as having the same file names if a Mac would take them for the same, as when one has é and the other has e with a separate accent.

### Saving and page numbers
- Saving replaces files of the same names, and removes nothing. It replaces print.html first, with the page that says that the save didn't finish, and saves the real page last. If it can't replace print.html, it changes no sheet.
- Two saves in one folder take turns, by a lock on the folder. On a disk without locks it saves anyway.
- A page's number is in felt-tip at the headings' usual size, level with the key, on fronts and backs alike. It may shrink only past "Page 9998 of 9998". print.html lays it over the sheet, since in the sheet's own file it would break rule 13.
