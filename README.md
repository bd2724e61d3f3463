# An Iceberg for the Wedding

Draws a folding card, in wobbly felt-tip, in which a towed iceberg dwindles to one ice cube. Shut,
its windows stack into one deep blue berg, with a glass and two straws at the bottom. Open, the
voyage stands along a table, with a real thread for a tow rope. Each berg that you cut out folds
into a guest's place card.

    stet build -o tmp/iceberg
    tmp/iceberg Marisol Tobias -g "Great Aunt Wilhelmina" -g Zoë -g Kwame -g Peggy \
      -m "We set out with rather more ice than this." --seed 7 --out tmp/card

Another `--seed` gives other ice and moves the well-wishers about. The paper is A4, unless you add
`--paper letter`. It saves these, and lists them:

| File | What it is |
|-|-|
| `print.html` | All the sheets in order. Open it in a browser to print |
| `sheet-N-front.svg`, `sheet-N-back.svg` | The four or five sheets, at their true size |
| `preview-shut.svg`, `preview-open.svg` | How the finished card and the place cards look |

Print on thin card at 100%, on both sides, flipping on the short edge. If your printer only does one
side, color the backs blue around the windows by hand. Solid pink lines are cuts, and broken black
ones are folds. The last sheet has the instructions. You'll need a craft knife, glue, a needle,
thread and two buttons.

It exits with 1 if a name or the message can't be written, 2 for a wrong option, and 3 if it can't
save.

## How sure it is

**Proved**
- The place chosen for each panel's thread hole lands on the same spot when the strip is folded. So
  does any other spot that's placed through the same function, as the windows' corners are.
- Sharing guests among cards loses and repeats nobody, and each card's seating plan has each of its
  guests as often as you named them. Writing that plan on the bergs is only tested.
- The choice between felt-tip and font never gives the font a Latin letter that the felt-tip knows,
  whatever else is on the line. Telling which letters those are, and drawing them, is only tested.

**Checked on every run.** The functions that shape the ice and fit a name are proved to return only
what passes these checks. The checks themselves are only tested.
- Each window is at least 1.5 mm inside the one before, and the tiniest leaves room for the glass.
- Each berg's center of mass is over its foot, however far it's folded.
- The space taken by a name on a berg is at least 1.2 mm from that berg's cut and crease.

**Only tested,** mostly by reading the SVG back and folding it on generated seeds
- The printed windows nest, the printed holes line up, and the printed bergs balance.
- No cut or crease comes within 1 mm of any words, and each guest is on one berg.
- Each character of a line is written once and in its order. Digits and marks that the felt-tip
  knows are in felt-tip too, except between letters of a non-Latin script, which stay whole.
- No felt-tip letter touches a character in the font.
- The windows show blue, even if the backs print a few millimetres off, and the glass fits its room.
- Cuts and folds have different dashes, and the same seed draws the same card.

No card has been made from real paper yet.
