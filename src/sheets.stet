// Divides a card among sheets of paper, two panels to a sheet, and marks where to cut and fold.
import ./artwork { PanelArt }
import ./card { Card }
import ./concertina { Panel }
import ./geometry { Point, Rect, point }
import ./picture { Mark, Page, Picture, cut_round }
import ./sheet_text
import ./wedding { Refusal }

// Both are used sideways.
pub table Paper | width: F64 | height: F64 {
  a4            | 297.0      | 210.0
  letter        | 279.4      | 215.9
}

// The tab at the end of a sheet is glued behind the next sheet's first panel.
const tab_width = 10.0

// Centers two panels and a tab on the paper.
fn view(first: Panel, paper: Paper) -> Rect {
  frame = concertina.frame(first)
  left = frame.left + frame.width() + (tab_width - paper.width) / 2.0
  top = (frame.height() - paper.height) / 2.0
  Rect { left, top, right: left + paper.width, bottom: top + paper.height }
}

fn right_edge(panel: Panel) -> List<Point> { concertina.frame(panel).outline()[1..3] }

// Where a sheet's two panels are on the strip.
fn pair_frame(first: Panel) -> Rect {
  frame = concertina.frame(first)
  Rect { ..frame, right: frame.right + frame.width() }
}

// The guides around and between a sheet's two panels.
fn pair_guides(first: Panel) -> Picture {
  pair = pair_frame(first)
  outline = [
    point(pair.left, pair.top),
    point(pair.right, pair.top),
    point(pair.right + tab_width, pair.top + tab_width),
    point(pair.right + tab_width, pair.bottom - tab_width),
    point(pair.right, pair.bottom),
    point(pair.left, pair.bottom),
  ]
  [:guide(:mountain, right_edge(first)), :guide(:valley, right_edge(first + 1)), cut_round(outline)]
}

fn panel_guides(design: Card, panel: Panel) -> Picture {
  var guides: Picture = [cut_round(concertina.hole(panel))]
  if panel < design.ice.windows {
    guides.push(:guide(:valley, design.waterline(panel)))
    guides.push(cut_round(design.window(panel)))
  }

  guides
}

fn pair_front(design: Card, art: [PanelArt], first: Panel) -> Picture {
  pair = pair_frame(first)
  art[first..first + 2].flat_map(panel => panel.front + panel.berg)
    + sheet_text.glue_tab(Rect { ..pair, left: pair.right + 1.0, right: pair.right + tab_width })
    + panel_guides(design, first)
    + panel_guides(design, first + 1)
    + pair_guides(first)
}

// The wedding has a sheet to itself, which leaves room for the instructions.
fn last_front(design: Card, art: [PanelArt]) -> Picture {
  last = design.ice.windows
  frame = concertina.frame(last)
  beside = Rect { ..frame, left: frame.right + 10.0, right: pair_frame(last).right + 6.0 }

  // It's the length of the strip, and some more for the knots.
  thread_cm = (last * concertina.panel_width / 10_000 + 20).round_up(10)
  art[last].front
    + sheet_text.instructions(beside, thread_cm)
    + panel_guides(design, last)
    + [cut_round(frame.outline())]
}

// The program's own words always fit, but a table's name with a stack of accents can be too tall.
fn heading(design: Card, text: Str, strip: Rect) -> Picture {
  sheet_text.heading(design.table_name?.text, text, strip) else {
    name = design.table_name?.text else panic("a heading without a table's name has room")
    fail Refusal.too_long("the table's name \"{name}\"", :no_advice)
  }
}

// Where a page's number goes, from the top left corner of the paper. It's level with the key, and
// the same on both sides, since the strip is as high on the back as on the front.
fn number_corner(paper: Paper) -> Rect {
  // It's at least 1 mm below every panel, on whichever sheet, and 7 mm inside the paper's edges.
  claim every panel: Panel {
    view(panel, paper).top + result.top >= concertina.frame(panel).bottom + 1.0
  }

  claim 7.0 <= result.left < result.right <= paper.width - 7.0
  claim 7.0 <= result.top < result.bottom <= paper.height - 7.0

  cut = (paper.height + concertina.frame(0).height()) / 2.0
  Rect { left: paper.width - 64.0, top: cut + 3.0, right: paper.width - 7.0, bottom: cut + 11.0 }
}

// A page with nothing but its number, to lay over either side of any sheet.
pub fn page_number(number: Int, count: Int, paper: Paper) -> Page {
  Page {
    name: "page-{number}",
    view: Rect { left: 0.0, top: 0.0, right: paper.width, bottom: paper.height },
    picture: sheet_text.page_number(number, count, number_corner(paper)),
  }
}

// The front and back of each sheet, in the order that they're printed. `card_number` tells one
// card's sheets from another's.
pub fn pages(design: Card, art: [PanelArt], paper: Paper, card_number: Int? = none) -> List<Page> {
  var all = List<Page>()
  last = design.ice.windows
  label = if card_number is some(known) { "Card {known}. " } else { "" }
  for first in 0..=last by 2 {
    number = first / 2 + 1
    title = "{label}Sheet {number} of {last / 2 + 1}"
    pair = pair_frame(first)
    front = if first == last { last_front(design, art) } else { pair_front(design, art, first) }
    back = if first == last { art[last].back } else { art[first + 1].back }
    all.push(Page {
      name: "sheet-{number}-front",
      view: view(first, paper),
      picture: front
        + heading(design, "{title}. Print at 100% on both sides, flipping on the short edge.", pair)
        + sheet_text.key(pair),
    })

    all.push(Page {
      name: "sheet-{number}-back",
      view: view(first, paper).turned_over(),
      picture: back
        + heading(design, "{title}, back. Cut from the other side.", pair.turned_over()),
    })
  }

  all
}
