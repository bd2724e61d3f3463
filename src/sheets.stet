// Divides a card among sheets of paper, two panels to a sheet, and marks where to cut and fold.
import ./artwork { PanelArt }
import ./card { Card }
import ./concertina { Panel }
import ./geometry { Point, Rect, point }
import ./picture { Mark, Page, Picture, cut_round }

// Both are used sideways.
pub table Paper | width: F64 | height: F64 {
  a4            | 297.0      | 210.0
  letter        | 279.4      | 215.9
}

// The tab at the end of a sheet is glued behind the next sheet's first panel.
const tab_width = 10.0

// Centers two panels and a tab on the paper.
fn view(first: Panel, paper: Paper) -> Rect {
  frame = concertina.frame(first)
  left = frame.left + frame.width() + (tab_width - paper.width) / 2.0
  top = (frame.height() - paper.height) / 2.0
  Rect { left, top, right: left + paper.width, bottom: top + paper.height }
}

fn right_edge(panel: Panel) -> List<Point> { concertina.frame(panel).outline()[1..3] }

// The guides around and between a sheet's two panels.
fn pair_guides(first: Panel) -> Picture {
  pair = Rect { ..concertina.frame(first), right: concertina.frame(first + 1).right }
  outline = [
    point(pair.left, pair.top),
    point(pair.right, pair.top),
    point(pair.right + tab_width, pair.top + tab_width),
    point(pair.right + tab_width, pair.bottom - tab_width),
    point(pair.right, pair.bottom),
    point(pair.left, pair.bottom),
  ]
  [:guide(:mountain, right_edge(first)), :guide(:valley, right_edge(first + 1)), cut_round(outline)]
}

fn panel_guides(design: Card, panel: Panel) -> Picture {
  var guides: Picture = [cut_round(card.hole(panel))]
  if panel < design.ice.windows {
    guides.push(:guide(:valley, design.waterline(panel)))
    guides.push(cut_round(design.window(panel)))
  }

  guides
}

fn pair_front(design: Card, art: [PanelArt], first: Panel) -> Picture {
  art[first..first + 2].flat_map(panel => panel.front + panel.berg)
    + panel_guides(design, first)
    + panel_guides(design, first + 1)
    + pair_guides(first)
}

fn last_front(design: Card, art: [PanelArt]) -> Picture {
  last = design.ice.windows
  art[last].front + panel_guides(design, last) + [cut_round(concertina.frame(last).outline())]
}

// The pages in the order that they're printed. The last sheet has nothing on its back.
pub fn pages(design: Card, art: [PanelArt], paper: Paper) -> List<Page> {
  var all = List<Page>()
  for first in 0..=design.ice.windows by 2 {
    sheet = "sheet-{first / 2 + 1}"
    front = view(first, paper)
    is_last = first == design.ice.windows
    picture = if is_last { last_front(design, art) } else { pair_front(design, art, first) }
    all.push(Page { name: "{sheet}-front", view: front, picture })
    if not is_last {
      back = Rect { ..front, left: -front.right, right: -front.left }
      all.push(Page { name: "{sheet}-back", view: back, picture: art[first + 1].back })
    }
  }

  all
}
