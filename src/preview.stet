// Pictures of the finished card, put together from the same artwork that's printed.
import ./artwork { PanelArt }
import ./card { Card }
import ./concertina { Panel }
import ./geometry { Point, Rect, point }
import ./ice { Stage }
import ./picture { Mark, Page, Picture, Placement, Stroke, rgb }

const table_color = rgb(0xd9c3a3)
const shadow_color = rgb(0xb99f7b)
const paper_color = rgb(0xffffff)

// How the open zigzag is seen: each panel is narrowed, and slopes toward you or away.
const narrowing = 0.86
const slope = 0.15

// A panel with its window and hole cut out.
fn paper_left(design: Card, panel: Panel) -> List<List<Point>> {
  var outlines: List<List<Point>> = [concertina.frame(panel).outline(), concertina.hole(panel)]
  if panel < design.ice.windows { outlines.push(design.window(panel)) }
  outlines
}

fn cut_piece(outlines: [List<Point>], art: Picture, placement: Placement) -> Mark {
  edges = outlines.map(outline => outline + [outline[0]])
  edge = Mark.stroke(Stroke { paths: edges, color: rgb(0x000000), width: 0.5, opacity: 0.3 })
  :clipped(outlines, placement, [Mark.fill(outlines[0], paper_color)] + art + [edge])
}

fn shut_layer(design: Card, art: PanelArt, panel: Panel) -> Mark {
  frame = concertina.frame(panel)
  outlines = paper_left(design, panel)
  if not concertina.faces_away(panel) {
    return cut_piece(outlines, art.front, Placement { shift: point(-frame.left, 0.0) })
  }

  from_behind = outlines.map(outline => geometry.turned_over(outline))
  cut_piece(from_behind, art.back, Placement { shift: point(frame.right, 0.0) })
}

pub fn shut(design: Card, art: [PanelArt]) -> Page {
  view = concertina.frame(0).grown(12.0)
  var picture: Picture = [:fill(view.outline(), table_color)]
  for panel, layer in reverse art { picture.push(shut_layer(design, layer, panel)) }
  Page { name: "preview-shut", view, picture }
}

fn standing(panel: Panel) -> Placement {
  frame = concertina.frame(panel)
  if concertina.faces_away(panel) {
    Placement { scale_x: narrowing, shear: -slope, shift: point(0.0, slope * frame.right) }
  } else {
    Placement { scale_x: narrowing, shear: slope, shift: point(0.0, -slope * frame.left) }
  }
}

// The stretch of thread from this panel to the next.
fn thread(panel: Panel) -> Mark {
  ends = [panel, panel + 1].map(end => standing(end).apply(concertina.hole_in(end).point()))
  :stroke(Stroke { paths: [copy ends], color: rgb(0xa3201a), width: 0.8, opacity: 1.0 })
}

// The peak stands up, and the keel lies on the table in front of it.
fn place_card(design: Card, face: Picture, stage: Stage, at: Point) -> Picture {
  center = concertina.unfold(stage, concertina.berg_center).point()
  peak = concertina.on_panel(stage, design.ice.peak_at(stage))
  keel = concertina.on_panel(stage, design.ice.keel_at(stage))
  lying = Placement { scale_y: 0.55, shift: at.minus(point(center.x, 0.55 * center.y)) }
  [
    :fill(keel.map(spot => lying.apply(spot).plus(point(1.5, 1.0))), shadow_color),
    cut_piece([keel], face, lying),
    cut_piece([peak], face, Placement { shift: at.minus(center) }),
  ]
}

pub fn open(design: Card, art: [PanelArt]) -> Page {
  windows = design.ice.windows
  length = concertina.frame(windows).right * narrowing
  view = Rect { left: 0.0, top: 0.0, right: length, bottom: 285.0 }.grown(12.0)
  var picture: Picture = [:fill(view.outline(), table_color)]

  // The thread runs behind the ridges of the zigzag, and in front of its valleys.
  for panel in 0..windows by 2 { picture.push(thread(panel)) }
  for panel, layer in art {
    picture.push(cut_piece(paper_left(design, panel), layer.front, standing(panel)))
  }

  for panel in 1..windows by 2 { picture.push(thread(panel)) }
  for stage in 0..windows {
    at = point(length * (F64(stage) + 0.5) / F64(windows), 252.0)
    picture.append(place_card(design, art[stage].berg, stage, at))
  }

  Page { name: "preview-open", view, picture }
}
