// Colors the bergs, and the blue around the windows that adds up to one berg when the card is shut.
import ./card { Card }
import ./concertina { Panel, berg_center }
import ./geometry { Point, grown, point }
import ./ice { Stage }
import ./handwriting
import ./keel_layout
import ./pen { Ink, Pen, wobble }
import ./picture { Color, rgb }

// How far the blue runs on under the panel above. The back has more, since printers seldom line
// the two sides of a sheet up.
const front_bleed = 2.0
const back_bleed = 5.0

fn depth_color(design: Card, panel: Panel) -> Color {
  rgb(0x2aa2ff).blend(rgb(0x001489), F64(panel) / F64(design.ice.windows))
}

// What the window in front leaves uncovered of this panel. The cover just has a rim.
fn uncovered(design: Card, panel: Panel) -> List<Point> {
  concertina.on_panel(panel, design.ice.window(max(panel - 1, 0)))
}

// On the open card, this is the ghost of the ice that has melted since the last panel.
pub fn front_ring(edit pen: Pen, design: Card, panel: Panel) {
  ring = grown(uncovered(design, panel), front_bleed)
  pen.color_in(ring, if panel == 0 { Ink.frost.color() } else { depth_color(design, panel) }, 1.8)
  pen.lines([ring + [ring[0]]], Ink.navy.color(), 1.3)
}

pub fn back_ring(edit pen: Pen, design: Card, panel: Panel) {
  patch = grown(geometry.without_dents(uncovered(design, panel)), back_bleed)
  pen.color_in(geometry.turned_over(patch), depth_color(design, panel), 1.8, slant: 0.6)
}

// Shading that could stray over the cut is left out, since it would stay behind on the blue.
fn stays_on(berg: [Point], shading: [Point], nib: F64) -> Bool {
  geometry.encloses(berg, shading, nib * wobble)
}

// The piece that's cut out: a white peak with a name on it, and a pale blue keel.
pub fn face(edit pen: Pen, design: Card, stage: Stage) {
  center = concertina.unfold(stage, berg_center).point()
  window = design.window(stage)
  keel = concertina.on_panel(stage, design.ice.keel_at(stage))
  peak = concertina.on_panel(stage, design.ice.peak_at(stage))
  pen.picture.push(:fill(window, Ink.white.color()))
  pen.color_in(grown(keel, -0.6), Ink.sky.color(), 1.6, slant: 0.5)

  inner = grown(window, -1.0)
  for i in 1..peak.size - 2 by 2 {
    foot = peak[i].toward(point(peak[i].x, center.y), pen.between(0.4, 0.6))
    facet: List<Point> = [inner[i], inner[i + 1], foot]
    if stays_on(window, facet, 1.2) { pen.color_in(facet, Ink.frost.color(), 1.2) }
  }

  for i in 2..keel.size - 2 by 2 {
    bend = keel[i].toward(center, 0.2).plus(point(pen.between(-2.0, 2.0), 0.0))
    crack = [keel[i].toward(center, 0.05), bend, bend.toward(point(bend.x, center.y), 0.2)]
    if stays_on(window, crack, 1.0) { pen.lines([crack], Ink.white.color(), 1.0) }
  }

  pen.lines([inner + [inner[0]]], Ink.blue.color(), 1.1)
  alibi = keel_layout.alibi_on(design.ice, stage, has_table: design.table_name is not none)
  handwriting.write(edit pen, alibi, :navy)
  if design.table_name is some(name) { handwriting.write(edit pen, name.on_keels[stage], :navy) }
  if design.names[stage] is some(name) {
    handwriting.write(edit pen, name, :navy)
  } else {
    rule = [point(center.x - 13.0, center.y - 3.5), point(center.x + 13.0, center.y - 3.5)]
    pen.lines([rule], Ink.blue.color(), 0.8)
  }
}
