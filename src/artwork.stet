// Draws everything that's on a card, once, for the sheets and the previews to share.
import random
import ./berg_art
import ./card { Card }
import ./concertina { Panel }
import ./finale
import ./handwriting
import ./pen { Pen }
import ./picture { Picture }
import ./scenery { Cast }

// Fronts and bergs are in the strip's coordinates. A back is as you'd see it with the strip turned
// over like a page, so its x is the negative of the strip's.
pub data PanelArt { front: Picture, back: Picture, berg: Picture }

fn draw_panel(edit rng: random.Rng, design: Card, cast: Cast, panel: Panel) -> PanelArt {
  var front = Pen(edit rng), back = Pen(edit rng), berg = Pen(edit rng)
  scenery.draw(edit front, design, cast, panel)

  // This goes over the scene, so that no doodle shows through the windows in front.
  berg_art.front_ring(edit front, design, panel)
  if panel == 0 { handwriting.write(edit front, design.title, :navy) }
  if panel == design.ice.windows {
    handwriting.write(edit front, design.message, :navy)
    center = concertina.unfold(panel, concertina.berg_center).point()
    front.at(center.x, center.y, 1.0, finale.glass)
  }

  if concertina.faces_away(panel) { berg_art.back_ring(edit back, design, panel) }
  if panel < design.ice.windows { berg_art.face(edit berg, design, panel) }
  PanelArt { front: front.picture, back: back.picture, berg: berg.picture }
}

pub fn draw(edit rng: random.Rng, design: Card) -> List<PanelArt> {
  cast = scenery.audition(edit rng)
  List.filled_by(design.ice.windows + 1, panel => draw_panel(edit rng, design, cast, panel))
}
