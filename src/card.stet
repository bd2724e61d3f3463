// One concertina, with everything placed on the open strip.
import random
import ./concertina { Panel, Spot }
import ./geometry { Point }
import ./ice { Ice, Stage }

pub const hole_radius = 1.2

pub data Card { ice: Ice }

pub fn design(edit rng: random.Rng) -> Card { Card { ice: ice.calve(edit rng, 6) } }

// The places on a panel that lie under these spots when the card is shut.
pub fn on_panel(panel: Panel, spots: [Spot]) -> List<Point> {
  spots.map(spot => concertina.unfold(panel, spot).point())
}

pub fn Card.window(self, stage: Stage) -> List<Point> { on_panel(stage, @ice.window(stage)) }

// The two ends of the crease that makes a berg stand.
pub fn Card.waterline(self, stage: Stage) -> List<Point> {
  peak = on_panel(stage, @ice.peak_at(stage))
  [peak[0], peak[peak.size - 1]]
}

pub fn hole(panel: Panel) -> List<Point> {
  geometry.circle(concertina.hole_in(panel).point(), hole_radius)
}
