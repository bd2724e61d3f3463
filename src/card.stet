// One concertina, with everything placed on the open strip.
import random
import ./concertina { Panel, Spot }
import ./geometry { Point, Rect }
import ./ice { Ice, Stage }
import ./lettering { Lettering }
import ./seating { Seat }
import ./wedding { Refusal, Wedding }

pub const hole_radius = 1.2

// Above the window on the cover, and above the glass on the last panel.
const title_space = Rect { left: 6.0, top: 14.0, right: 122.0, bottom: 37.0 }
const message_space = Rect { left: 8.0, top: 17.0, right: 120.0, bottom: 55.0 }

// There's a name for each berg, which is none if it's spare.
pub data Card { ice: Ice, names: List<Lettering?>, title: Lettering, message: Lettering }

fn name_for(seat: Seat, occasion: Wedding) -> Text? {
  match seat {
    :guest(name) | :partner(name) => name
    :couple => occasion.couple()
    :spare => none
  }
}

// The peak is bounded by the berg's cut and its crease, so a name inside it is clear of both.
fn name_on_berg(name: Str, shape: Ice, stage: Stage) -> Lettering {
  claim if succeeds { result.is_inside(on_panel(stage, shape.peak_at(stage))) }

  lettering.fit(name, on_panel(stage, shape.peak_at(stage)), 11.0, :floor)
    else fail Refusal.too_long("the name \"{name.replace("\n", " ")}\"")
}

pub fn design(edit rng: random.Rng, occasion: Wedding, seats: [Seat]) -> Card {
  shape = ice.calve(edit rng, seats.size)
  var names = List<Lettering?>()
  for stage, seat in seats {
    names.push(name_for(seat, occasion).map(name => name_on_berg(name, shape, stage)))
  }

  title = lettering.fit(occasion.couple(), title_space.outline(), 13.0)
    else fail Refusal.too_long("the couple's pair of names")
  message = lettering.fit(occasion.message, within(shape.windows, message_space), 8.0)
    else fail Refusal.too_long("the message")
  Card { ice: shape, names, title, message }
}

// Where a part of a panel is on the strip.
pub fn within(panel: Panel, part: Rect) -> List<Point> {
  left = concertina.frame(panel).left
  Rect { ..part, left: left + part.left, right: left + part.right }.outline()
}

// The places on a panel that lie under these spots when the card is shut.
pub fn on_panel(panel: Panel, spots: [Spot]) -> List<Point> {
  spots.map(spot => concertina.unfold(panel, spot).point())
}

pub fn Card.window(self, stage: Stage) -> List<Point> { on_panel(stage, @ice.window(stage)) }

// The two ends of the crease that makes a berg stand.
pub fn Card.waterline(self, stage: Stage) -> List<Point> {
  peak = on_panel(stage, @ice.peak_at(stage))
  [peak[0], peak[peak.size - 1]]
}

pub fn hole(panel: Panel) -> List<Point> {
  geometry.circle(concertina.hole_in(panel).point(), hole_radius)
}
