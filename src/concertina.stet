// The measurements of the card, and where things go on the open strip so that they meet when it's
// shut. Lengths here are whole micrometres, so that "meet" is exact.
import ./geometry { Point, Rect, point }

pub const panel_width = 128_000
pub const panel_height = 174_000
pub const most_windows = 8

// Panels count from the cover. The one after the last window shows the wedding.
pub type Panel = Int where 0 <= it <= most_windows

// A place on the shut card, from the top left corner of its cover.
pub data Spot { x: Int, y: Int } where 0 <= x <= panel_width and 0 <= y <= panel_height

// A place on the open strip, from the same corner.
pub data StripSpot { x: Int, y: Int }

// The middle of every berg's waterline. It's left of center, to leave room for the tug.
pub const berg_center = Spot { x: 50_000, y: 94_000 }
pub const thread_hole = Spot { x: 98_000, y: 86_000 }
pub const hole_radius = 1200

// Whether the panel's printed side faces away from you when the card is shut.
pub fn faces_away(panel: Panel) -> Bool { panel % 2 == 1 }

// Where `x` on the strip ends up, when each crease from this one back to the first is folded in
// turn.
spec fn folded(x: Int, crease: Int) -> Int {
  if crease <= 0 { return x }
  at = crease * panel_width
  folded(if x > at { 2 * at - x } else { x }, crease - 1)
}

// The place on a panel that lies under `spot` when the card is shut.
pub fn unfold(panel: Panel, spot: Spot) -> StripSpot {
  claim panel * panel_width <= result.x <= (panel + 1) * panel_width
  claim folded(result.x, most_windows) == spot.x and result.y == spot.y

  across = if faces_away(panel) { panel_width - spot.x } else { spot.x }
  StripSpot { x: panel * panel_width + across, y: spot.y }
}

pub fn hole_in(panel: Panel) -> StripSpot {
  // One needle goes through the holes of all the panels.
  claim panel * panel_width < result.x < (panel + 1) * panel_width
  claim folded(result.x, most_windows) == thread_hole.x and result.y == thread_hole.y

  unfold(panel, thread_hole)
}

pub fn millimetres(micrometres: Int) -> F64 { F64(micrometres) / 1000.0 }
pub fn Spot.point(self) -> Point { point(millimetres(@x), millimetres(@y)) }
pub fn StripSpot.point(self) -> Point { point(millimetres(@x), millimetres(@y)) }

// The panel's place on the strip, in millimetres.
pub fn frame(panel: Panel) -> Rect {
  Rect {
    left: millimetres(panel * panel_width),
    top: 0.0,
    right: millimetres((panel + 1) * panel_width),
    bottom: millimetres(panel_height),
  }
}

test "holes are mirrored across each crease" {
  expect [0, 1, 2].map(panel => hole_in(panel).x) == [98_000, 158_000, 354_000]
}

// Where a part of a panel is on the strip.
pub fn within(panel: Panel, part: Rect) -> List<Point> {
  left = frame(panel).left
  Rect { ..part, left: left + part.left, right: left + part.right }.outline()
}

// The places on a panel that lie under these spots when the card is shut.
pub fn on_panel(panel: Panel, spots: [Spot]) -> List<Point> {
  spots.map(spot => unfold(panel, spot).point())
}

pub fn hole(panel: Panel) -> List<Point> {
  geometry.circle(hole_in(panel).point(), millimetres(hole_radius))
}
