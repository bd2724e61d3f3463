// What's inside a window. A window is a fan of wedges, one from the berg's center to each side.
import ./clearance { Edge, side }
import ./concertina { Spot, berg_center }

pub type Turn = Int where -50_000_000_000 <= it <= 50_000_000_000

// It's positive if the way from `from` to `to` bends clockwise to reach `next`.
pub fn turn(from: Spot, to: Spot, next: Spot) -> Turn {
  (to.x - from.x) * (next.y - from.y) - (to.y - from.y) * (next.x - from.x)
}

fn runs_clockwise(edge: Edge) -> Bool { turn(berg_center, edge.from, edge.to) > 0 }

pub fn is_in_wedge(edge: Edge, spot: Spot) -> Bool {
  runs_clockwise(edge)
    and turn(berg_center, edge.from, spot) >= 0
    and turn(edge.from, edge.to, spot) >= 0
    and turn(edge.to, berg_center, spot) >= 0
}

// No side doubles back, so the wedges make up just what the outline encloses.
pub fn is_fan(outline: [Spot]) -> Bool {
  every i in 0..outline.size { runs_clockwise(side(outline, i)) }
}

pub fn shows(outline: [Spot], spot: Spot) -> Bool {
  any i in 0..outline.size { is_in_wedge(side(outline, i), spot) }
}
