// Whether a berg stands, in exact arithmetic. Seen from above, its center of mass has to be over
// the part that lies on the table, however far its peak leans.
part proofs/balance

import ./clearance { Edge, side }
import ./concertina { Spot, berg_center }
import ./window

// The place that's `x / scale` across and `y / scale` down from the berg's center.
pub spec data Ratio { x: Int, y: Int, scale: Int }

// A wedge weighs as much as its area, and balances at the average of its three corners.
spec fn wedge(edge: Edge) -> Ratio {
  weight = window.turn(berg_center, edge.from, edge.to)
  Ratio {
    x: weight * (edge.from.x + edge.to.x - 2 * berg_center.x),
    y: weight * (edge.from.y + edge.to.y - 2 * berg_center.y),
    scale: 3 * weight,
  }
}

// Where the first `count` wedges of a flat part balance.
spec fn wedges(part: [Spot], count: Int) -> Ratio {
  if count <= 0 or count > part.size { return Ratio { x: 0, y: 0, scale: 0 } }
  (rest, last) = (wedges(part, count - 1), wedge(side(part, count - 1)))
  Ratio { x: rest.x + last.x, y: rest.y + last.y, scale: rest.scale + last.scale }
}

// `lean` is how many thousandths of the peak's height you see from above. It's 1000 when the berg
// lies flat open, 0 when the peak is upright, and -1000 when it's folded shut.
spec fn center_of_mass(peak: Ratio, keel: Ratio, lean: Int) -> Ratio {
  Ratio {
    x: 1000 * (peak.x + keel.x),
    y: lean * peak.y + 1000 * keel.y,
    scale: 1000 * (peak.scale + keel.scale),
  }
}

// How far the place is to the right of someone who walks along the edge, multiplied by the edge's
// length and the place's scale.
spec fn inward(edge: Edge, place: Ratio) -> Int {
  (edge.to.x - edge.from.x) * (place.y - (edge.from.y - berg_center.y) * place.scale)
    - (edge.to.y - edge.from.y) * (place.x - (edge.from.x - berg_center.x) * place.scale)
}

// Whether it's at least 1.5 mm to the right.
spec fn is_well_within(edge: Edge, place: Ratio) -> Bool {
  (across, down) = (edge.to.x - edge.from.x, edge.to.y - edge.from.y)
  (distance, least) = (inward(edge, place), 1500 * place.scale)
  least > 0
    and distance >= 0
    and distance * distance >= least * least * (across * across + down * down)
}

spec fn cannot_tip_over(edge: Edge, peak: Ratio, keel: Ratio) -> Bool {
  opaque
  edge.from != edge.to
    and every lean in -1000..=1000 { is_well_within(edge, center_of_mass(peak, keel, lean)) }
}

// The weight is over a triangle between the ends of the crease and another corner of the keel.
pub spec fn is_steady(peak: [Spot], keel: [Spot]) -> Bool {
  opaque
  (above, below) = (wedges(peak, peak.size), wedges(keel, keel.size))
  any toe in keel {
    foot = [keel[0], toe, keel[keel.size - 1]]
    every i in 0..3 { cannot_tip_over(side(foot, i), above, below) }
  }
}

const least_margin = 1500

// These only show that the sums can't overflow. No wedge on a panel adds more than `heaviest`.
const most_corners = 32
const heaviest = 10_000_000_000_000_000

// Twice a part's area, and its moments about the berg's center.
data Mass { weight: Total, x: Total, y: Total }
type Total = Int where -most_corners * heaviest <= it <= most_corners * heaviest
type Arm = Int where -200_000 <= it <= 200_000

spec fn Mass.is_within(self, limit: Int) -> Bool {
  -limit <= @weight <= limit and -limit <= @x <= limit and -limit <= @y <= limit
}

spec fn Mass.ratio(self) -> Ratio { Ratio { x: @x, y: @y, scale: 3 * @weight } }

fn weigh_wedge(edge: Edge) -> Mass {
  claim result.ratio() == wedge(edge)
  claim result.is_within(heaviest)
  claim never panics

  weight = window.turn(berg_center, edge.from, edge.to)
  x: Arm = edge.from.x - berg_center.x + edge.to.x - berg_center.x
  y: Arm = edge.from.y - berg_center.y + edge.to.y - berg_center.y
  Mass { weight, x: weight * x, y: weight * y }
}

fn weigh(part: [Spot]) -> Mass {
  require part.size <= most_corners
  claim result.ratio() == wedges(part, part.size)
  claim never panics

  var mass = Mass { weight: 0, x: 0, y: 0 }
  for i in 0..part.size {
    invariant mass.is_within(i * heaviest)

    piece = weigh_wedge(side(part, i))
    mass = Mass { weight: mass.weight + piece.weight, x: mass.x + piece.x, y: mass.y + piece.y }
  }

  mass
}

// The center of mass moves in a straight line as the peak swings from flat open to flat shut, so
// it's enough to try those two. A sloping edge is taken to be longer than it is, which saves a
// square root and only asks for more room.
fn holds(edge: Edge, peak: Mass, keel: Mass) -> Bool {
  claim if result { cannot_tip_over(edge, peak.ratio(), keel.ratio()) }

  (across, down) = (i128(edge.to.x - edge.from.x), i128(edge.to.y - edge.from.y))
  scale = 3 * i128(peak.weight + keel.weight)
  x = peak.x + keel.x - (edge.from.x - berg_center.x) * scale
  y = keel.y - (edge.from.y - berg_center.y) * scale
  least = least_margin * scale * (across.abs() + down.abs())
  open = across * (y + peak.y) - down * x
  shut = across * (y - peak.y) - down * x
  if least <= 0 or open < least or shut < least { return false }
  proof between_open_and_shut(edge, peak.ratio(), keel.ratio(), open, shut)
  true
}

// Both parts run clockwise from one end of the crease to the other.
pub fn stands(peak: [Spot], keel: [Spot]) -> Bool {
  require peak.size <= most_corners, keel.size <= most_corners
  claim if result { is_steady(peak, keel) }
  claim never panics
  claim terminates

  toe = keel.max_by(corner => corner.y) else return false
  foot = [keel[0], toe, keel[keel.size - 1]]
  (above, below) = (weigh(peak), weigh(keel))
  every i in 0..3 { holds(side(foot, i), above, below) }
}
