// Why a lane between the corners of two shapes keeps all of their points apart.
part of clearance

spec fn Direction.fine_level(self, point: FinePoint) -> Int { @x * point.x + @y * point.y }

proof fn between_ends(across: Direction, edge: Edge, step: Int) {
  require 0 <= step <= fineness

  spec (from, to) = (across.level(edge.from), across.level(edge.to))
  claim min(from, to) * fineness <= across.fine_level(edge.at(step)) <= max(from, to) * fineness
}

proof fn between_corners(across: Direction, block: Block, point: FinePoint, level: Int) {
  require every corner in block.corners() { across.level(corner) >= level }

  claim if block.has(point) { across.fine_level(point) >= level * fineness }
}

proof fn across_lane(lane: Lane, one: FinePoint, other: FinePoint, gap: Gap) {
  require lane.is_as_wide_as(gap)
  require lane.across.fine_level(one) <= lane.near * fineness
  require lane.across.fine_level(other) >= lane.far * fineness

  claim are_apart(one, other, gap)

  spec (x, y) = (lane.across.x, lane.across.y)
  spec (across, down) = (other.x - one.x, other.y - one.y)
  spec (width, least) = ((lane.far - lane.near) * fineness, gap * fineness)
  at_least_as_long(x, y, across, down, width, least * least)
}

// This is the Cauchy-Schwarz inequality.
proof fn at_least_as_long(x: Int, y: Int, across: Int, down: Int, width: Int, least: Int) {
  require x * across + y * down >= width > 0, width * width >= least * (x * x + y * y)

  claim across * across + down * down >= least

  spec (along, aside) = (x * across + y * down, x * down - y * across)

  // This is Lagrange's identity.
  prove (x * x + y * y) * (across * across + down * down) == along * along + aside * aside
  larger_square(along, width)
  prove aside * aside >= 0
}

pub proof fn larger_square(larger: Int, smaller: Int) {
  require larger >= smaller >= 0

  claim larger * larger >= smaller * smaller
}
