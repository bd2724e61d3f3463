// Checks in exact arithmetic that things on the shut card keep their distance. Each check claims
// what its answer means for every point, and not just for the corners that it looks at.
part proofs/clearance

import ./concertina { Spot }

// A straight cut or crease.
pub data Edge { from: Spot, to: Spot }

// A solid rectangle.
pub data Block { top_left: Spot, bottom_right: Spot }
  where top_left.x <= bottom_right.x and top_left.y <= bottom_right.y

// In micrometres, like a Spot.
pub type Gap = Int where 0 < it <= 10_000

// An outline's last corner is joined to its first.
pub fn side(outline: [Spot], index: Int) -> Edge {
  require 0 <= index < outline.size

  Edge { from: outline[index], to: outline[if index + 1 < outline.size { index + 1 } else { 0 }] }
}

// Claims are about points that are this much finer than a micrometre.
pub const fineness = 1_000_000

pub spec data FinePoint { x: Int, y: Int }

// The point that's `step` millionths of the way along.
pub spec fn Edge.at(self, step: Int) -> FinePoint {
  FinePoint {
    x: @from.x * (fineness - step) + @to.x * step,
    y: @from.y * (fineness - step) + @to.y * step,
  }
}

pub spec fn Block.has(self, point: FinePoint) -> Bool {
  @top_left.x * fineness <= point.x <= @bottom_right.x * fineness
    and @top_left.y * fineness <= point.y <= @bottom_right.y * fineness
}

pub spec fn are_apart(one: FinePoint, other: FinePoint, gap: Int) -> Bool {
  (across, down, least) = (other.x - one.x, other.y - one.y, gap * fineness)
  across * across + down * down >= least * least
}

pub spec fn Edge.stays_off_edge(self, other: Edge, gap: Int) -> Bool {
  opaque
  every step in 0..=fineness {
    every other_step in 0..=fineness { are_apart(@at(step), other.at(other_step), gap) }
  }
}

pub spec fn Edge.stays_off_block(self, block: Block, gap: Int) -> Bool {
  opaque
  every step in 0..=fineness {
    every x: Int {
      every y: Int {
        if block.has(FinePoint { x, y }) { are_apart(@at(step), FinePoint { x, y }, gap) }
      }
    }
  }
}

pub spec fn stays_off_outline(outline: [Spot], other: [Spot], gap: Int) -> Bool {
  every i in 0..outline.size {
    every j in 0..other.size { side(outline, i).stays_off_edge(side(other, j), gap) }
  }
}

pub spec fn stays_off_block(outline: [Spot], block: Block, gap: Int) -> Bool {
  every i in 0..outline.size { side(outline, i).stays_off_block(block, gap) }
}

data Direction { x: Reach, y: Reach }
type Reach = Int where -200_000 <= it <= 200_000
type Level = Int where -100_000_000_000 <= it <= 100_000_000_000

fn toward(from: Spot, to: Spot) -> Direction { Direction { x: to.x - from.x, y: to.y - from.y } }
fn square_to(from: Spot, to: Spot) -> Direction { Direction { x: to.y - from.y, y: from.x - to.x } }

// How far a spot is in this direction, multiplied by the direction's length.
fn Direction.level(self, spot: Spot) -> Level { @x * spot.x + @y * spot.y }

// An endless straight strip, between two levels.
data Lane { across: Direction, near: Level, far: Level }

fn Lane.is_as_wide_as(self, gap: Gap) -> Bool {
  width = i128(@far - @near)
  width > 0 and width * width >= i128(gap * gap) * (@across.x * @across.x + @across.y * @across.y)
}

// The widest lane that has `near` on one side and `far` on the other, if it's wide enough.
fn lane_across(across: Direction, near: [Spot], far: [Spot], gap: Gap) -> Lane? {
  claim if result is some(lane) { lane.divides(near, far, gap) }

  var lane = Lane {
    across,
    near: across.level(try near.first()),
    far: across.level(try far.first()),
  }

  for spot in near { lane.near = max(lane.near, across.level(spot)) }
  for spot in far { lane.far = min(lane.far, across.level(spot)) }
  if lane.is_as_wide_as(gap) { lane } else { none }
}

spec fn Lane.divides(self, near: [Spot], far: [Spot], gap: Gap) -> Bool {
  @is_as_wide_as(gap)
    and every spot in near { @across.level(spot) <= @near }
    and every spot in far { @across.level(spot) >= @far }
}

// The shortest way between two convex shapes runs from corner to corner, or square to a side. So
// if they're far enough apart, one of those directions crosses a lane.
fn lane_between(near: [Spot], far: [Spot], gap: Gap) -> Lane? {
  claim if result is some(lane) { lane.divides(near, far, gap) }

  for from in near {
    for to in far {
      if lane_across(toward(from, to), near, far, gap) is some(lane) { return lane }
    }
  }

  for shape in [near, far] {
    for from in shape {
      for to in shape {
        if lane_across(square_to(from, to), near, far, gap) is some(lane) { return lane }
      }
    }
  }

  none
}

pub fn Edge.clears_edge(self, other: Edge, gap: Gap) -> Bool {
  claim if result { @stays_off_edge(other, gap) }

  lane = lane_between([@from, @to], [other.from, other.to], gap) else return false
  prove every step in 0..=fineness {
    every other_step in 0..=fineness { are_apart(@at(step), other.at(other_step), gap) }
  } by {
    // Each edge stays on the side of the lane that its ends are on.
    between_ends(lane.across, self, step)
    between_ends(lane.across, other, other_step)
    across_lane(lane, @at(step), other.at(other_step), gap)
  }

  true
}

fn Block.corners(self) -> [Spot; 4] {
  [
    @top_left,
    Spot { x: @bottom_right.x, y: @top_left.y },
    @bottom_right,
    Spot { x: @top_left.x, y: @bottom_right.y },
  ]
}

pub fn Edge.clears_block(self, block: Block, gap: Gap) -> Bool {
  claim if result { @stays_off_block(block, gap) }

  lane = lane_between([@from, @to], block.corners(), gap) else return false
  prove every step in 0..=fineness {
    every x: Int {
      every y: Int {
        if block.has(FinePoint { x, y }) { are_apart(@at(step), FinePoint { x, y }, gap) }
      }
    }
  } by {
    between_ends(lane.across, self, step)
    between_corners(lane.across, block, FinePoint { x, y }, lane.far)
    across_lane(lane, @at(step), FinePoint { x, y }, gap)
  }

  true
}

pub fn clears_outline(outline: [Spot], other: [Spot], gap: Gap) -> Bool {
  claim if result { stays_off_outline(outline, other, gap) }

  for i in 0..outline.size {
    invariant every done in 0..i {
      every j in 0..other.size { side(outline, done).stays_off_edge(side(other, j), gap) }
    }

    for j in 0..other.size {
      invariant every done in 0..j { side(outline, i).stays_off_edge(side(other, done), gap) }

      if not side(outline, i).clears_edge(side(other, j), gap) { return false }
    }
  }

  true
}

pub fn clears_block(outline: [Spot], block: Block, gap: Gap) -> Bool {
  claim if result { stays_off_block(outline, block, gap) }

  for i in 0..outline.size {
    if not side(outline, i).clears_block(block, gap) { return false }
  }

  true
}
