// Why a berg that's steady flat open and flat shut is steady at every angle between.
part of balance

proof fn between_open_and_shut(edge: Edge, peak: Ratio, keel: Ratio, open: Int, shut: Int) {
  spec (across, down) = (edge.to.x - edge.from.x, edge.to.y - edge.from.y)
  spec scale = peak.scale + keel.scale
  spec least = 1500 * scale * (across.abs() + down.abs())

  require 1000 * open == inward(edge, center_of_mass(peak, keel, 1000))
  require 1000 * shut == inward(edge, center_of_mass(peak, keel, -1000))
  require 0 < least <= min(open, shut)

  claim cannot_tip_over(edge, peak, keel)

  prove every lean in -1000..=1000 { is_well_within(edge, center_of_mass(peak, keel, lean)) } by {
    spec distance = inward(edge, center_of_mass(peak, keel, lean))
    prove 2 * distance == (1000 + lean) * open + (1000 - lean) * shut
    no_longer_than_its_steps(distance, 1500 * center_of_mass(peak, keel, lean).scale, across, down)
  }
}

proof fn no_longer_than_its_steps(distance: Int, least: Int, across: Int, down: Int) {
  require least > 0, distance >= least * (across.abs() + down.abs())

  claim distance >= 0 and distance * distance >= least * least * (across * across + down * down)

  spec (x, y) = (across.abs(), down.abs())
  clearance.larger_square(distance, least * (x + y))
}
