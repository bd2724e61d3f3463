// Why a wedge whose corners melt toward the center stays inside what it was.
part of ice

spec fn wedge(from: Corner, to: Corner, stage: Stage) -> clearance.Edge {
  clearance.Edge { from: from.spot(stage), to: to.spot(stage) }
}

proof fn wedge_melts(from: Corner, to: Corner, stage: Stage, spot: Spot) {
  require stage > 0

  claim if window.is_in_wedge(wedge(from, to, stage), spot) {
    window.is_in_wedge(wedge(from, to, stage - 1), spot)
  }

  in_wedge(from, to, stage, spot)
  in_wedge(from, to, stage - 1, spot)
  if window.is_in_wedge(wedge(from, to, stage), spot) {
    reaches_further(
      past(from, spot),
      -past(to, spot),
      spread(from, to),
      share(from, stage),
      share(to, stage),
      share(from, stage - 1),
      share(to, stage - 1),
    )
  }
}

spec fn share(corner: Corner, stage: Stage) -> Int { 1000 - corner.loss * stage }
spec fn spread(from: Corner, to: Corner) -> Int { from.x * to.y - from.y * to.x }

// How far the spot is past the line from the center through this corner.
spec fn past(corner: Corner, spot: Spot) -> Int {
  corner.x * (spot.y - berg_center.y) - corner.y * (spot.x - berg_center.x)
}

spec fn is_within(first: Int, second: Int, spread: Int, from: Int, to: Int) -> Bool {
  spread > 0 and first >= 0 and second >= 0 and from * first + to * second <= from * to * spread
}

// Only the wedge's outer side depends on the stage.
proof fn in_wedge(from: Corner, to: Corner, stage: Stage, spot: Spot) {
  claim window.is_in_wedge(wedge(from, to, stage), spot) == is_within(
    past(from, spot),
    -past(to, spot),
    spread(from, to),
    share(from, stage),
    share(to, stage),
  )

  spec (a, b) = (from.spot(stage), to.spot(stage))
  spec (s, t) = (share(from, stage), share(to, stage))
  prove window.turn(berg_center, a, b) == s * t * spread(from, to)
  prove window.turn(berg_center, a, spot) == s * past(from, spot)
  prove window.turn(b, berg_center, spot) == t * -past(to, spot)
  prove window.turn(a, b, spot)
    == s * t * spread(from, to) - s * past(from, spot) + t * past(to, spot)
  keeps_sign(s * t, spread(from, to))
  keeps_sign(s, past(from, spot))
  keeps_sign(t, -past(to, spot))
}

proof fn keeps_sign(factor: Int, number: Int) {
  require factor > 0

  claim (factor * number > 0) == (number > 0) and (factor * number >= 0) == (number >= 0)
}

proof fn reaches_further(
  first: Int,
  second: Int,
  spread: Int,
  from: Int,
  to: Int,
  new_from: Int,
  new_to: Int,
) {
  require 0 < from <= new_from, 0 < to <= new_to, is_within(first, second, spread, from, to)

  claim is_within(first, second, spread, new_from, new_to)

  // Move one corner back out.
  one_reaches_further(first, second, spread, from, to, new_from)

  // Then move the other.
  one_reaches_further(second, first, spread, to, new_from, new_to)
}

proof fn one_reaches_further(
  first: Int,
  second: Int,
  spread: Int,
  from: Int,
  to: Int,
  new_from: Int,
) {
  require 0 < from <= new_from, 0 < to, is_within(first, second, spread, from, to)

  claim is_within(first, second, spread, new_from, to)
}
