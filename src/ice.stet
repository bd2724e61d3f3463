// The shape of the iceberg, and how it melts from one window to the next.
//
// A berg is measured from the middle of its waterline. The peak is above that line, and the keel
// below. Once it's cut out it folds along the waterline, and the keel lies on the table as a foot.
part proofs/ice

import random
import ./balance
import ./clearance { Block }
import ./concertina { Spot, berg_center, millimetres, most_windows }
import ./geometry { Point, point }
import ./window

// A window's place in the voyage. The first is the largest.
pub type Stage = Int where 0 <= it < most_windows
pub type WindowCount = Int where it == 6 or it == most_windows

// The narrowest ring of blue between two windows, which leaves room for a slightly crooked fold.
const least_ring = 1500

// What has to show through the tiniest window.
pub const glass_space = Block {
  top_left: Spot { x: berg_center.x - 9500, y: berg_center.y - 12_000 },
  bottom_right: Spot { x: berg_center.x + 9500, y: berg_center.y + 16_000 },
}

// A corner of the first window, in whole millimetres. It melts straight toward the middle, and
// `loss` says how many thousandths of the way it goes at each stage.
data Corner { x: Across, y: Down, loss: Loss }
type Across = Int where -43 <= it <= 43
type Down = Int where -52 <= it <= 62
type Loss = Int where 1 <= it <= 125

// The corners of the peak run from one end of the waterline to the other, and the keel's run back.
pub type Ice { peak: List<Corner>, keel: List<Corner>, pub readonly windows: WindowCount }
  claim is_peak(@peak) and is_keel(@keel)

spec fn is_peak(corners: [Corner]) -> Bool {
  corners.size == 10
    and corners[0].y == 0
    and corners[9].y == 0
    and every corner in corners { corner.y <= 0 }
}

spec fn is_keel(corners: [Corner]) -> Bool {
  corners.size == 11 and every corner in corners { corner.y > 0 }
}

fn Corner.spot(self, stage: Stage) -> Spot {
  share = 1000 - @loss * stage
  Spot { x: berg_center.x + @x * share, y: berg_center.y + @y * share }
}

pub spec fn Ice.outline(self, stage: Stage) -> [Spot] {
  (@peak + @keel).map(corner => corner.spot(stage))
}

// The crease runs from the outline's first corner to its tenth.
pub spec fn Ice.above_crease(self, stage: Stage) -> [Spot] { @outline(stage)[..10] }

pub spec fn Ice.below_crease(self, stage: Stage) -> [Spot] {
  @outline(stage)[9..] + [@outline(stage)[0]]
}

// The window's outline on the shut card, clockwise from the left end of the waterline.
pub fn Ice.window(self, stage: Stage) -> List<Spot> {
  claim result == @outline(stage)

  (@peak + @keel).map(corner => corner.spot(stage))
}

// The part of the window that stands upright, from one end of the waterline to the other.
pub fn Ice.peak_at(self, stage: Stage) -> List<Spot> {
  claim result == @above_crease(stage)

  @peak.map(corner => corner.spot(stage))
}

// The part of the window that lies on the table, from one end of the waterline to the other.
pub fn Ice.keel_at(self, stage: Stage) -> List<Spot> {
  claim result == @below_crease(stage)

  ([@peak[@peak.size - 1]] + @keel + [@peak[0]]).map(corner => corner.spot(stage))
}

fn from_center(spots: [Spot]) -> List<Point> {
  spots.map(spot => point(millimetres(spot.x - berg_center.x), millimetres(spot.y - berg_center.y)))
}

// The share of the first berg that's left at this stage.
pub fn Ice.remaining(self, stage: Stage) -> F64 {
  geometry.area(from_center(@window(stage))) / geometry.area(from_center(@window(0)))
}

// Each window's cut is 1.5 mm or more from the one before. The tiniest is 1 mm or more from the
// space for the glass, which is round its center and so inside it.
pub spec fn Ice.has_rings(self) -> Bool {
  every stage in 0..@windows { window.is_fan(@outline(stage)) }
    and every stage in 1..@windows {
      clearance.stays_off_outline(@outline(stage), @outline(stage - 1), 1500)
    }
    and clearance.stays_off_block(@outline(@windows - 1), glass_space, 1000)
}

pub fn Ice.windows_nest(self) -> Bool {
  claim if result { @has_rings() }

  for stage in 0..@windows {
    invariant every done in 0..stage { window.is_fan(@outline(done)) }
    invariant every done in 1..stage {
      clearance.stays_off_outline(@outline(done), @outline(done - 1), 1500)
    }

    outline = @window(stage)
    if not window.is_fan(outline) { return false }
    if stage > 0 and not clearance.clears_outline(outline, @window(stage - 1), least_ring) {
      return false
    }
  }

  clearance.clears_block(@window(@windows - 1), glass_space, 1000)
}

// Whatever shows through a window shows through the one in front of it, for any ice at all.
pub proof fn each_window_is_inside_the_last(ice: Ice, stage: Stage, spot: Spot) {
  require stage > 0

  claim if window.shows(ice.outline(stage), spot) { window.shows(ice.outline(stage - 1), spot) }

  spec (inner, outer) = (ice.outline(stage), ice.outline(stage - 1))
  spec corners = ice.peak + ice.keel
  prove every i in 0..corners.size {
    if window.is_in_wedge(clearance.side(inner, i), spot) {
      window.is_in_wedge(clearance.side(outer, i), spot)
    }
  } by {
    wedge_melts(corners[i], corners[if i + 1 < corners.size { i + 1 } else { 0 }], stage, spot)
  }
}

pub spec fn Ice.is_steady(self) -> Bool {
  every stage in 0..@windows {
    balance.is_steady(@above_crease(stage), @below_crease(stage))
  }
}

pub fn Ice.bergs_stand(self) -> Bool {
  claim if result { @is_steady() }

  every stage in 0..@windows { balance.stands(@peak_at(stage), @keel_at(stage)) }
}

// More than half of all shapes are sound, so no seed will ever need this many.
const most_tries = 200

fn no_shape_is_sound() -> never { panic("none of {most_tries} shapes made a sound card") }

// Tries shapes from the seed until one makes a sound card.
pub fn calve(edit rng: random.Rng, windows: WindowCount) -> Ice {
  claim result.windows == windows
  claim result.has_rings() and result.is_steady()
  claim terminates
  claim never panics except [no_shape_is_sound]

  for _ in 0..most_tries {
    ice = Ice { peak: rough_peak(edit rng, windows), keel: rough_keel(edit rng, windows), windows }
    if ice.windows_nest() and ice.bergs_stand() { return ice }
  }

  no_shape_is_sound()
}

// `lost` is how many thousandths of its reach the corner loses over the whole voyage.
fn melting(x: Int, y: Int, lost: Int, windows: WindowCount) -> Corner {
  Corner { x, y, loss: lost / (windows - 1) }
}

// Shapes to start from, as the corners between the two ends of the waterline.
table Skyline | across: [Int; 8]                    | heights: [Int; 8] {
  twin_spires | [-33, -27, -23, -12, 1, 17, 27, 33] | [11, 16, 31, 49, 33, 41, 19, 13]
  castle      | [-33, -29, -17, -13, 1, 13, 24, 30] | [10, 27, 29, 40, 49, 31, 28, 13]
  tower       | [-32, -26, -15, -10, 5, 11, 23, 32] | [14, 26, 30, 48, 46, 34, 32, 12]
  fang        | [-32, -25, -19, -6, 10, 19, 25, 29] | [18, 22, 34, 33, 49, 36, 31, 14]
}

fn rough_peak(edit rng: random.Rng, windows: WindowCount) -> List<Corner> {
  claim is_peak(result)

  model = Skyline.all[rng.below(Skyline.all.size)]
  var skyline = List.filled_by(model.across.size, i => (model.across[i], model.heights[i]))
  if rng.chance(0.5) {
    skyline = skyline.reversed().map(((x, height)) => (-x, height))
  }

  var peak: List<Corner> = [melting(-rng.between(38, 40), 0, 470, windows)]
  for (x, height) in skyline {
    // Spires melt a little faster, which leaves the small bergs stout enough for a name.
    lost = 470 + height
    peak.push(melting(x + rng.between(-2, 2), rng.between(-2, 3) - height, lost, windows))
  }

  peak.push(melting(rng.between(38, 40), 0, 470, windows))
  peak
}

// It juts out just under the water, and then narrows in blunt steps to a point.
fn rough_keel(edit rng: random.Rng, windows: WindowCount) -> List<Corner> {
  claim is_keel(result)

  drift = rng.between(-7, 7)
  var keel = keel_flank(edit rng, 1, drift, windows)
  keel.push(melting(drift, rng.between(59, 62), rng.between(500, 540), windows))
  keel + keel_flank(edit rng, -1, drift, windows).reversed()
}

fn keel_flank(
  edit rng: random.Rng,
  direction: Int,
  drift: Int,
  windows: WindowCount,
) -> List<Corner> {
  [(41, 9), (36, 27), (27, 32), (21, 48), (11, 51)].map(((reach, depth)) => {
    x = direction * (reach + rng.between(-3, 2)) + if depth > 40 { drift / 2 } else { 0 }
    melting(x, depth + rng.between(-4, 4), rng.between(500, 520), windows)
  })
}
