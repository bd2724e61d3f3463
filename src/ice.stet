// The shape of the iceberg, and how it melts from one window to the next.
//
// A berg is measured from the middle of its waterline. The peak is above that line, and the keel
// below. Once it's cut out it folds along the waterline, and the keel lies on the table as a foot.
import random
import ./concertina { Spot, berg_center, millimetres, most_windows }
import ./geometry { Point, Rect, point }

// A window's place in the voyage. The first is the largest.
pub type Stage = Int where 0 <= it < most_windows
pub type WindowCount = Int where it == 6 or it == most_windows

// The narrowest ring of blue between two windows, which leaves room for a slightly crooked fold.
const least_ring = 1.5

// What has to show through the tiniest window.
pub const glass_space = Rect { left: -9.5, top: -12.0, right: 9.5, bottom: 16.0 }

// A corner of the first window, in whole millimetres. It melts straight toward the middle, and
// `loss` says how many thousandths of the way it goes at each stage.
data Corner { x: Across, y: Down, loss: Loss }
type Across = Int where -43 <= it <= 43
type Down = Int where -52 <= it <= 62
type Loss = Int where 1 <= it <= 125

// The corners of the peak run from one end of the waterline to the other, and the keel's run back.
pub type Ice { peak: List<Corner>, keel: List<Corner>, pub readonly windows: WindowCount }

fn Corner.spot(self, stage: Stage) -> Spot {
  share = 1000 - @loss * stage
  Spot { x: berg_center.x + @x * share, y: berg_center.y + @y * share }
}

// The window's outline on the shut card, clockwise from the left end of the waterline.
pub fn Ice.window(self, stage: Stage) -> List<Spot> {
  (@peak + @keel).map(corner => corner.spot(stage))
}

// The part of the window that stands upright, from one end of the waterline to the other.
pub fn Ice.peak_at(self, stage: Stage) -> List<Spot> { @peak.map(corner => corner.spot(stage)) }

// The part of the window that lies on the table, from one end of the waterline to the other.
pub fn Ice.keel_at(self, stage: Stage) -> List<Spot> {
  ([@peak[@peak.size - 1]] + @keel + [@peak[0]]).map(corner => corner.spot(stage))
}

fn from_center(spots: [Spot]) -> List<Point> {
  spots.map(spot => point(millimetres(spot.x - berg_center.x), millimetres(spot.y - berg_center.y)))
}

// The share of the first berg that's left at this stage.
pub fn Ice.remaining(self, stage: Stage) -> F64 {
  geometry.area(from_center(@window(stage))) / geometry.area(from_center(@window(0)))
}

// Whether the berg's weight is well within its foot however far it's folded. Seen from above, the
// center of mass moves in a straight line as the peak swings from flat open to flat shut, so it's
// enough to try those two.
fn stands(peak: [Point], keel: [Point]) -> Bool {
  toe = keel.max_by(corner => corner.y) else return false
  foot = [keel[0], toe, keel[keel.size - 1]]
  peak_share = geometry.area(peak) / (geometry.area(peak) + geometry.area(keel))
  open = geometry.center_of_mass(peak)
  [open, point(open.x, -open.y)].all(peak_center => {
    geometry.encloses(foot, [geometry.center_of_mass(keel).toward(peak_center, peak_share)], 1.5)
  })
}

pub fn Ice.windows_nest(self) -> Bool {
  for stage in 1..@windows {
    outer = from_center(@window(stage - 1))
    if not geometry.encloses(outer, from_center(@window(stage)), least_ring) { return false }
  }

  geometry.encloses(from_center(@window(@windows - 1)), glass_space.outline(), 1.0)
}

pub fn Ice.bergs_stand(self) -> Bool {
  for stage in 0..@windows {
    if not stands(from_center(@peak_at(stage)), from_center(@keel_at(stage))) { return false }
  }

  true
}

// Tries shapes from the seed until one makes a sound card.
pub fn calve(edit rng: random.Rng, windows: WindowCount) -> Ice {
  claim result.windows == windows
  claim result.windows_nest() and result.bergs_stand()

  loop {
    ice = Ice { peak: rough_peak(edit rng, windows), keel: rough_keel(edit rng, windows), windows }
    if ice.windows_nest() and ice.bergs_stand() { return ice }
  }
}

// `lost` is how many thousandths of its reach the corner loses over the whole voyage.
fn melting(x: Int, y: Int, lost: Int, windows: WindowCount) -> Corner {
  Corner { x, y, loss: lost / (windows - 1) }
}

// Shapes to start from, as the corners between the two ends of the waterline.
table Skyline | across: [Int; 8]                    | heights: [Int; 8] {
  twin_spires | [-33, -27, -23, -12, 1, 17, 27, 33] | [11, 16, 31, 49, 33, 41, 19, 13]
  castle      | [-33, -29, -17, -13, 1, 13, 24, 30] | [10, 27, 29, 40, 49, 31, 28, 13]
  tower       | [-32, -26, -15, -10, 5, 11, 23, 32] | [14, 26, 30, 48, 46, 34, 32, 12]
  fang        | [-32, -25, -19, -6, 10, 19, 25, 29] | [18, 22, 34, 33, 49, 36, 31, 14]
}

fn rough_peak(edit rng: random.Rng, windows: WindowCount) -> List<Corner> {
  model = Skyline.all[rng.below(Skyline.all.size)]
  var skyline = List.filled_by(model.across.size, i => (model.across[i], model.heights[i]))
  if rng.chance(0.5) {
    skyline = skyline.reversed().map(((x, height)) => (-x, height))
  }

  var peak: List<Corner> = [melting(-rng.between(38, 40), 0, 470, windows)]
  for (x, height) in skyline {
    // Spires melt a little faster, which leaves the small bergs stout enough for a name.
    lost = 470 + height
    peak.push(melting(x + rng.between(-2, 2), rng.between(-2, 3) - height, lost, windows))
  }

  peak.push(melting(rng.between(38, 40), 0, 470, windows))
  peak
}

// It juts out just under the water, and then narrows in blunt steps to a point.
fn rough_keel(edit rng: random.Rng, windows: WindowCount) -> List<Corner> {
  drift = rng.between(-7, 7)
  var keel = keel_flank(edit rng, 1, drift, windows)
  keel.push(melting(drift, rng.between(59, 62), rng.between(500, 540), windows))
  keel + keel_flank(edit rng, -1, drift, windows).reversed()
}

fn keel_flank(
  edit rng: random.Rng,
  direction: Int,
  drift: Int,
  windows: WindowCount,
) -> List<Corner> {
  [(41, 9), (36, 27), (27, 32), (21, 48), (11, 51)].map(((reach, depth)) => {
    x = direction * (reach + rng.between(-3, 2)) + if depth > 40 { drift / 2 } else { 0 }
    melting(x, depth + rng.between(-4, 4), rng.between(500, 520), windows)
  })
}
