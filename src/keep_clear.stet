// The last check on the wedding's own words: that no cut or crease of their panel comes near them.
import ./clearance { Block }
import ./concertina { Panel, Spot, berg_center, panel_height, panel_width, thread_hole, unfold }
import ./geometry { Rect }
import ./ice { Ice }
import ./lettering { Lettering }
import ./window

// Whether words stay on the card, or leave with the standing or the lying part of its berg.
pub type Ground = card | peak | keel

const panel_outline = [
  Spot { x: 0, y: 0 },
  Spot { x: panel_width, y: 0 },
  Spot { x: panel_width, y: panel_height },
  Spot { x: 0, y: panel_height },
]

// Every point of the block is 1 mm or more from the panel's edges, its thread hole, its window's
// cut and its berg's crease.
spec fn is_untouched(block: Block, shape: Ice, panel: Panel) -> Bool {
  clearance.stays_off_block(panel_outline, block, 1000)
    and clearance.stays_off_block([thread_hole], block, concertina.hole_radius + 1000)
    and (panel >= shape.windows
      or (clearance.stays_off_block(shape.outline(panel), block, 1000)
        and clearance.stays_off_block(shape.above_crease(panel), block, 1000)))
}

// Nothing crosses an untouched block, so one of its corners says where all of it is.
spec fn is_on(ground: Ground, block: Block, shape: Ice, panel: Panel) -> Bool {
  is_cut_out = panel < shape.windows and window.shows(shape.outline(panel), block.top_left)
  match ground {
    :card => not is_cut_out
    :peak => is_cut_out and block.top_left.y < berg_center.y
    :keel => is_cut_out and block.top_left.y > berg_center.y
  }
}

pub spec fn is_safe(words: Lettering, ground: Ground, shape: Ice, panel: Panel) -> Bool {
  opaque
  every line in 0..words.line_count() {
    block_over(panel, words.ink(line)) is some(block)
      and is_untouched(block, shape, panel)
      and is_on(ground, block, shape, panel)
  }
}

// The part of the shut card that an area of the strip folds onto, with a hair to spare. It's none
// if the area runs off the panel.
fn block_over(panel: Panel, area: Rect) -> Block? {
  claim never panics
  claim if result is some(block) {
    (one, other) =
      (unfold(panel, block.top_left).point(), unfold(panel, block.bottom_right).point())
    min(one.x, other.x) <= area.left
      and area.right <= max(one.x, other.x)
      and one.y <= area.top
      and area.bottom <= other.y
  }

  start = panel * panel_width
  (left, right) = (try below(area.left) - start, try above(area.right) - start)
  (top, bottom) = (try below(area.top), try above(area.bottom))
  if not (0 <= left <= right <= panel_width and 0 <= top <= bottom <= panel_height) { return none }
  (near, far) = if concertina.faces_away(panel) {
    (panel_width - right, panel_width - left)
  } else {
    (left, right)
  }

  Block { top_left: Spot { x: near, y: top }, bottom_right: Spot { x: far, y: bottom } }
}

fn below(length: F64) -> Int? {
  claim if result is some(whole) {
    concertina.millimetres(whole) <= length and -1 <= whole <= 2_000_000
  }

  if not (0.0 <= length <= 2000.0) { return none }
  (try (length * 1000.0).to_int(0, 2_000_000)) - 1
}

fn above(length: F64) -> Int? {
  claim if result is some(whole) {
    concertina.millimetres(whole) >= length and 0 <= whole <= 2_000_002
  }

  if not (0.0 <= length <= 2000.0) { return none }
  (try (length * 1000.0).to_int(0, 2_000_000)) + 2
}

const least_gap = 1000

fn is_block_clear(block: Block, ground: Ground, shape: Ice, panel: Panel) -> Bool {
  claim if result {
    is_untouched(block, shape, panel) and is_on(ground, block, shape, panel)
  }

  if not clearance.clears_block(panel_outline, block, least_gap) { return false }
  if not clearance.clears_block([thread_hole], block, concertina.hole_radius + least_gap) {
    return false
  }

  if panel >= shape.windows { return ground == :card }
  outline = shape.window(panel)
  if not clearance.clears_block(outline, block, least_gap) { return false }
  if not clearance.clears_block(shape.peak_at(panel), block, least_gap) { return false }
  is_cut_out = window.shows(outline, block.top_left)
  match ground {
    :card => not is_cut_out
    :peak => is_cut_out and block.top_left.y < berg_center.y
    :keel => is_cut_out and block.top_left.y > berg_center.y
  }
}

fn is_clear(words: Lettering, ground: Ground, shape: Ice, panel: Panel) -> Bool {
  claim if result { is_safe(words, ground, shape, panel) }

  every line in 0..words.line_count() {
    block_over(panel, words.ink(line)) is some(block)
      and is_block_clear(block, ground, shape, panel)
  }
}

// Words are fitted with more room than this check asks for, so only a bug could make them fail it.
pub fn confirm(words: Lettering, ground: Ground, shape: Ice, panel: Panel) {
  claim is_safe(words, ground, shape, panel)

  if not is_clear(words, ground, shape, panel) {
    panic("some words are too near a cut or a crease")
  }
}
