// The story: where the berg has got to on each panel, and what the tug's log says about it.
import ./concertina { Panel }
import ./ice { Ice, Stage, WindowCount }

pub type Leg = departure | open_sea | landfall | desert | wedding

// A longer card has a longer sea.
pub fn leg(panel: Panel, windows: WindowCount) -> Leg {
  if panel == 0 { return :departure }
  match windows - panel {
    0 => :wedding
    1 | 2 => :desert
    3 => :landfall
    else => :open_sea
  }
}

fn day(panel: Panel, windows: WindowCount) -> Int { 1 + panel * 80 / windows }

const at_sea: List<Text> = ["Plenty of ice.", "Still plenty.", "Is it dripping?", "Still more sea."]

pub fn log_entry(shape: Ice, panel: Panel) -> Text {
  remark = match leg(panel, shape.windows) {
    :departure => return "Day 1. Somebody asked for ice."
    :open_sea => at_sea[panel - 1]
    :landfall => "Out of sea."
    :desert => if concertina.faces_away(panel) { "Nobody panic." } else { "Bit warm." }
    :wedding => return "The big day. Just enough for two."
  }

  percent = (100.0 * shape.remaining(panel)).round()
  "Day {day(panel, shape.windows)}. {remark} {percent}% left."
}

// What a place card says on its foot.
pub fn alibi(windows: WindowCount, stage: Stage) -> Text {
  "Lost on day {day(stage, windows)}.\nCame anyway."
}

test "the voyage goes by sea, then over the dunes, then to the wedding" {
  expect List.filled_by(7, panel => leg(panel, 6).name).join(" ")
    == "departure open_sea open_sea landfall desert desert wedding"
  expect List.filled_by(9, panel => leg(panel, 8)).count(each_leg => each_leg == :open_sea) == 4
}
