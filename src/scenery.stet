// Composes each panel's scene. Positions are in millimetres from the panel's top left corner.
//
// Windows are on the left of the panels that face front, and on the right of the others. The thread
// hole is on the other side, where the tug pulls or a well-wisher holds the rope up.
import math { pi }
import random
import ./card { Card }
import ./concertina { Panel }
import ./finale
import ./geometry { Point, Rect, point }
import ./handwriting { say }
import ./land_doodles { Local }
import ./notation
import ./pen { Ink, Pen }
import ./sea_doodles { Swimmer }
import ./trimmings
import ./voyage

const cheers: List<Text> = [
  "Hooray!", "Keep cool!", "Ice one!", "Bon voyage!", "Heave ho!", "Good luck!", "Bravo!",
  "Cheers!",
]

// The seed's choices for one card, drawn up front so that nobody turns up twice.
pub data Cast {
  swimmers: List<Swimmer>,
  locals: List<Local>,
  cheers: List<Text>,
  seal_goes_first: Bool,
}

pub fn audition(edit rng: random.Rng) -> Cast {
  Cast {
    swimmers: rng.sample(Swimmer.all, Swimmer.all.size),
    locals: rng.sample(Local.all, Local.all.size),
    cheers: rng.sample(cheers, cheers.size),
    seal_goes_first: rng.chance(0.5),
  }
}

const horizon = 94.0
const shore = 161.0

// Colors everything between a skyline and the caption, and then draws the skyline.
fn ground(edit pen: Pen, skyline: [Point], fill: Ink, edge: Ink, slant: F64) {
  corners = [point(skyline[skyline.size - 1].x, shore), point(skyline[0].x, shore)]
  pen.color_in(pen.placed(skyline + corners), fill.color(), 2.6, slant)
  pen.lines([pen.placed(skyline)], edge.color(), 1.5)
}

fn sea(edit pen: Pen) {
  waves =
    List.filled_by(129, x => point(F64(x), horizon - 1.0 + 2.6 * (F64(x) * 0.2945).sin().abs()))
  ground(edit pen, waves, :sea, :teal, -0.2)
  for row in 0..5 {
    for column in 0..4 {
      x = 8.0 + 31.0 * F64(column) + pen.between(0.0, 18.0)
      y = 103.0 + 12.5 * F64(row) + pen.between(0.0, 4.0)
      pen.at(x, y, 1.0, (edit ripple) => ripple.line(:white, "~ -5,0 -2.5,1.4 0,0! 2.5,1.4 5,0"))
    }
  }
}

fn sky(edit pen: Pen, cast: Cast, panel: Panel) {
  if concertina.faces_away(panel) {
    cheer = cast.cheers[panel / 2]
    is_airplane = (panel % 4 == 1) == cast.seal_goes_first
    pen.at(pen.between(92.0, 104.0), 21.0, 1.0, (edit flyer) => {
      if is_airplane {
        trimmings.airplane(edit flyer, cheer)
      } else {
        trimmings.balloon(edit flyer, cheer)
      }
    })

    pen.at(pen.between(17.0, 22.0), pen.between(18.0, 30.0), 1.0, trimmings.cloud)
    pen.at(pen.between(14.0, 26.0), pen.between(46.0, 54.0), 1.0, trimmings.gulls)
  } else {
    light = if panel == 2 { trimmings.moon } else { trimmings.sun }
    pen.at(pen.between(96.0, 106.0), pen.between(23.0, 28.0), 1.15, light)
    pen.at(pen.between(18.0, 26.0), pen.between(16.0, 28.0), -1.0, trimmings.cloud)
    pen.at(pen.between(54.0, 66.0), pen.between(14.0, 22.0), 0.8, trimmings.cloud)
  }
}

fn at_hole(edit pen: Pen, panel: Panel, doodle: fn(edit Pen)) {
  hole = concertina.hole_in(panel).point()
  pen.at(hole.x - concertina.frame(panel).left, hole.y, 1.0, doodle)
}

fn open_sea(edit pen: Pen, cast: Cast, panel: Panel) {
  sea(edit pen)
  swimmer = cast.swimmers[panel]
  if concertina.faces_away(panel) {
    holder = if (panel == 1) == cast.seal_goes_first {
      sea_doodles.seal
    } else {
      sea_doodles.octopus
    }

    at_hole(edit pen, panel, holder)
    pen.at(23.0, pen.between(138.0, 143.0), 1.15, (edit here) => swimmer.draw(edit here))
    pen.at(117.0, pen.between(148.0, 154.0), 0.9, sea_doodles.fish)
  } else {
    at_hole(edit pen, panel, sea_doodles.tug)
    pen.at(106.0, pen.between(132.0, 141.0), -1.15, (edit here) => swimmer.draw(edit here))
    pen.at(12.0, pen.between(148.0, 154.0), 0.9, sea_doodles.fish)
  }
}

fn departure(edit pen: Pen, cast: Cast) {
  say(
    edit pen,
    "An iceberg for",
    Rect { left: 20.0, top: 4.0, right: 108.0, bottom: 15.5 },
    5.5,
    :blue,
  )
  pen.at(108.0, 48.0, 0.9, trimmings.cloud)
  pen.at(15.0, 46.0, 0.8, trimmings.gulls)
  pen.line(:brown, "~ 84,85 91,87.6 98,86", 1.3)
  open_sea(edit pen, cast, 0)
}

fn landfall(edit pen: Pen, cast: Cast, panel: Panel) {
  sea(edit pen)
  beach = notation.strokes("~ 30,161 48,146 58,124 80,104 104,92 128,94")[0]
  ground(edit pen, beach, :sand, :orange, 0.3)
  at_hole(edit pen, panel, land_doodles.lighthouse)
  pen.at(119.0, 104.0, 1.0, land_doodles.palm)
  pen.at(112.0, pen.between(148.0, 155.0), 1.0, land_doodles.crab)
  pen.at(56.0, 158.0, 0.8, (edit here) => cast.locals[2].draw(edit here))
  for (x, y) in [(12.0, 122.0), (26.0, 133.0), (13.0, 146.0)] {
    pen.at(x, y, 1.0, sea_doodles.fish)
  }
}

// The far dune starts and ends on the horizon, so that it joins the next panel's.
fn dunes(edit pen: Pen) {
  swell = pen.between(9.0, 15.0)
  far = List.filled_by(65, i => point(2.0 * F64(i), horizon - swell * (F64(i) * pi / 32.0).sin()))
  ground(edit pen, far, :sand, :orange, 0.3)
  pen.line(:orange, "~ 0,124 18,114 44,121 70,128; ~ 58,146 84,134 108,130 128,124", 1.2)
  for _ in 0..36 {
    pen.dot(:brown, pen.between(4.0, 124.0), pen.between(112.0, 157.0), 0.8)
  }
}

// The berg rides on a trailer, whose bed is just under the blue around its window.
fn trailer(edit pen: Pen, design: Card, panel: Panel) {
  blue = geometry.bounds([concertina.on_panel(panel, design.ice.window(panel - 1))])
  pen.at(blue.center().x - concertina.frame(panel).left, blue.bottom, 1.0, (edit here) => {
    here.line(:brown, "-21,0 -25,-24; 21,0 25,-24", 1.8)
    here.shape(:brown, "-26,0 26,0 26,4 -26,4 z")
    for x in [-16.0, 16.0] { here.at(x, 7.0, 1.0, land_doodles.wheel) }
  })
}

fn desert(edit pen: Pen, design: Card, cast: Cast, panel: Panel) {
  dunes(edit pen)
  trailer(edit pen, design, panel)
  if concertina.faces_away(panel) {
    at_hole(edit pen, panel, land_doodles.camel)
    pen.at(pen.between(20.0, 30.0), 157.0, 1.0, (edit here) => cast.locals[0].draw(edit here))
  } else {
    at_hole(edit pen, panel, land_doodles.towing_tractor)
    pen.at(pen.between(98.0, 108.0), 158.0, -0.9, (edit here) => cast.locals[1].draw(edit here))
  }
}

fn wedding(edit pen: Pen, panel: Panel) {
  terrace = notation.strokes("~ 0,142 40,139 90,143 128,140")[0]
  ground(edit pen, terrace, :sand, :orange, 0.3)
  finale.party(edit pen)
  at_hole(edit pen, panel, finale.mooring)
}

// Draws what lies behind the panel's window.
pub fn draw(edit pen: Pen, design: Card, cast: Cast, panel: Panel) {
  leg = voyage.leg(panel, design.ice.windows)
  pen.at(concertina.frame(panel).left, 0.0, 1.0, (edit here) => {
    if leg is not :departure | :wedding { sky(edit here, cast, panel) }
    match leg {
      :departure => departure(edit here, cast)
      :open_sea => open_sea(edit here, cast, panel)
      :landfall => landfall(edit here, cast, panel)
      :desert => desert(edit here, design, cast, panel)
      :wedding => wedding(edit here, panel)
    }

    caption = Rect { left: 4.0, top: shore + 1.5, right: 124.0, bottom: 173.0 }
    say(edit here, voyage.log_entry(design.ice, panel), caption, 4.2)
  })
}
