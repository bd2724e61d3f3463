// The last panel: what's left of the berg, and the party that it has reached.
import ./geometry { point }
import ./land_doodles
import ./pen { Ink, Pen }
import ./trimmings { heart, star, tow_ring }

// Its origin is the middle of the tiniest window, and it has to stay within `ice.glass_space`.
pub fn glass(edit pen: Pen) {
  pen.patch(:yellow, "-6.6,0.4 6.6,0.4 5,14 -5,14 z")
  pen.line(:white, "-2,12 -4.6,-8 -7.9,-10.4; 2,12 4.6,-8 7.9,-10.4", 1.7)
  pen.line(:red, "-2,12 -4.6,-8 -7.9,-10.4", 1.0)
  pen.line(:green, "2,12 4.6,-8 7.9,-10.4", 1.0)
  pen.patch(:white, "-3.8,1 -1.6,-1.2 4,-0.8 3.8,4.6 1.6,7 -3.8,6.4 z")
  pen.patch(:sky, "1.8,1.6 3.6,-0.2 3.4,4.4 1.8,6.2 z")
  pen.line(
    :blue,
    "-4,1 -1.6,-1.4 4.2,-1 4,4.8 1.6,7.2 -4,6.6 z; -4,1 1.6,1.4 4.2,-1; 1.6,1.4 1.6,7.2",
    0.6,
  )
  pen.line(:white, "~ -7.8,-3.6! -5.6,14.2! 0,14.8 5.6,14.2! 7.8,-3.6! 0,-4.4 z", 1.0)
  pen.at(
    0.0,
    -8.8,
    0.36,
    (edit here) => here.patch(:red, "~ 0,5! -4.4,-1 -2.6,-4.4 0,-2! 2.6,-4.4 4.4,-1 z"),
  )
}

fn bunting(edit pen: Pen) {
  colors: [Ink; 5] = [:red, :yellow, :green, :orange, :purple]
  string = List.filled_by(12, i => {
    across = F64(i) / 11.0
    point(3.0 + 122.0 * across, 3.0 + 16.0 * across * (1.0 - across))
  })

  for i in 1..string.size {
    middle = string[i - 1].toward(string[i], 0.5)
    pen.at(middle.x, middle.y, 1.0, (edit flag) => flag.shape(colors[i % 5], "-4,0 4,0 0,8 z"))
  }

  pen.lines([pen.placed(string)], Ink.navy.color(), 1.0)
}

// One of the couple, who could be anybody. The origin is at their feet, and they face right.
fn partner(edit pen: Pen, clothes: Ink) {
  pen.line(
    :navy,
    "-3,-12 -3.4,0 -0.4,0; 3,-12 3.4,0 6.4,0; ~ -4,-28 -9,-31 -10,-39; ~ 4,-28 9,-23 13,-22",
    1.4,
  )
  pen.shape(clothes, "~ 0,-32 5,-28 6.6,-11! -6.6,-11! -5,-28 z")
  pen.shape(:white, "o 0,-38 6,6.2")
  pen.line(:navy, "~ -1.6,-36.2 1.2,-34.4 3.8,-36.4; -0.6,-39.6 -0.6,-39; 3,-39.6 3,-39", 0.9)
  pen.line(:green, "~ -6.4,-41 0,-44.6 6.4,-41", 1.6)
  for (x, y) in [(-5.0, -42.4), (0.0, -44.8), (5.0, -42.4)] {
    pen.dot(:red, x, y, 3.4)
    pen.dot(:yellow, x, y, 1.2)
  }

  pen.at(1.6, -24.0, 0.4, heart)
}

// The blue around the glass is set on the table, between the couple.
pub fn party(edit pen: Pen) {
  bunting(edit pen)
  for (x, y) in [(12.0, 66.0), (24.0, 60.0), (78.0, 62.0), (116.0, 66.0), (118.0, 100.0)] {
    pen.at(x, y, pen.between(0.9, 1.4), star)
  }

  pen.shape(
    :white,
    "~ 27,126! 73,126! 75,147! 69,150 62.5,147! 56,150 50,147! 44,150 37.5,147! 31,150 25,147! z",
  )
  pen.line(:brown, "32,150.6 32,157; 68,150.6 68,157", 2.2)
  for x in [35.0, 50.0, 65.0] { pen.at(x, 139.0, 0.6, heart) }
  pen.at(14.0, 156.0, 1.0, (edit here) => partner(edit here, :purple))
  pen.at(86.0, 156.0, -1.0, (edit here) => partner(edit here, :teal))
  pen.at(108.0, 156.0, 0.62, land_doodles.tractor)
  pen.line(:navy, "~ 98,94 100,102 96,110 96,117", 0.7)
}

// The rope ends at a balloon, whose origin is the thread hole.
pub fn mooring(edit pen: Pen) {
  pen.at(0.0, -1.0, 2.3, heart)
  tow_ring(edit pen)
}
