// Small doodles that turn up all along the route.
import ./geometry { Rect }
import ./handwriting { say }
import ./pen { Ink, Pen }

// It goes round a thread hole.
pub fn tow_ring(edit pen: Pen) { pen.shape(:yellow, "o 0,0 3.2,3.2") }

pub fn party_hat(edit pen: Pen) {
  colors: [Ink; 4] = [:red, :purple, :green, :orange]
  pen.shape(colors[pen.rng.below(colors.size)], "-3,0 0.6,-8 3,0 z")
  pen.dot(:yellow, 0.6, -8.6, 2.6)
}

pub fn heart(edit pen: Pen) {
  pen.shape(:red, "~ 0,5! -4.4,0 -4.4,-3.4 -2,-4.4 0,-2! 2,-4.4 4.4,-3.4 4.4,0 z")
}

pub fn star(edit pen: Pen) {
  pen.line(:yellow, "0,-2 0,2; -1.8,-1 1.8,1; 1.8,-1 -1.8,1", 0.9)
}

// The stowaway, who goes the whole way. Its origin is at its feet.
pub fn penguin(edit pen: Pen) {
  pen.shape(
    :navy,
    "~ -4,-11! -9.5,-16! -8.5,-11 -5,-7! z; ~ 0,-19 4.5,-15 6,-5 3,0 -3,0 -6,-5 -4.5,-15 z",
  )
  pen.patch(:white, "o 1,-6 3,4.4; o 1.4,-14.6 1.4,1.4")
  pen.dot(:navy, 1.8, -14.6, 1.1)
  pen.patch(:orange, "4,-15.4 8.6,-13.8 4.4,-12.4 z; o -2.4,0 2.2,0.9; o 3.4,0 2.2,0.9")
  pen.at(-0.4, -18.4, 0.8, party_hat)
}

pub fn sun(edit pen: Pen) {
  pen.line(:orange, "0,-11 0,-15; 8,-8 11,-11; 11,0 15,0; 8,8 11,11; 0,11 0,15", 1.5)
  pen.line(:orange, "-8,-8 -11,-11; -11,0 -15,0; -8,8 -11,11", 1.5)
  pen.patch(:yellow, "o 0,0 8.5,8.5")
  pen.line(:orange, "o 0,0 8.5,8.5", 1.3)
  pen.line(:navy, "~ -4,2.4 0,5 4,2.4; -3,-2.6 -3,-1.4; 3,-2.6 3,-1.4")
}

pub fn moon(edit pen: Pen) {
  pen.shape(:yellow, "~ 3,-11! -7,-6 -7,6 5,10! -0.5,4 -1,-4 z")
  pen.line(:navy, "~ -6,-1.4 -4.6,-0.4 -3.2,-1.4; ~ -4.4,3.6 -2.6,5 -1,4.6", 0.8)
  pen.at(7.0, -2.0, 1.0, star)
  pen.at(13.0, 6.0, 0.8, star)
  pen.at(-13.0, -8.0, 0.9, star)
}

pub fn cloud(edit pen: Pen) {
  outline = "~ -10,4! -13,0 -8,-3! -4,-8 3,-5! 8,-6 10,-1! 13,1.5 10,4! z"
  pen.patch(:frost, outline)
  pen.line(:blue, outline)
}

pub fn gulls(edit pen: Pen) {
  pen.line(:navy, "~ -9,0 -6.5,-2 -4,0.6! -1.5,-2 1,-0.4; ~ 2,6 4,4.4 6,6.4! 8,4.2 10,5.4")
}

// It tows a banner, which trails 55 mm behind it.
pub fn airplane(edit pen: Pen, cheer: Str) {
  pen.shape(:white, "~ -14,-6! -27,-7.5 -41,-5.5 -55,-7! -52,0! -55,7! -41,8 -27,6.5 -14,7! z")
  say(edit pen, cheer, Rect { left: -52.0, top: -6.5, right: -14.5, bottom: 7.0 }, 5.5, :red)
  pen.line(:navy, "-14,-6 -7,0 -14,7", 0.6)
  pen.shape(:white, "o 7,-4.4 2.4,2.4")
  pen.shape(:orange, "~ -7,-6! -3,-2! 12,-3 16,0 12,3.4 -6,1.4! z")
  pen.shape(:yellow, "~ 4,0.4! 1,7 5,7.4 10,0.4! z")
  pen.line(:navy, "17.6,-5 17.2,5")
  pen.dot(:navy, 7.8, -4.8, 0.9)
}

// A banner hangs from its basket.
pub fn balloon(edit pen: Pen, cheer: Str) {
  pen.shape(:purple, "~ -3,4! -9,-5 -6,-13 0,-15 6,-13 9,-5 3,4! z")
  pen.shape(:yellow, "~ -1,4! -3.6,-6 0,-15! 3.6,-6 1,4! z")
  pen.line(:navy, "-3,4 -2.6,8; 3,4 2.6,8; -9,3 -3,9 -9,15", 0.6)
  pen.shape(:brown, "-3.2,8 3.2,8 2.6,12.5 -2.6,12.5 z")
  pen.shape(:white, "~ -9,2.5! -22,1.5 -36,3 -50,1.5! -47,8.5! -50,16! -36,17 -22,15 -9,16! z")
  say(edit pen, cheer, Rect { left: -47.0, top: 2.5, right: -9.5, bottom: 15.5 }, 5.5, :purple)
}
