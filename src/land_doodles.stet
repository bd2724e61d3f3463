// The borrowed tractor, and the well-wishers that it meets on the sand.
import ./geometry { Rect }
import ./handwriting { say }
import ./pen { Pen }
import ./trimmings { heart, party_hat, penguin, tow_ring }

pub fn wheel(edit pen: Pen) {
  pen.shape(:navy, "o 0,0 5,5")
  pen.shape(:yellow, "o 0,0 2.4,2.4")
  pen.dot(:navy, 0.0, 0.0)
}

// Its origin is on the ground, under the towing post.
pub fn tractor(edit pen: Pen) {
  pen.line(:navy, "19,-19 19,-27 20.6,-28", 1.8)
  pen.at(22.0, -32.0, 0.45, heart)
  pen.at(5.0, -18.0, 0.66, penguin)
  pen.line(:navy, "13,-19 11,-23; 9.4,-21.6 12.4,-24.6")
  pen.shape(:red, "~ -4,-19! 8,-18! 12,-20! 23,-19.4 25,-16 25,-8! -4,-8! z")
  pen.line(:navy, "17,-16.6 17,-13; 20,-16.6 20,-13", 0.8)
  pen.at(1.0, -9.0, 1.8, wheel)
  pen.at(20.0, -4.8, 0.96, wheel)
  pen.line(:red, "~ -10,-11 -7,-17.6 1,-20.4 8,-17.6", 1.8)
}

// These three have their origin at the thread hole.

pub fn towing_tractor(edit pen: Pen) {
  pen.line(:brown, "0,24 0,-17", 1.8)
  pen.shape(:white, "-12,-25 25,-26.5 25.6,-15.5 -11.6,-14 z")
  say(edit pen, "borrowed", Rect { left: -11.5, top: -25.5, right: 25.0, bottom: -15.0 }, 4.6, :red)
  pen.at(0.0, 44.0, 1.0, tractor)
  tow_ring(edit pen)
}

pub fn lighthouse(edit pen: Pen) {
  pen.patch(:yellow, "-3,-19 -22,-26 -22,-15 z; 3,-19 18,-26 18,-16 z")
  pen.shape(:yellow, "-3.4,-15 -3.4,-22 3.4,-22 3.4,-15 z")
  pen.shape(
    :red,
    "-5.4,-22 0,-28 5.4,-22 z; -4.4,-15 4.4,-15 5,-7 -5,-5 z; -5.6,5 5.8,3 6.6,12 -6.4,12 z",
  )
  pen.shape(:white, "-5,-5 5,-7 5.8,3 -5.6,5 z")
  pen.line(:navy, "-6.4,-15 6.4,-15", 1.5)
  pen.shape(:gray, "~ -13,18! -9,12 -2,11.4! 3,10.6 9,12.6 11,18! z")
  tow_ring(edit pen)
}

pub fn camel(edit pen: Pen) {
  legs = "-13,22 -15,31 -13.6,40; -8.6,23 -8,31 -9.6,40; 1,23 0,31 1.4,40; 5,22 7,31 6,40"
  pen.line(:navy, legs, 3.2)
  pen.line(:brown, legs, 1.6)
  pen.line(:navy, "~ -17,14 -20.6,18 -20.4,24", 1.3)
  body = "~ -17,15 -13,5 -9,4 -6,9! -2.6,3 2,3 5.6,12! 9,10 9.6,0 11,-8 15,-9.6 20.6,-7 20,-3.4"
    + " 15,-3! 14,12 7,22.6 -5,25 -15,22.4 z"
  pen.shape(:brown, body)
  pen.shape(:purple, "~ -9.6,9! -6,11 -1.4,9! -0.6,18! -10,18! z")
  pen.line(:navy, "~ 19.6,-5 17.6,-4.8 16.4,-5.6", 0.7)
  pen.dot(:navy, 14.6, -7.0, 1.2)
  pen.at(13.0, -9.4, 0.85, party_hat)
  tow_ring(edit pen)
}

// The rest have their origin on the ground.

pub fn palm(edit pen: Pen) {
  pen.shape(:brown, "~ -2.4,0! 0,-24 -3.4,-48! -0.6,-48! 3.6,-24 2.6,0! z")
  pen.shape(:green, "~ -2,-48! -11,-52 -19,-44! -10,-47 z; ~ -2,-48! -7,-57 -15,-58! -8,-52.6 z")
  pen.shape(:green, "~ -2,-48! -1,-57 6,-61! 3,-54 z; ~ -2,-48! 5,-50 8,-41! 3,-45 z")
  pen.shape(:orange, "o -3.6,-45.6 1.8,1.8")
}

pub fn crab(edit pen: Pen) {
  pen.line(:navy, "-5,-3 -9,-2 -10,1; -4,-2 -6,1; 5,-3 9,-2 10,1; 4,-2 6,1; -5,-6 -8,-9; 5,-6 8,-9")
  pen.shape(:red, "o 0,-4.4 6,3.8; ~ -8,-8.6! -12,-11 -11,-15! -9,-12! -7,-15! -6,-11 z")
  pen.shape(:red, "~ 8,-8.6! 12,-11 11,-15! 9,-12! 7,-15! 6,-11 z")
  pen.shape(:white, "o -2.2,-9 1.7,1.7; o 2.2,-9 1.7,1.7")
  pen.line(:navy, "~ -2,-4.4 0,-3 2,-4.4; -2,-9 -2,-8.8; 2.4,-9 2.4,-8.8", 0.9)
}

pub type Local = cactus | snake | fennec

pub fn Local.draw(self, edit pen: Pen) {
  match self {
    :cactus => cactus(edit pen)
    :snake => snake(edit pen)
    :fennec => fennec(edit pen)
  }
}

fn cactus(edit pen: Pen) {
  arms = "~ -2,-7 -7,-8.6 -8,-14; ~ 2,-5 7,-7 8.4,-12"
  pen.line(:navy, arms, 4.4)
  pen.line(:green, arms, 2.8)
  pen.shape(:green, "~ -3.6,0! -4,-13 0,-18 4,-13 3.6,0! z")
  pen.line(:navy, "~ -1.6,-10.4 0,-9.2 1.6,-10.4; -1.4,-13.4 -1.4,-13; 1.4,-13.4 1.4,-13", 0.8)
  pen.at(0.0, -17.4, 0.75, party_hat)
}

fn snake(edit pen: Pen) {
  body = "~ -14,-2 -10,-5 -6,-2 -1,-6 3,-2 8,-3 8,-10"
  pen.line(:navy, body, 4.2)
  pen.line(:green, body, 2.6)
  pen.line(:red, "12,-11.6 15.4,-11.4 16.6,-12.8; 15.4,-11.4 16.6,-10.2", 0.6)
  pen.shape(:green, "o 9,-12 3.8,2.6")
  pen.dot(:navy, 10.0, -12.6, 1.1)
  pen.at(8.4, -14.2, 0.7, party_hat)
}

fn fennec(edit pen: Pen) {
  pen.shape(:orange, "~ -3,-1! -10,-2 -13,-9! -7,-7 z; ~ -5,0! -4,-7 0,-10 4,-7 5,0! z")
  pen.shape(:white, "~ -4,-12! -8,-22! -2,-18 -0.6,-14! z; ~ 4,-12! 8,-22! 2,-18 0.6,-14! z")
  pen.shape(:orange, "~ 0,-7! -5,-11 -3,-15 3,-15 5,-11 z")
  pen.line(:navy, "-2,-12.2 -2,-11.8; 2,-12.2 2,-11.8; 0,-8.6 0,-8.4; 0,-4 0,0", 1.0)
  pen.at(11.0, -11.0, 0.5, heart)
}
