// The tug, and the well-wishers that it meets at sea.
import ./pen { Ink, Pen }
import ./trimmings { heart, party_hat, penguin, tow_ring }

// These three have their origin at the thread hole, which is 8 mm above the sea.

pub fn tug(edit pen: Pen) {
  pen.shape(:orange, "7,-7 6.2,-15 11.4,-15 11.4,-7 z")
  pen.line(:navy, "6.6,-12.4 11.2,-12.4", 1.4)
  pen.at(16.0, -8.0, 0.52, penguin)
  pen.shape(:white, "5.6,3 5.6,-7 19,-7 20.4,3 z")
  pen.shape(:sky, "o 15.4,-2.8 1.9,1.9; o 9.8,-2.8 1.9,1.9")
  pen.shape(:red, "~ -4,3.4! 15,2.6 26.5,-0.6! 24.4,7 20,12! -1,12! z")
  pen.line(:white, "o 4,7 1.7,1.7; o 11,7 1.7,1.7; o 18,6.2 1.7,1.7")
  pen.line(:teal, "~ -3,11 0,13 3,11! 6.5,13 10,11! 13.5,13 17,11! 21,12.6 26,9.6", 1.4)
  pen.at(7.0, -19.4, 0.42, heart)
  pen.at(2.0, -25.4, 0.62, heart)
  tow_ring(edit pen)
}

pub fn seal(edit pen: Pen) {
  pen.shape(:white, "-26,21 -21,17.6 -3,18 1,21 -3,25 -22,25 z")
  pen.shape(
    :gray,
    "~ -2.6,2.4! -8,3 -12,9 -16,14 -21,13! -25,9! -23,14! -26,17! -16,20 -6,18.6 -3,11 -1.6,6 z",
  )
  pen.line(:navy, "~ -9,13 -9.6,17.4 -13,18; ~ -2,7 -4,8.4 -6,8", 0.8)
  pen.dot(:navy, -6.0, 5.4)
  pen.at(-9.4, 4.0, -0.8, party_hat)
  tow_ring(edit pen)
}

pub fn octopus(edit pen: Pen) {
  arms = "~ -9,10 -3,9 0,3; ~ -19,10 -24,7 -23,1 -25.6,-1; ~ -18,12 -22,18 -26,17"
    + "; ~ -16,12 -16,20 -20,24; ~ -12,12 -12,20 -9,25; ~ -10,12 -6,17.6 -2,17"
  pen.line(:navy, arms, 3.8)
  pen.line(:purple, arms, 2.2)
  pen.shape(:purple, "~ -14,-4 -7.6,1 -8.6,11 -14,13 -19.4,11 -20.4,1 z")
  pen.patch(:white, "o -16.4,4 1.4,1.5; o -11.2,4 1.4,1.5")
  pen.dot(:navy, -16.0, 4.0)
  pen.dot(:navy, -10.8, 4.0)
  pen.line(:navy, "~ -16.4,8 -14,9.8 -11.4,8", 0.8)
  pen.at(-14.4, -3.4, 0.9, party_hat)
  tow_ring(edit pen)
}

// A swimmer faces right, and is about 30 mm long.
pub type Swimmer = whale | turtle | jellyfish | narwhal | shoal

pub fn Swimmer.draw(self, edit pen: Pen) {
  match self {
    :whale => whale(edit pen)
    :turtle => turtle(edit pen)
    :jellyfish => jellyfish(edit pen)
    :narwhal => narwhal(edit pen)
    :shoal => for (x, y) in [(-7.0, -7.0), (7.0, -1.0), (-4.0, 7.0)] { pen.at(x, y, 1.0, fish) }
  }
}

fn whale(edit pen: Pen) {
  pen.shape(
    :blue,
    "~ 14,2 12,-5 4,-7 -3,-2 -8,0 -10,-4! -7,-9! -11.6,-7! -16,-8! -13,-3! -9,6 2,9 11,7.6 z",
  )
  pen.line(:navy, "~ 13.6,3 9,4.4 5,2.6; ~ -1,4 -1.4,7 2,5.4", 0.9)
  pen.dot(:white, 7.6, -1.4, 3.0)
  pen.dot(:navy, 8.0, -1.4)
  pen.at(6.0, -6.6, 0.9, party_hat)
}

fn turtle(edit pen: Pen) {
  pen.shape(:yellow, "~ 2,3! 0,10! 6,7 7,3! z; ~ -8,3! -12,8! -6,7 -4,3! z; o 11,-1 4,3.2")
  pen.shape(:green, "~ -11,3! -8,-5 -1,-7.4 6,-4 8.4,3! z")
  pen.line(
    :navy,
    "-8,-4 -4.6,-1 1.6,-1 5,-4.6; -4.6,-1 -5.6,3; 1.6,-1 2.6,3; ~ 11.4,0.6 13,0.9 14.4,0",
    0.7,
  )
  pen.dot(:navy, 12.0, -1.8, 1.1)
  pen.at(10.6, -3.8, 0.75, party_hat)
}

fn jellyfish(edit pen: Pen) {
  pen.line(
    :purple,
    "~ -6,0 -8,5 -6,9 -8,13; ~ -2,0 -3,5 -1,10 -3,15; ~ 2,0 3.4,5 1.6,9 4,14; ~ 6,0 8,4 6.6,8 9,11",
    1.3,
  )
  pen.shape(:orange, "~ -9,0! -7,-7 0,-10 7,-7 9,0! 6,1.4 3,0! 0,1.4 -3,0! -6,1.4 z")
  pen.line(:navy, "~ -2.4,-3.4 0,-2 2.4,-3.4; -3.4,-6.4 -3.4,-5.6; 3.4,-6.4 3.4,-5.6", 0.9)
  pen.at(0.0, -9.6, 0.75, party_hat)
}

fn narwhal(edit pen: Pen) {
  pen.shape(:yellow, "5,-3.6 14,-14 8.4,-1.4 z")
  pen.shape(:gray, "~ 10,2 6,-4 -2,-3 -9,2! -14,-2! -12.6,3.6! -15,8! -9,5.4! 0,9 7,7.6 z")
  pen.line(:navy, "~ 9.4,3.6 6.4,4.8 4,3.4; ~ -1,4 -2,7 1.6,5.4", 0.8)
  pen.dot(:navy, 5.0, 0.2)
  pen.at(-4.0, -9.0, 0.5, heart)
}

pub fn fish(edit pen: Pen) {
  ink: Ink = if pen.rng.chance(0.5) { :orange } else { :yellow }
  pen.shape(ink, "~ 6,0! 1,-3.2 -3.4,0! -6.4,-2.6! -6.4,2.6! -3.4,0! 1,3.2 z")
  pen.dot(:navy, 2.8, -0.5, 1.1)
}
