// Weddings for the tests to share.
import random
import ./card { Card }
import ./seating
import ./wedding { Wedding }

pub const names: List<Text> = [
  "Great Aunt Wilhelmina",
  "Jo",
  "Zoë Nguyễn-Ågren",
  "李明",
  "Bartholomew",
  "Peggy Quigley",
  "Dr Иван",
  "Mum & Dad",
]

pub type GuestCount = Int where 1 <= it <= 8

pub fn sample(guests: GuestCount) -> Wedding {
  Wedding("Ada", "Bo", names[..guests], "We set out with rather more than this.")
}

pub fn sample_card(edit rng: random.Rng, guests: GuestCount) -> Card {
  occasion = sample(guests)
  card.design(edit rng, occasion, seating.seats(occasion.guests, occasion.partners))
}
