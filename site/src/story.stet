// Maral's life, with a chapter for each row of the carpet.
import ./choices { Chapter }
import ./story/age
import ./story/prime
import ./story/youth

pub const chapters: List<Chapter> = [
  youth.summer, youth.fair, youth.trade, youth.matchmaker,
  prime.winter, prime.crossroads, prime.merchant, prime.flood,
  age.soldiers, age.factory, age.dimming, age.last_carpet,
]

pub const row_count = chapters.size
