// Lives and carpets of the real story, for tests. They're spelled as in the page's address.
import ../carpet { Carpet }
import ../codes
import ../life { Life }
import ../story { chapters }

// She sits at Nana's loom, sells the mare to marry Aram, and raises Sona.
pub const home_life = "aaaaaaaaaaaa"

// What the home life becomes when one row is unpicked.
pub const with_goats = "ba----------"   // She follows the goats at 7, which leaves ten holes.
pub const with_school = "caaaaaaaaaaa"  // She goes to school at 7, and substitutes keep every row.

// She joins the pilgrims at 29, which leaves a hole at 41.
pub const with_pilgrims = "aaaaaca-aaaa"

// She follows the goats, and the holes at 15 and 24 are mended. That leaves one at 35.
pub const with_two_mends = "bababa-aaaaa"

// The life that's on the loom at the welcome.
pub const sample_life = "aaabbbaacbac"

// A carpet of the real story, from the letters of its first life and of its present one.
pub fn spelled(first: Str, now: Str) -> Carpet {
  life = codes.read_life(first) else panic("no life is spelled {first}")
  codes.read_carpet(life, now) else panic("no carpet is spelled {now}")
}

pub type Row = Int where 0 <= it < 12
pub type Pick = Int where 0 <= it < 3

// A life of the real story. It takes the next choice along wherever the one that's picked is out of
// her reach.
pub fn lived(picks: [Pick; 12]) -> Life {
  var life = Life()
  for row, pick in picks {
    for offset in 0..3 {
      if life.add(chapters[row].choices[(pick + offset) % 3]) { break }
    }
  }

  life
}
