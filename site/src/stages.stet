// How far a visit has come, which is all that the page's address records.
import ./carpet { Carpet }
import ./codes
import ./life { Life }
import ./story { row_count }

pub type Stage = welcome | weaving(Life) | finished(Carpet)

pub fn Stage.of_life(life: Life) -> Stage {
  if life.bands.size == row_count { :finished(Carpet(life)) } else { :weaving(life) }
}

// Whether the visitor has any rows. The carpet on the welcome page isn't theirs yet.
pub fn Stage.has_rows(self) -> Bool {
  match self {
    :welcome => false
    :weaving(life) => not life.bands.is_empty()
    :finished(_) => true
  }
}

// `life` spells the first weaving, and `then` the carpet after an unpicking. Returns none if they
// spell something that couldn't have been woven.
pub fn Stage.read(life: Text?, then: Text?) -> Stage? {
  first = try codes.read_life(life else return if then is none { :welcome } else { none })
  rewoven = then else return Stage.of_life(first)
  if first.bands.size != row_count { return none }
  :finished(try codes.read_carpet(first, rewoven))
}

pub fn Stage.address(self) -> Href {
  match self {
    :welcome => "?"
    :weaving(life) => "?life={codes.spell(life.bands)}"
    :finished(carpet) if carpet.unpicked is none => "?life={codes.spell(carpet.bands)}"
    :finished(carpet) => "?life={codes.spell(carpet.first.bands)}&then={codes.spell(carpet.bands)}"
  }
}
