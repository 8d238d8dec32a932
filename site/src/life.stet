// A life as it's first woven, one row after another.
import ./bands { Band, can_weave, is_sound, weave }
import ./choices { Choice }

// Every band holds, on threads that lead to things she had at the time.
pub type Life { pub readonly bands: List<Band> }
  claim every row, band in @bands { band.holds() and is_sound(@bands[..row], band) }
  claim every row, band in @bands { band == weave(@bands[..row], band.choice) }

pub fn Life.new() -> Life { Life { bands: [] } }

// Returns false if she lacks something that the choice needs.
pub fn Life.add(edit self, choice: Choice) -> Bool {
  claim result == can_weave(old @bands, choice)
  claim @bands == if result { old @bands + [weave(old @bands, choice)] } else { old @bands }

  if not can_weave(@bands, choice) { return false }
  @bands.push(weave(@bands, choice))
  true
}

pub fn Life.take_back(edit self) {
  claim @bands == (old @bands)[..max(old @bands.size - 1, 0)]

  _ = @bands.pop()
}
