// Small made-up choices for testing the rules, so that those tests don't depend on the story.
import ./bands { Band, weave }
import ./carpet { Carpet }
import ./choices { Choice, Need, Way }
import ./codes
import ./life { Life }
import ./story { chapters }
import ./things { Thing }

pub fn gaining(take gifts: List<Thing>) -> Choice { Choice { title: "Gain", gifts } }

pub fn needing(things: [Thing], take gifts: List<Thing> = []) -> Choice {
  Choice { title: "Use", needs: [Need("help", things.map(thing => Way(thing, "with *,")))], gifts }
}

pub fn spending(things: [Thing], take gifts: List<Thing> = []) -> Choice {
  ways = things.map(thing => Way(thing, "sold *,", is_spent: true))
  Choice { title: "Spend", needs: [Need("a price", ways)], gifts }
}

pub fn woven(choices: [Choice]) -> List<Band> {
  var bands = List<Band>()
  for choice in choices { bands.push(weave(bands, choice)) }

  bands
}

pub fn finished(choices: [Choice]) -> Carpet {
  var life = Life()
  for choice in choices { expect life.add(choice) }

  Carpet(life)
}

// What each of a band's threads leads to, as in "mare from 0".
pub fn ends(band: Band) -> List<Text> {
  band.threads.map(thread => thread.map(it => "{it.way.thing.name} from {it.from}") else "loose")
}

// A carpet of the real story, from the letters of its first life and of its present one.
pub fn spelled(first: Str, now: Str) -> Carpet {
  life = codes.read_life(first) else panic("no life is spelled {first}")
  codes.read_carpet(life, now) else panic("no carpet is spelled {now}")
}

pub type Row = Int where 0 <= it < 12
pub type Pick = Int where 0 <= it < 3

// A life of the real story. It takes the next choice along wherever the one that's picked is out of
// her reach.
pub fn lived(picks: [Pick; 12]) -> Life {
  var life = Life()
  for row, pick in picks {
    for offset in 0..3 {
      if life.add(chapters[row].choices[(pick + offset) % 3]) { break }
    }
  }

  life
}
