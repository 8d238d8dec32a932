// Small made-up choices for testing the rules, so that those tests don't depend on the story.
import ../bands { Band, weave }
import ../carpet { Carpet }
import ../choices { Choice, Need, Way }
import ../life { Life }
import ../things { Thing }

pub fn gaining(take gifts: List<Thing>) -> Choice { Choice { title: "Gain", gifts } }

pub fn needing(things: [Thing], take gifts: List<Thing> = []) -> Choice {
  Choice { title: "Use", needs: [Need("help", things.map(thing => Way(thing, "with *,")))], gifts }
}

pub fn spending(things: [Thing], take gifts: List<Thing> = []) -> Choice {
  ways = things.map(thing => Way(thing, "sold *,", is_spent: true))
  Choice { title: "Spend", needs: [Need("a price", ways)], gifts }
}

pub fn woven(choices: [Choice]) -> List<Band> {
  var bands = List<Band>()
  for choice in choices { bands.push(weave(bands, choice)) }

  bands
}

pub fn finished(choices: [Choice]) -> Carpet {
  var life = Life()
  for choice in choices { expect life.add(choice) }

  Carpet(life)
}

// What each of a band's threads leads to, as in "mare from 0".
pub fn ends(band: Band) -> List<Text> {
  band.threads.map(thread => thread.map(it => "{it.way.thing.name} from {it.from}") else "loose")
}
