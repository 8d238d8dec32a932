// What she has at some point in her life, and what a choice would add to that.
import ./bands { Band, has, source }
import ./choices { Choice, Need }
import ./things { Thing }

// The things that she has after these bands.
pub fn belongings(bands: [Band]) -> List<Thing> {
  claim every thing: Thing { result.has(thing) == has(bands, thing) }

  Thing.all.filter(thing => source(bands, thing) is not none)
}

// A choice's gifts, by whether she has each one just before its row.
pub data Gains { brought: List<Thing>, already_hers: List<Thing> }

pub fn gains(earlier: [Band], choice: Choice) -> Gains {
  claim every thing: Thing {
    result.brought.has(thing) == (choice.gifts.has(thing) and not has(earlier, thing))
      and result.already_hers.has(thing) == (choice.gifts.has(thing) and has(earlier, thing))
  }

  claim result.brought.size + result.already_hers.size == choice.gifts.size

  Gains {
    brought: choice.gifts.filter(gift => source(earlier, gift) is none),
    already_hers: choice.gifts.filter(gift => source(earlier, gift) is not none),
  }
}

// What else she has that would meet a need, in the story's order.
pub fn would_also_do(earlier: [Band], need: Need, taken: Thing) -> List<Thing> {
  claim every thing: Thing {
    result.has(thing)
      == (thing != taken and has(earlier, thing) and any way in need.ways { way.thing == thing })
  }

  need.ways
    .map(way => way.thing)
    .filter(thing => thing != taken and source(earlier, thing) is not none)
}
