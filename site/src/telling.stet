// The sentences that explain a row, apart from her verses.
import ./bands { Band, can_meet, source }
import ./carpet { Carpet }
import ./choices { Need }
import ./fates { Fate, Substitute, fate, fates, stands_in, substitutes }
import ./life { Life }
import ./mending { Effects }
import ./sampler { Odds, SamplerLine }
import ./story { chapters }
import ./things { Thing }
import ./wording { listed }

pub fn lack(need: Need) -> Text {
  "She lacks {need.label}: {listed(need.ways.map(way => Text(way.thing.label)), "or")}."
}

// Explains why nothing meets a need, which `usual` met in the first life.
pub fn shortfall(earlier: [Band], need: Need, usual: Thing?) -> Text {
  require not can_meet(earlier, need)

  // Whatever would have met the need, if she had kept it, is said to have been given up.
  claim every way in need.ways {
    if earlier.any(band => band.spends(way.thing)) {
      result.contains("She gave up {way.thing.label} at ")
    }
  }

  var words = ""
  for way in need.ways {
    if way.thing == usual or earlier.any(band => band.spends(way.thing)) {
      words.add("{loss(earlier, way.thing)} ")
    }
  }

  words + lack(need)
}

// Explains why she doesn't have a thing.
fn loss(earlier: [Band], thing: Thing) -> Text {
  require source(earlier, thing) is none

  match earlier.find_last_where(band => band.spends(thing)) {
    some(row) => "She gave up {thing.label} at {chapters[row].age}."
    none => "She has come this far without {thing.label}."
  }
}

// The few words that go under a row's name, if anything has happened to it.
pub fn note(carpet: Carpet, row: Size) -> Text? {
  require row < carpet.bands.size

  // An event that's kept names each of its substitutes, and the thing that each stands in for.
  claim every swap: Substitute {
    if carpet.bands[row].holds() and stands_in(carpet.first.bands[row], carpet.bands[row], swap) {
      result is some(words) and words.contains("{swap.found.label} for {swap.lost.label}")
    }
  }

  // The stitches go by the fate, so they're round just the rows whose note says so.
  claim (result == "mended") == (fate(carpet, row) == :mended)

  match fate(carpet, row) {
    :untouched => none
    :substituted => substitutes(carpet.first.bands[row], carpet.bands[row])
      .map(swap => "{swap.found.label} for {swap.lost.label}")
      .join(", ")
    other => Text(other.label)
  }
}

pub fn counted(kind: Fate, count: Int) -> Text {
  if kind == :hole { count.with_noun("hole", "holes") } else { "{count} {kind.label}" }
}

// The sentences under the heading: "Mending brought back 1 more, at 19." and "Mending cost…"
pub fn what_mending_did(effects: Effects) -> List<Text> {
  (back, cost) = (effects.brought_back, effects.cost)
  var sentences = List<Text>()
  if not back.is_empty() {
    sentences.push("Mending brought back {back.size} more, at {ages(back)}.")
  }

  if not cost.is_empty() {
    sentences.push("Mending cost {cost.size} that had held, at {ages(cost)}.")
  }

  sentences
}

// The sentences on a mending card: "Would bring back 24.", "Would cost…" and "Would undo…"
pub fn what_mend_would_do(effects: Effects) -> List<Text> {
  (back, cost, undone) = (effects.brought_back, effects.cost, effects.undone)
  var sentences = List<Text>()
  if not back.is_empty() { sentences.push("Would bring back {ages(back)}.") }
  if not cost.is_empty() { sentences.push("Would cost {ages(cost)}.") }
  if not undone.is_empty() {
    mends = if undone.size == 1 { "mend" } else { "mends" }
    sentences.push("Would undo the {mends} at {ages(undone)}.")
  }

  if sentences.is_empty() { ["Would neither bring back nor cost a later row."] } else { sentences }
}

// What a screen reader hears of a line of the sampler, after its choice.
pub fn summary(line: SamplerLine) -> Text {
  holes = line.holes()
  gaps = match holes.size {
    0 => "No holes."
    1 => "A hole at {ages(holes)}."
    else => "Holes at {ages(holes)}."
  }

  "At {chapters[line.row].age}. {anyway_out_of_later(line)} would happen anyway. {gaps}"
}

// How many of a line's later rows would happen anyway, as in "6 of 11".
pub fn anyway_out_of_later(line: SamplerLine) -> Text {
  "{line.anyway} of {line.fates.size - line.row - 1}"
}

// The sentence above the sampler's lines.
pub fn hung_on(rows: [Size]) -> Text {
  match rows.size {
    0 => "Nothing hung on any one choice."
    1 => "Most hung on her choice at {ages(rows)}."
    else => "Most hung on her choices at {ages(rows)}."
  }
}

// The sentence below them, as in "In every life: 56 and 80.", if there are any such rows.
pub fn every_life(first: Life, rows: [Size]) -> Text? {
  if rows.is_empty() { return none }
  marked = rows.map(row => {
    mark = if first.bands[row].choice.needs.is_empty() { " (needs nothing)" } else { "" }
    "{chapters[row].age}{mark}"
  })

  "In every life: {listed(marked, "and")}."
}

fn ages(rows: [Size]) -> Text { listed(rows.map(row => "{chapters[row].age}"), "and") }

pub fn likelihood(odds: Odds) -> Text {
  ways = "the {odds.out_of} ways to unpick an earlier row"
  if odds.kept == odds.out_of {
    "Unpick any earlier row, and this still happens."
  } else {
    "Of {ways}, {odds.kept.with_noun("leaves", "leave")} this standing."
  }
}

// What she makes of the second life, by how much of it had to be mended.
pub fn last_words(carpet: Carpet) -> List<Text> {
  all = fates(carpet)
  match all.count(it => it == :mended) {
    0 if not all.has(:substituted) => [
      "I lay awake some nights about that day,",
      "And nothing hung upon it, either way.",
    ]
    0 => [
      "I thought my whole life hung upon that thread.",
      "It seems that something else would hold instead.",
    ]
    1..=3 => [
      "A darn or two, some color that is new,",
      "And still the same old woman showing through.",
    ]
    else => [
      "I hardly know her, with her other ways,",
      "But I would sit and hear her sing her days.",
    ]
  }
}
