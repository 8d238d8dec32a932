// Plays the real story at random, and compares the carpet with a plain model that keeps a set of
// what she has, and shares no code with the rules.
import ./anyway { count_anyway }
import ./carpet { Carpet }
import ./choices { Choice, Way }
import ./codes
import ./fates { Fate }
import ./mending { Effects, forecast, mending }
import ./sampler { Odds, SamplerLine, in_every_life, lines, most_hung_on, odds }
import ./story { chapters, row_count }
import ./support/lives { Pick, Row, lived }
import ./things { Thing }

type Step = unpick(Row, Pick) | mend(Row, Pick) | restore

// Returns the ways that she'd take, or none if she can't make the choice.
fn ways_for(choice: Choice, owned: Set<Thing>, usual: [Way]) -> List<Way>? {
  var ways = List<Way>()
  for need in choice.needs {
    open = need.ways.filter(way => owned.has(way.thing))
    ways.push(open.first_where(way => usual.has(way)) else try open.first())
  }

  ways
}

fn expect_model_agrees(carpet: Carpet) {
  var owned = Set<Thing>()
  for row, band in carpet.bands {
    first = carpet.first.bands[row]
    usual = first.threads.filter_map(thread => thread.map(it => it.way))
    is_possible = ways_for(first.choice, owned, usual) is not none
    if row != carpet.unpicked {
      expect (band.holds() and band.choice == first.choice) == is_possible
    }

    if not band.holds() { continue }
    ways = ways_for(band.choice, owned, usual) else panic("row {row} shouldn't hold")
    expect band.threads.filter_map(thread => thread.map(it => it.way)) == ways
    for way in ways {
      if way.is_spent { _ = owned.swap_remove(way.thing) }
    }

    for gift in band.choice.gifts { _ = owned.add(gift) }
  }
}

test "any play agrees with the model, and reads back from its letters" (
  picks: [Pick; 12],
  steps: List<Step>,
) {
  start = Carpet(lived(picks))
  var carpet = copy start
  expect carpet.bands.size == row_count
  for step in steps {
    match step {
      :unpick(row, pick) => _ = carpet.unpick(row, chapters[row].choices[pick])
      :mend(row, pick) => _ = carpet.mend(row, chapters[row].choices[pick])
      :restore => carpet.restore()
    }

    expect_model_agrees(carpet)
    expect codes.read_carpet(start.first, codes.spell(carpet.bands)) == carpet
  }

  carpet.restore()
  expect carpet == start
  expect codes.read_life(codes.spell(start.bands)) == start.first
}

test "after any unpicking, mending from the bottom up makes the carpet whole" (
  picks: [Pick; 12],
  mends: [Pick; 12],
) {
  start = Carpet(lived(picks))
  for row in 0..6 {
    var carpet = copy start
    _ = carpet.unpick(row, chapters[row].choices[mends[row]])
    for later in row + 1..row_count {
      for offset in 0..3 {
        if carpet.bands[later].holds() { break }
        _ = carpet.mend(later, chapters[later].choices[(mends[later] + offset) % 3])
      }
    }

    expect_model_agrees(carpet)
    expect carpet.bands.all(band => band.holds())
    expect carpet.bands[..row] == start.bands[..row]
  }
}

// The ways that she'd take in each row, or none for a hole, given those of an earlier life.
fn ways_through(choices: [Choice], usual: [List<Way>?]) -> List<List<Way>?> {
  var owned = Set<Thing>(), taken = List<List<Way>?>()
  for row, choice in choices {
    taken.push(ways_for(choice, owned, usual[row] else []))
    for way in taken[row] else continue {
      if way.is_spent { _ = owned.swap_remove(way.thing) }
    }

    for gift in choice.gifts { _ = owned.add(gift) }
  }

  taken
}

test "the odds of any life are those of trying each other choice in the model" (picks: [Pick; 12]) {
  life = lived(picks)
  choices = life.bands.map(band => band.choice)
  usual = ways_through(choices, List.filled(12, none))
  var expected = List.filled(12, Odds {})
  for row in 0..6 {
    for choice in chapters[row].choices {
      var other = copy choices
      other[row] = choice
      taken = ways_through(other, usual)
      if choice == choices[row] or taken[row] is none { continue }
      for later in row + 1..12 {
        expected[later].out_of += 1
        if taken[later] is not none { expected[later].kept += 1 }
      }
    }
  }

  expect odds(life) == expected
}

// Lives the first choices again with one of them changed, and compares that with the carpet's own.
fn expect_model_tallies(carpet: Carpet, unpicked: Size) {
  first = carpet.first.bands.map(band => band.choice)
  now = carpet.bands.map(band => band.choice)
  var alone = copy first
  alone[unpicked] = now[unpicked]
  usual = ways_through(first, List.filled(12, none))
  (before, after) = (ways_through(alone, usual), ways_through(now, usual))
  var anyway = 0, expected = Effects { brought_back: [], cost: [], undone: [] }
  for row in unpicked + 1..12 {
    (held, holds) = (before[row] is not none, after[row] is not none and now[row] == first[row])
    if held { anyway += 1 }
    if holds and not held { expected.brought_back.push(row) }
    if held and not holds { expected.cost.push(row) }
  }

  expect count_anyway(carpet) == anyway and mending(carpet) == expected
}

test "after each mend of any unpicking, the heading's figures are the model's" (
  picks: [Pick; 12],
  mends: List<(Row, Pick)>,
) {
  start = Carpet(lived(picks))
  for row in 0..6 {
    for choice in chapters[row].choices {
      var carpet = copy start
      if not carpet.unpick(row, choice) or carpet.unpicked is none { continue }
      expect_model_tallies(carpet, row)
      for (later, pick) in mends {
        if carpet.mend(later, chapters[later].choices[pick]) { expect_model_tallies(carpet, row) }
      }
    }
  }
}

// Lives the carpet's choices again with a mend among them. Above it, each row has its first event
// if that holds, or else its mend if that does.
fn model_forecast(carpet: Carpet, row: Size, choice: Choice) -> Effects? {
  first = carpet.first.bands.map(band => band.choice)
  now = carpet.bands.map(band => band.choice)
  usual = ways_through(first, List.filled(12, none))
  var then = copy now
  then[row] = first[row]
  if row == carpet.unpicked or ways_through(then, usual)[row] is not none { return none }
  then[row] = choice
  if ways_through(then, usual)[row] is none { return none }
  before = ways_through(now, usual)
  var expected = Effects { brought_back: [], cost: [], undone: [] }
  for later in row + 1..12 {
    is_mend = now[later] != first[later]
    held = not is_mend and before[later] is not none
    then[later] = first[later]
    holds = ways_through(then, usual)[later] is not none
    if not holds { then[later] = now[later] }
    if holds and not held { expected.brought_back.push(later) }
    if held and not holds { expected.cost.push(later) }
    if is_mend and (holds or ways_through(then, usual)[later] is none) {
      expected.undone.push(later)
    }
  }

  expected
}

test "whatever has been mended, each card's forecast is the model's" (
  picks: [Pick; 12],
  mends: [Pick; 12],
) {
  var carpet = Carpet(lived(picks))
  _ = carpet.unpick(0, chapters[0].choices[(picks[0] + 1 + mends[0] % 2) % 3])

  // Mending from the top down leaves the most mends above each card.
  for mended in reverse 1..12 {
    if not carpet.mend(mended, chapters[mended].choices[mends[mended]]) { continue }
    for row, chapter in chapters {
      for choice in chapter.choices {
        expect forecast(carpet, row, choice) == model_forecast(carpet, row, choice)
      }
    }
  }
}

fn model_lines(first: [Choice]) -> List<SamplerLine> {
  usual = ways_through(first, List.filled(12, none))
  var expected = List<SamplerLine>()
  for row in 0..6 {
    for choice in chapters[row].choices {
      var other: List<Choice> = first
      other[row] = choice
      taken = ways_through(other, usual)
      if choice == first[row] or taken[row] is none { continue }
      var fates = List.filled(row, Fate.untouched) + [Fate.unpicked]
      for later in row + 1..12 {
        fates.push(match taken[later] {
          none => :hole
          some(ways) => if ways == usual[later] { :held } else { :substituted }
        })
      }

      anyway = taken[row + 1..].count(ways => ways is not none)
      expected.push(SamplerLine { row, choice, fates, anyway })
    }
  }

  expected
}

test "the sampler of any life is the model's, above and below its lines too" (picks: [Pick; 12]) {
  life = lived(picks)
  expected = model_lines(life.bands.map(band => band.choice))
  expect lines(life) == expected

  var most = 1, hung_on = List<Size>(), always: List<Size> = [6, 7, 8, 9, 10, 11]
  for line in expected {
    holes = 11 - line.row - line.anyway
    if holes > most { hung_on.clear() }
    most = max(most, holes)
    if holes == most and not hung_on.has(line.row) { hung_on.push(line.row) }
    always.retain(row => line.fates[row] != :hole)
  }

  expect most_hung_on(expected) == hung_on and in_every_life(life) == always
}
