// Plays the page by its buttons, and reads back what it says of every row. What it should say is
// worked out here from the two carpets' threads, without the code that finds substitutes.
import test_tabs { BrowserTab, css }
import ./bands { Band }
import ./belongings { belongings }
import ./carpet { Carpet }
import ./chart { chart, of_carpet }
import ./choices { Choice }
import ./codes { spell }
import ./story { chapters }
import ./support/lives { home_life, sample_life, spelled }
import ./support/tabs { open_calm }
import ./wording { listed }

with test_tabs

// The names of what stands in and what it stands in for, in a row whose event is the first one's.
fn swaps(carpet: Carpet, row: Size) -> List<(Text, Text)> {
  (first, band) = (carpet.first.bands[row], carpet.bands[row])
  var pairs = List<(Text, Text)>()
  if band.choice != first.choice { return pairs }
  for at, thread in band.threads {
    now = thread else continue
    was = first.threads[at] else panic("the first life has no holes")
    if now.way.thing != was.way.thing { pairs.push((now.way.thing.label, was.way.thing.label)) }
  }

  pairs
}

fn expected_note(carpet: Carpet, row: Size) -> List<Text> {
  if row < (carpet.unpicked else 12) { return [] }
  if row == carpet.unpicked { return ["rewoven"] }
  if carpet.bands[row].threads.has(none) { return ["a hole"] }
  if carpet.bands[row].choice != carpet.first.bands[row].choice { return ["mended"] }
  if swaps(carpet, row).is_empty() { return ["held"] }
  [swaps(carpet, row).map(((found, lost)) => "{found} for {lost}").join(", ")]
}

// The things that she has before a row, and doesn't have after it.
fn parted_with(carpet: Carpet, row: Size) -> List<Text> {
  after = belongings(carpet.bands[..row + 1])
  belongings(carpet.bands[..row]).filter(thing => not after.has(thing)).map(it => Text(it.label))
}

// A name has a capital where it begins a line, so these are in lower case.
fn names_in(tab: BrowserTab, part: Str) -> List<Text> {
  tab.texts(css("{part} .verse b")).map(name => name.lower_ascii())
}

fn is_choice_invited(tab: BrowserTab) -> Bool {
  tab.texts(css(".eyebrow")).any(words => words.starts_with("Unpick") or words.starts_with("Mend"))
}

// The page runs a list's names together, since each is set off by its figure.
fn gift_lists(earlier: [Band], choice: Choice) -> List<Text> {
  var brought = "", already = ""
  for gift in choice.gifts {
    if belongings(earlier).has(gift) { already.add(gift.label) } else { brought.add(gift.label) }
  }

  var lists = List<Text>()
  if brought != "" { lists.push("Brings {brought}") }
  if already != "" { lists.push("Already in her life: {already}") }
  lists
}

// She takes the first thing that she has for each need, and any others would also do.
fn spares(earlier: [Band], choice: Choice) -> List<Text> {
  var notes = List<Text>()
  for need in choice.needs {
    hers = need.ways.filter(way => belongings(earlier).has(way.thing))
    if hers.size < 2 { continue }
    notes.push("({listed(hers[1..].map(way => Text(way.thing.label)), "or")} would also do)")
  }

  notes
}

// Reads each card that's showing, whether or not it can be pressed.
fn expect_cards_tell(tab: BrowserTab, earlier: [Band]) {
  titles = tab.texts(css(".option strong"))
  offered = chapters[earlier.size].choices.filter(choice => titles.has(choice.title))
  expect tab.texts(css(".option .gifts")) == offered.flat_map(choice => gift_lists(earlier, choice))
  expect tab.texts(css(".option .term small"))
    == offered.flat_map(choice => spares(earlier, choice))
}

fn expected_notes(carpet: Carpet) -> List<Text> {
  List.filled_by(12, row => expected_note(carpet, row)).flat_map(note => note)
}

// `alone` is the carpet as it was just after the unpicking.
fn expect_page_tells(tab: BrowserTab, carpet: Carpet, alone: Carpet) {
  expect tab.texts(css(".rows .note")) == expected_notes(carpet)
  expect tab.texts(css(".rows .title")) == carpet.bands.map(band => band.choice.title)
  later = expected_notes(alone)[1..]
  kept = later.count(note => note != "a hole")
  expect tab.texts(css("#heading"))
    == ["{kept} of the {later.size} later rows would have happened anyway"]
  (before, after) = (chart(carpet.first.bands), of_carpet(carpet))
  changed = List.filled_by(117 * 198, at => before[at] != after[at]).count(it => it)
  expect tab.texts(css(".knots"))
    == ["{changed.with_commas()} of its 23,166 knots differ from the first weaving."]

  var sung = List<Text>(), differences = List<Text>()
  for row, band in carpet.bands {
    tab.click(css("#row-{row}"))
    names = band.threads.filter_map(thread => thread.map(it => Text(it.way.thing.label)))
    expect tab.texts(css(".leaning .chip-of")) == names
    expect tab.texts(css(".leaning mark"))
      == swaps(carpet, row).map(((_, lost)) => "in place of {lost}")
    expect tab.texts(css(".leaning:has(.cost) .chip-of")) == parted_with(carpet, row)
    expect is_choice_invited(tab) == (tab.count(css(".option:enabled")) > 0)
    expect_cards_tell(tab, carpet.bands[..row])
    expect tab.texts(css(".detail .gifts"))
      == if band.holds() { gift_lists(carpet.bands[..row], band.choice) } else { [] }
    if band.threads.has(none) { continue }
    expect names_in(tab, ".detail") == names.map(name => name.lower_ascii())
    sung.append(names)
    for (found, lost) in swaps(carpet, row) { differences.push("With {found} in place of {lost}.") }
  }

  tab.click("Song")
  expect names_in(tab, ".song") == sung.map(name => name.lower_ascii())
  expect tab.texts(css(".difference")).filter(words => words.starts_with("With ")) == differences
  tab.click("Close the song")
}

// Makes a change on the page, and sees that it says the same as before of each earlier row.
fn rework(tab: BrowserTab, row: Size, title: Str) {
  before = tab.texts(css(".rows button"))
  tab.click(css("#row-{row}"))
  tab.click(title)
  expect tab.texts(css(".rows button"))[..row] == before[..row]
}

// Each play is a first life, then an unpicking and any mends, as a row and the option chosen there.
const plays: List<(Text, List<(Size, Size)>)> = [
  (home_life, [(0, 2)]),                     // The row at 35 has two substitutes.
  (home_life, [(2, 1)]),                     // The row at 56 has one, and is a hole all the same.
  (home_life, [(0, 1), (3, 2)]),             // The mend is the only one that's open to her.
  (home_life, [(0, 1), (4, 1), (2, 1)]),     // A higher hole is mended before a lower one.
  (sample_life, [(1, 2), (10, 1), (5, 2)]),  // The second mend changes what the first leans on.
]

test "whatever is unpicked and mended, the page tells each row's fate and names each substitute" {
  set_time_limit(120s)
  (life, steps) = plays[each(0..plays.size)]
  var carpet = spelled(life, life), alone = copy carpet
  tab = open_calm("/?life={life}")
  first_rows = tab.texts(css(".rows button"))
  for at, (row, option) in steps {
    choice = chapters[row].choices[option]
    expect if at == 0 { carpet.unpick(row, choice) } else { carpet.mend(row, choice) }
    if at == 0 { alone = carpet }
    rework(tab, row, choice.title)
    expect tab.address() == "/?life={life}&then={spell(carpet.bands)}"
  }

  expect_page_tells(tab, carpet, alone)
  tab.click("Put the first choice back")
  expect tab.address() == "/?life={life}" and tab.texts(css(".rows button")) == first_rows
}

test "as a life is woven, each card says which gifts she already has, and what would also do" {
  set_time_limit(120s)

  // She gains people, skills and possessions twice, and in the last life regains what she gave up.
  life = each("aabbccabcccc", "bcccbacccccc", sample_life)
  bands = spelled(life, life).bands
  tab = open_calm("/")
  tab.click("Weave her life")
  for row, band in bands {
    expect_cards_tell(tab, bands[..row])
    tab.click(band.choice.title)
  }
}
