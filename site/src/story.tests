import ./choices { Choice }
import ./things { Thing }

fn choices_in(rows: [Chapter]) -> List<Choice> { rows.flat_map(chapter => chapter.choices) }

fn things_needed(choice: Choice) -> List<Thing> {
  choice.needs.flat_map(need => need.ways.map(way => way.thing))
}

test "each row has a choice that needs nothing, so any hole can be mended" {
  for chapter in chapters {
    expect chapter.choices.any(choice => choice.needs.is_empty())
  }
}

test "each row has three choices, for the letters of a link, and no two share a title" {
  expect chapters.map(chapter => Int(chapter.choices.size)) == List.filled(12, 3)
  expect Set.of(choices_in(chapters).map(choice => choice.title)).size == 36
}

test "no thing can meet two needs of one choice, so nothing is spent twice" {
  for choice in choices_in(chapters) {
    things = things_needed(choice)
    expect Set.of(things).size == things.size
  }
}

test "whatever a choice can need, an earlier row can give" {
  for row, chapter in chapters {
    earlier_gifts = choices_in(chapters[..row]).flat_map(choice => choice.gifts)
    for thing in chapter.choices.flat_map(things_needed) { expect earlier_gifts.has(thing) }
  }
}

test "whatever a row can give, a later one can need" {
  for row, chapter in chapters {
    later_needs = choices_in(chapters[row + 1..]).flat_map(things_needed)
    for thing in chapter.choices.flat_map(choice => choice.gifts) { expect later_needs.has(thing) }
  }
}

test "each way's line has one place for the name of its thing" {
  for need in choices_in(chapters).flat_map(choice => choice.needs) {
    for way in need.ways { expect way.line.split('*').list().size == 2 }
  }
}
