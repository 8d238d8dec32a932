import ./story { chapters }
import ./story/youth
import ./support/samples { woven }

test "a verse names what the band really used" {
  for (first, line) in [
    (0, "The mare climbed through the dark and never slipped,"),
    (2, "Good Idris led me over in the dark,"),
  ] {
    bands = woven([
      youth.summer.choices[1],
      youth.fair.choices[first],
      youth.trade.choices[1],
      youth.matchmaker.choices[1],
    ])
    expect verse(bands[3])[1].words() == line
  }
}

test "a verse has its opening, a line for each need, and its closing" {
  bands = woven([youth.summer.choices[0], youth.trade.choices[0]])
  expect verse(bands[1]).map(line => line.words()) == [
    "Anush the dyer wanted no one new.",
    "She saw my fine knotting, and she stood aside,",
    "And seven years my arms were red and blue.",
  ]
}

test "every line of the story is sung whole, with its thing's name in place of the star" {
  for need in chapters.flat_map(chapter => chapter.choices).flat_map(choice => choice.needs) {
    for way in need.ways {
      written = way.line.replace("*", way.thing.label)
      words = line_for(way).words()
      expect words[1..] == written[1..] and words[..1] == written[..1].upper_ascii()
    }
  }
}
