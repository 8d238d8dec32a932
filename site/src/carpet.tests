import ./support/samples { ends, finished, gaining, needing, spending }

// A row is H for a hole, and otherwise the first letter of its title.
fn outline(carpet: Carpet) -> Text {
  carpet.bands.map(band => Text(if band.holds() { band.choice.title[..1] } else { "H" })).join("")
}

test "a later event is kept with a substitute" {
  var carpet = finished([gaining([:mare]), needing([:mare, :davit])])
  expect carpet.unpick(0, gaining([:davit]))
  expect ends(carpet.bands[1]) == ["davit from 0"]
}

test "no substitute is taken while the first thing is still there" {
  var carpet = finished([gaining([:nana]), gaining([:davit]), needing([:mare, :davit])])
  expect carpet.unpick(0, gaining([:mare]))
  expect ends(carpet.bands[2]) == ["davit from 1"]
}

test "a hole opens the rows that leaned on it, and no others" {
  var carpet = finished([
    gaining([:mare]),
    needing([:mare], gifts: [:davit]),
    gaining([:lute]),
    needing([:davit]),
    needing([:lute]),
  ])
  expect carpet.unpick(0, gaining([:nana]))
  expect outline(carpet) == "GHGHU"
}

test "a substitute that's spent early is missed later" {
  var carpet =
    finished([gaining([:silver]), gaining([:mare]), spending([:silver, :mare]), needing([:mare])])
  expect carpet.unpick(0, gaining([:nana]))
  expect outline(carpet) == "GGSH"
}

test "a mend brings back a later event, even one that was mended first" {
  var carpet = finished([gaining([:mare]), needing([:mare], gifts: [:davit]), needing([:davit])])
  expect carpet.unpick(0, gaining([:nana]))
  expect carpet.mend(2, gaining([:lute]))
  expect outline(carpet) == "GHG"
  expect carpet.mend(1, gaining([:davit]))
  expect outline(carpet) == "GGU"
}

test "a mend stays while it holds, and opens again when it doesn't" {
  var carpet = finished([gaining([:mare]), needing([:mare]), needing([:mare])])
  expect carpet.unpick(0, gaining([:silver]))
  expect carpet.mend(2, spending([:silver]))
  expect carpet.mend(1, gaining([:lute]))
  expect outline(carpet) == "GGS"
  expect carpet.mend(1, spending([:silver]))
  expect outline(carpet) == "GSH"
}

test "a mend leans on the same things, whether it was made before or after a lower one" {
  var carpet = finished([gaining([:mare]), needing([:mare]), needing([:mare])])
  expect carpet.unpick(0, gaining([:nana]))
  var other = copy carpet
  (lower, higher) = (gaining([:lute]), needing([:lute, :nana]))
  expect carpet.mend(2, higher)
  expect ends(carpet.bands[2]) == ["nana from 0"]
  expect carpet.mend(1, lower)
  expect ends(carpet.bands[2]) == ["lute from 1"]
  expect other.mend(1, lower)
  expect other.mend(2, higher)
  expect other == carpet
}

test "only a row that no longer holds can be mended, and only with a choice that does" {
  var carpet = finished([gaining([:mare]), gaining([:lute]), needing([:mare])])
  expect not carpet.mend(2, gaining([:silver]))
  expect carpet.unpick(0, gaining([:nana]))
  expect not carpet.mend(0, gaining([:silver]))
  expect not carpet.mend(1, gaining([:silver]))
  expect not carpet.mend(2, needing([:silver]))
  expect not carpet.mend(3, gaining([:silver]))
  expect carpet.mend(2, needing([:lute]))
}

test "only one row is unpicked at a time, and only one of the first six" {
  var carpet = finished(List.filled(8, gaining([:mare])))
  expect not carpet.unpick(6, gaining([:nana]))
  expect carpet.unpick(5, gaining([:nana]))
  expect not carpet.unpick(4, gaining([:nana]))
  carpet.restore()
  expect carpet.unpick(4, gaining([:nana]))
}

test "putting the first choice back undoes the substitutes and the mends" {
  start = finished([gaining([:mare]), needing([:davit, :mare]), needing([:mare])])
  var carpet = copy start
  expect carpet.unpick(0, gaining([:davit]))
  expect carpet.mend(2, gaining([:lute]))
  expect carpet.unpick(0, gaining([:mare]))
  expect carpet == start
}

test "switching to another unpicking drops the mends, and a switch that's refused keeps them" {
  start = finished([gaining([:mare]), needing([:mare]), gaining([:lute])])
  var carpet = copy start
  expect carpet.switch_to(0, gaining([:nana]))
  expect carpet.mend(1, gaining([:silver]))
  mended = copy carpet
  expect not carpet.switch_to(0, gaining([:nana]))
  expect not carpet.switch_to(2, needing([:silver]))
  expect carpet == mended

  // The mare is hers again once the first choice is back.
  expect carpet.switch_to(2, spending([:mare]))
  expect outline(carpet) == "GUS" and carpet.bands[..2] == start.bands[..2]
}
