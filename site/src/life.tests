import ./support/samples { gaining, needing, spending }

test "a choice is refused until she has what it needs" {
  var life = Life()
  expect not life.add(needing([:mare]))
  expect life.bands.is_empty()
  expect life.add(gaining([:mare]))
  expect life.add(needing([:mare]))
}

test "taking back a row returns what it spent" {
  var life = Life()
  expect life.add(gaining([:mare]))
  expect life.add(spending([:mare]))
  expect not life.add(needing([:mare]))
  life.take_back()
  expect life.add(needing([:mare]))
}

test "an empty loom has nothing to take back" {
  var life = Life()
  life.take_back()
  expect life.bands.is_empty()
}
