import ./support/samples { ends, gaining, needing, spending, woven }

test "a need takes the first of its ways that she has" {
  bands = woven([gaining([:idris]), gaining([:mare]), needing([:davit, :mare, :idris])])
  expect ends(bands[2]) == ["mare from 1"]
}

test "a thing that's used stays, and one that's spent is gone" {
  bands = woven([gaining([:mare]), needing([:mare]), spending([:mare]), needing([:mare])])
  expect bands.map(band => band.holds()) == [true, true, true, false]
}

test "a thing that was spent can be gained again" {
  bands = woven([gaining([:silver]), spending([:silver]), gaining([:silver]), needing([:silver])])
  expect ends(bands[3]) == ["silver from 2"]
}

test "a hole brings nothing and spends nothing" {
  both = Choice { ..gaining([:aram]), needs: spending([:mare]).needs + needing([:nana]).needs }
  bands = woven([gaining([:mare]), both])
  expect ends(bands[1]) == ["mare from 0", "loose"]
  expect source(bands, :mare) == 0
  expect source(bands, :aram) is none
}

test "a band can't meet a need with its own gift" {
  expect not can_weave([], needing([:mare], gifts: [:mare]))
}
