// A band is one decision, tied by threads to the earlier bands that made it possible. Everything
// here is given just the earlier bands, so a later one can't affect it.
import ./choices { Choice, Need, Way }
import ./things { Thing }

// `from` is the row that brought the thing into her life.
pub data Thread { way: Way, from: Size }

// There's a thread for each of the choice's needs, or none where nothing meets the need.
pub data Band { choice: Choice, threads: List<Thread?> }

// A band that doesn't hold is a hole. It didn't happen, so it brings and spends nothing.
// The other claims are worded with these three, so each has its own claim, which calls no other.
pub fn Band.holds(self) -> Bool {
  claim result == not @threads.has(none)

  @threads.all(thread => thread is not none)
}

pub fn Band.brings(self, thing: Thing) -> Bool {
  claim result == (not @threads.has(none) and any gift in @choice.gifts { gift == thing })

  @holds() and @choice.gifts.has(thing)
}

pub fn Band.spends(self, thing: Thing) -> Bool {
  claim result
    == (not @threads.has(none)
      and any thread in @threads { thread?.way.thing == thing and thread?.way.is_spent == true })

  @holds()
    and @threads.any(thread => thread is some(it) and it.way.is_spent and it.way.thing == thing)
}

// She has a thing if a band brought it, and no band since has spent it.
pub spec fn has(earlier: [Band], thing: Thing) -> Bool {
  any row in 0..earlier.size { has_from(earlier, thing, row) }
}

pub spec fn has_from(earlier: [Band], thing: Thing, row: Int) -> Bool {
  0 <= row < earlier.size
    and earlier[row].brings(thing)
    and every since in row + 1..earlier.size { not earlier[since].spends(thing) }
}

// Returns the latest row that brought the thing, if she still has it.
pub fn source(earlier: [Band], thing: Thing) -> Size? {
  claim (result is not none) == has(earlier, thing)
  claim if result is some(row) { has_from(earlier, thing, row) }
  claim if result is some(row) {
    every since in row + 1..earlier.size { not earlier[since].brings(thing) }
  }

  row = try earlier.find_last_where(band => band.brings(thing) or band.spends(thing))
  if earlier[row].brings(thing) { row } else { none }
}

pub fn can_meet(earlier: [Band], need: Need) -> Bool {
  claim result == any way in need.ways { has(earlier, way.thing) }

  need.ways.any(way => source(earlier, way.thing) is not none)
}

pub fn can_weave(earlier: [Band], choice: Choice) -> Bool {
  claim result == every need in choice.needs {
    any way in need.ways { has(earlier, way.thing) }
  }

  choice.needs.all(need => can_meet(earlier, need))
}

// A thread is one of its need's own ways, and leads to a thing that she has. It's only missing if
// no way would do.
pub spec fn is_tied(earlier: [Band], need: Need, thread: Thread?) -> Bool {
  match thread {
    some(it) => need.ways.has(it.way) and source(earlier, it.way.thing) == it.from
    none => not can_meet(earlier, need)
  }
}

pub spec fn is_sound(earlier: [Band], band: Band) -> Bool {
  band.threads.size == band.choice.needs.size
    and every at, need in band.choice.needs { is_tied(earlier, need, band.threads[at]) }
}

// The thread takes the first of its need's ways that's open to her.
pub spec fn is_first_way(earlier: [Band], need: Need, thread: Thread?) -> Bool {
  thread?.way == need.ways.first_where(way => has(earlier, way.thing))
}

fn tie(earlier: [Band], need: Need) -> Thread? {
  claim is_tied(earlier, need, result) and is_first_way(earlier, need, result)

  for way in need.ways {
    if source(earlier, way.thing) is some(from) { return Thread { way, from } }
  }

  none
}

pub fn weave(earlier: [Band], choice: Choice) -> Band {
  claim result.choice == choice and is_sound(earlier, result)
  claim result.holds() == can_weave(earlier, choice)
  claim every at, need in choice.needs { is_first_way(earlier, need, result.threads[at]) }

  Band { choice, threads: choice.needs.map(need => tie(earlier, need)) }
}

// Whether the band still leans on the same thing, if she still has it.
pub spec fn stays_tied(earlier: [Band], before: Thread?, now: Thread?) -> Bool {
  if before is some(was) and has(earlier, was.way.thing) { now is some(it) and it.way == was.way }
}

fn retie(earlier: [Band], need: Need, before: Thread?) -> Thread? {
  proved require if before is some(was) { need.ways.has(was.way) }
  claim is_tied(earlier, need, result) and stays_tied(earlier, before, result)
  claim if is_tied(earlier, need, before) { result == before }

  if before is some(was) and source(earlier, was.way.thing) is some(from) {
    return Thread { way: was.way, from }
  }

  tie(earlier, need)
}

// Whether each of a band's threads is a way to meet its need, whatever came before it.
pub spec fn is_well_formed(band: Band) -> Bool {
  band.threads.size == band.choice.needs.size and every at, need in band.choice.needs {
    if band.threads[at] is some(it) { need.ways.has(it.way) }
  }
}

// Weaves a band again over a different past. It only takes a substitute for a thing that's gone.
pub fn reweave(earlier: [Band], band: Band) -> Band {
  proved require is_well_formed(band)
  claim result.choice == band.choice and is_sound(earlier, result)
  claim result.holds() == can_weave(earlier, band.choice)
  claim every at, before in band.threads { stays_tied(earlier, before, result.threads[at]) }
  claim if is_sound(earlier, band) { result == band }
  claim every at, need in band.choice.needs {
    result.threads[at]?.way == band.threads[at]?.way and result.threads[at] is not none
      or is_first_way(earlier, need, result.threads[at])
  }

  needs = band.choice.needs
  threads = List.filled_by(needs.size, at => retie(earlier, needs[at], band.threads[at]))
  Band { choice: band.choice, threads }
}
