// One row of a finished carpet: its verse, what it leans on, and what could be woven there instead.
import icons { Icon }
import ../bands { Band, can_weave }
import ../carpet { Carpet, early_rows }
import ../codes { option_number }
import ../fates { fate, substitutes }
import ../sampler { odds }
import ../session
import ../story { chapters }
import ../telling
import ../wording { capitalized }
import ./cards { Cards, Gifts }
import ./chips { Chip }
import ./song { Verse }

pub view Detail(carpet: Carpet, row: Size) {
  band = carpet.bands[row]
  first = carpet.first.bands[row]

  // A hole that comes up by itself only says what it lacks, to leave room for the mends.
  is_brief = session.selected != row

  <section id="picked" class="detail {fate(carpet, row).name}">
    <header>
      <h3 id="detail" class="eyebrow" tabindex="-1">
        "At {chapters[row].age} · {if band.holds() { "" } else { "A hole: " }}{band.choice.title}"
      </h3>
      if not is_brief {
        <button class="ghost small icon" aria-label="Close this row" on.click={session.close_row()}>
          <Icon name={icons.x}/>
        </button>
      }
    </header>
    if not is_brief {
      <Verse band={if band.holds() { band } else { first }}/>
    }
    <div class="terms">
      for at in 0..band.threads.size {
        if is_brief and band.threads[at] is not none { continue }
        <Leaning earlier={carpet.bands[..row]} band={band} first={first} at={at}/>
      }
      if band.holds() {
        <Gifts earlier={carpet.bands[..row]} choice={band.choice}/>
      }
      if band.choice != first.choice {
        <p class="term">"In the first carpet, this row was “{first.choice.title}”."</p>
      } else if carpet.unpicked is none and row > 0 {
        <p class="term odds">{telling.likelihood(odds(carpet.first)[row])}</p>
      }
    </div>
  </section>
  <Alternatives carpet={carpet} row={row}/>
}

// What meets one of a band's needs, and what that stands in for.
view Leaning(earlier: [Band], band: Band, first: Band, at: Size) {
  need = band.choice.needs[at]

  <p class="term leaning">
    if band.threads[at] is some(thread) {
      "{capitalized(need.label)}: "
      <Chip thing={thread.way.thing}/>
      if substitutes(first, band).first_where(swap => swap.at == at) is some(swap) {
        <mark>" in place of {swap.lost.label}"</mark>
      }
      ", from when she was {chapters[thread.from].age}"
      if band.spends(thread.way.thing) { ", " <em class="cost">"given up"</em> }
    } else {
      <span class="lack">{telling.shortfall(earlier, need, first.threads[at]?.way.thing)}</span>
    }
  </p>
}

view Alternatives(carpet: Carpet, row: Size) {
  (earlier, band) = (carpet.bands[..row], carpet.bands[row])
  is_unpicking = carpet.can_unpick(row)

  <section>
    if is_unpicking or carpet.can_mend(row) {
      others = chapters[row].choices.filter(choice => choice != band.choice)
      <h3 id="alternatives" class="eyebrow" tabindex="-1">
        if not others.any(choice => can_weave(earlier, choice)) {
          "Nothing else was open to her then"
        } else if is_unpicking {
          "Unpick it, and choose again"
        } else if band.holds() {
          "Mend it another way"
        } else {
          "Mend the hole"
        }
      </h3>
      <p>{chapters[row].prompt}</p>
      <Cards
        earlier={earlier}
        carpet={carpet}
        leave_out={option_number(row, band.choice)}
        on.pick={if is_unpicking { session.unpick(row, value) } else { session.mend(row, value) }}
      />
    } else if row >= early_rows {
      <p class="aside">"Only the rows up to age {chapters[early_rows - 1].age} can be unpicked."</p>
    } else {
      <p class="aside">"One row at a time. To unpick this one, put the first choice back."</p>
    }
  </section>
}
