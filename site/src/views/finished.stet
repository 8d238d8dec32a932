// The panel once the carpet is finished, whether or not a row has been unpicked.
import icons { Icon }
import ../anyway { count_anyway }
import ../carpet { Carpet, early_rows }
import ../chart
import ../fates { Fate, fates }
import ../mending { mending }
import ../session
import ../story { chapters }
import ../strands { threads_from }
import ../telling { counted, what_mending_did }
import ./clicks { is_first_click }
import ./detail { Detail }
import ./reckoning { Reckoning }
import ./song { Sung, Verse }

pub view Finished(carpet: Carpet) {
  if carpet.unpicked is some(row) {
    if session.selected is none and session.sung_row is some(sung) {
      <Sung key={carpet.bands[sung].choice.title} row={sung} band={carpet.bands[sung]}/>
    }
    <Tally carpet={carpet} unpicked={row}/>
  }

  if session.is_comparing {
    <p class="aside">"The loom is showing the first carpet. Press again for the rewoven one."</p>
  } else if session.row_in_hand is some(row) {
    if session.selected is none { <WayToMends row={row}/> }
    <Detail key={row} carpet={carpet} row={row}/>
  } else if carpet.unpicked is none {
    <Invitation carpet={carpet}/>
  } else {
    <Reckoning carpet={carpet}/>
  }
}

// On a phone, the cards of a hole that comes up by itself are out of sight, so this leads to them.
view WayToMends(row: Size) {
  fn show_mends() {
    Window.focus("alternatives")
    Window.scroll_into_view("cards")
  }

  <button class="primary to-mends" on.click={if is_first_click(event) { show_mends() }}>
    <Icon name={icons.arrow_down}/>"Mend the hole at {chapters[row].age}"
  </button>
}

view Invitation(carpet: Carpet) {
  <section class="sung">
    if session.reworked is not none {
      <h2 id="heading" tabindex="-1">"The first carpet is back"</h2>
      <ChangedKnots carpet={carpet}/>
    } else {
      <h2 id="heading" tabindex="-1">"The carpet is finished"</h2>
    }
    if session.sung_row is some(row) { <Verse band={carpet.bands[row]}/> }
  </section>
  <section>
    <h3 class="eyebrow">"Now unpick one early row"</h3>
    <div class="cards">
      for row, band in carpet.bands[..early_rows] key row {
        <button
          class="plain option early"
          aria-label="Unpick {band.choice.title}"
          on.click={if is_first_click(event) { session.select(row) }}
        >
          <Icon name={icons.scissors}/>
          <span><strong>{band.choice.title}</strong><small>" at {chapters[row].age}"</small></span>
          <small class="threads">
            {threads_from(carpet.bands, row).with_noun("thread", "threads")}
          </small>
        </button>
      }
    </div>
    <p class="aside">
      "Or press any band to follow its threads, to " <b class="person">"people"</b> ", "
      <b class="skill">"skills"</b> " and " <b class="possession">"possessions"</b> "."
    </p>
  </section>
}

view Tally(carpet: Carpet, unpicked: Size) {
  later = fates(carpet)[unpicked + 1..]

  <section class="tally">
    <h2 id="heading" tabindex="-1">
      "{count_anyway(carpet)} of the {later.size} later rows would have happened anyway"
    </h2>
    for sentence in what_mending_did(mending(carpet)) { <p class="mending">{sentence}</p> }
    <div class="strip" aria-hidden="true">
      for at, it in later key at {
        <span class={it.name}>"{chapters[unpicked + 1 + at].age}"</span>
      }
    </div>
    <ul class="legend">
      for kind in Fate.all {
        count = later.count(it => it == kind)
        if count > 0 { <li class={kind.name}>{counted(kind, count)}</li> }
      }
    </ul>
    <ChangedKnots carpet={carpet}/>
    <div class="row">
      <button class="small" aria-pressed={session.is_comparing} on.click={session.compare()}>
        <Icon name={icons.eye}/>"See the first carpet"
      </button>
      <button class="small" on.click={if is_first_click(event) { session.restore() }}>
        <Icon name={icons.undo_2}/>"Put the first choice back"
      </button>
    </div>
  </section>
}

// This is counted even after a restoring, so that the page never just takes the rule's word for it.
view ChangedKnots(carpet: Carpet) {
  changed = chart.count_changed(chart.chart(carpet.first.bands), chart.of_carpet(carpet))

  <p class="term knots">
    "{changed.with_commas()} of its {(chart.width * chart.height).with_commas()} knots differ from the first weaving."
  </p>
}
