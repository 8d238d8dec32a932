// The choices that a row offers, with what each would need and bring.
import ../bands { Band, Thread, weave }
import ../belongings { gains, would_also_do }
import ../carpet { Carpet }
import ../choices { Choice, Need }
import ../mending { forecast }
import ../story { chapters }
import ../telling
import ../things { Thing }
import ../wording { capitalized, listed }
import ./chips { Chip, Chips }
import ./clicks { is_first_click }

// The row is the one that follows the earlier bands. Cards that can mend it in a finished carpet
// also say what they would do to the rows above.
pub view Cards(
  earlier: [Band],
  carpet: read Carpet? = none,
  leave_out: Size? = none,
  on.pick: Choice,
) {
  <div id="cards" class="cards">
    for option, choice in chapters[earlier.size].choices key option {
      if option == leave_out { continue }
      band = weave(earlier, choice)
      <button
        class="plain option"
        aria-label={choice.title}
        aria-describedby="option-{option}"
        disabled={not band.holds()}
        on.click={if is_first_click(event) { on.pick(choice) }}
      >
        <strong>{choice.title}</strong>
        <span id="option-{option}" class="terms">
          for at, need in choice.needs key at {
            <Terms earlier={earlier} need={need} thread={band.threads[at]}/>
          }
          <Gifts earlier={earlier} choice={choice}/>
          if carpet is some(standing) and forecast(standing, earlier.size, choice) is some(it) {
            for sentence in telling.what_mend_would_do(it) {
              <span class="prospect">{sentence}</span>
            }
          }
        </span>
      </button>
    }
  </div>
}

view Terms(earlier: [Band], need: Need, thread: Thread?) {
  <span class="term">
    if thread is some(it) {
      others = would_also_do(earlier, need, it.way.thing).map(thing => Text(thing.label))
      <span>"{capitalized(need.label)}: "</span>
      <Chip thing={it.way.thing}/>
      if it.way.is_spent { <em class="cost">" given up"</em> }
      if not others.is_empty() { <small>" ({listed(others, "or")} would also do)"</small> }
    } else {
      <span class="lack">{telling.lack(need)}</span>
    }
  </span>
}

pub view Gifts(earlier: [Band], choice: Choice) {
  gained = gains(earlier, choice)

  <GiftList label="Brings " things={gained.brought}/>
  <GiftList label="Already in her life: " things={gained.already_hers}/>
  if choice.gifts.is_empty() and choice.needs.is_empty() {
    <span class="term">"Needs nothing at all."</span>
  }
}

view GiftList(label: Str, things: [Thing]) {
  if not things.is_empty() {
    <span class="term gifts">{label}<Chips things={things}/></span>
  }
}
