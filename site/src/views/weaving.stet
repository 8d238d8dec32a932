// The panel while her life is first woven: the verse just sung, and the next decision.
import icons { Icon }
import ../belongings { belongings }
import ../life { Life }
import ../session
import ../story { chapters, row_count }
import ./cards { Cards }
import ./chips { Chips }
import ./clicks { is_first_click }
import ./song { Sung }

pub view Weaving(life: Life) {
  row = life.bands.size
  chapter = chapters[row]

  if session.row_in_hand is some(sung) { <Sung key={sung} row={sung} band={life.bands[sung]}/> }
  <section>
    <h2 id="heading" class="eyebrow" tabindex="-1">
      "Row {row + 1} of {row_count} · Age {chapter.age}"
    </h2>
    <p class="prompt">{chapter.prompt}</p>
    <Cards earlier={life.bands} on.pick={session.choose(value)}/>
    <div class="row">
      <button
        class="ghost small"
        disabled={row == 0}
        on.click={if is_first_click(event) { session.take_back() }}
      >
        <Icon name={icons.undo_2}/>"Take back a row"
      </button>
      <button class="ghost small" on.click={if is_first_click(event) { session.let_her_finish() }}>
        <Icon name={icons.fast_forward}/>"Let her choose the rest"
      </button>
    </div>
  </section>

  if row > 0 {
    <section>
      <h3 class="eyebrow">"Who and what she has"</h3>
      <p class="term belongings"><Chips things={belongings(life.bands)}/></p>
    </section>
  }
}
