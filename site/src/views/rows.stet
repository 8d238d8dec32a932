// A button lies over each band, with the row's name beside the carpet.
import ../fates { fate }
import ../session
import ../story { chapters }
import ../telling { note }

pub view Rows() {
  <ol class="rows" aria-label="The rows of the carpet">
    for row, chapter in chapters key row {
      band = session.on_loom.get(row)
      <li>
        <button
          id="row-{row}"
          class="plain"
          class.current={session.focus == row}
          disabled={band is none}
          aria-pressed={session.selected == row}
          on.click={session.select(if session.selected == row { none } else { row })}
        >
          <span class="age">"{chapter.age} "</span>
          if band is some(it) { <span class="title">{it.choice.title}</span> }
          if not session.is_comparing
              and session.stage is :finished(carpet)
              and note(carpet, row) is some(words) {
            <small class="note {fate(carpet, row).name}">" {words}"</small>
          }
        </button>
      </li>
    }
  </ol>
}
