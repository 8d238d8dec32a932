// A button lies over each band, with the row's name beside the carpet.
import ../fates { fate }
import ../session
import ../story { chapters }
import ../telling { note }
import ./clicks { is_first_click }

fn toggle(row: Size) {
  if session.selected == row { session.close_row() } else { session.select(row) }
}

pub view Rows() {
  // On a small screen the loom scrolls, so this keeps the row that's in hand in sight.
  task follow_row {
    restart on session.row_in_hand, session.sung_row

    await next_draw()
    Window.scroll_into_view("row-{session.row_in_hand else session.sung_row else 0}")
  }

  <ol class="rows" aria-label="The rows of the carpet">
    for row, chapter in chapters key row {
      <li>
        <button
          id="row-{row}"
          class="plain"
          class.current={session.row_in_hand == row}
          disabled={row >= session.on_loom.size}
          aria-pressed={session.selected == row}
          on.click={if is_first_click(event) { toggle(row) }}
        >
          <span class="age">"{chapter.age} "</span>
          if session.on_loom.get(row) is some(band) {
            <span class="title">{band.choice.title}</span>
          }
          if not session.is_comparing
              and session.stage is :finished(carpet)
              and note(carpet, row) is some(words) {
            <small class="note {fate(carpet, row).name}">" {words}"</small>
          }
        </button>
      </li>
    }
  </ol>
}
