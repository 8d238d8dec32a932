// A button lies over each band, with the row's name beside the carpet.
import ../session
import ../story { chapters }

pub view Rows() {
  <ol class="rows" aria-label="The rows of the carpet">
    for row, chapter in chapters key row {
      band = session.on_loom.get(row)
      <li>
        <button
          id="row-{row}"
          class="plain"
          class.current={session.focus == row}
          disabled={band is none or session.stage is :welcome}
          aria-pressed={session.selected == row}
          on.click={session.select(if session.selected == row { none } else { row })}
        >
          <span class="age">"{chapter.age} "</span>
          if band is some(it) { <span class="title">{it.choice.title}</span> }
        </button>
      </li>
    }
  </ol>
}
