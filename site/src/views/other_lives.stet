// The sampler, which has a line for each way to unpick the first carpet.
import fields
import icons { Icon }
import extra/data_table { Column, column }
import widgets/dialog { Dialog }
import ../carpet { Carpet }
import ../fates { Fate }
import ../sampler { SamplerLine, in_every_life, lines, most_hung_on }
import ../session
import ../story { chapters, row_count }
import ../telling
import ./clicks { is_first_click }
import ./dialog_header { DialogHeader }

pub view OtherLives(carpet: Carpet) {
  var is_open = false

  <button class="ghost small other-lives" on.click={@is_open = true}>
    <Icon name={icons.git_fork}/>"Other lives"
  </button>
  if @is_open { <Sampler carpet={carpet} on.close={@is_open = false}/> }
}

// The table's record for a line, which is at this position among them.
data Entry { at: Size }

Entry is fields.Fields

// The field of a later row's column is that row's number.
fn columns() -> List<Column> {
  [column("age", "At", has_data: false), column("choice", "Instead", has_data: false)]
    + List.filled_by(row_count - 1, at => {
      column("{at + 1}", "{chapters[at + 1].age}", has_data: false)
    })
    + [column("anyway", "Anyway", has_data: false)]
}

view Sampler(carpet: Carpet, on.close) {
  live all = lines(carpet.first)
  live entries = List.filled_by(@all.size, at => Entry { at })
  live table = data_table.table(@entries, entry => "{entry.at}", columns())

  fn press(line: SamplerLine) {
    session.switch_to(line.row, line.choice)
    on.close()
  }

  <Dialog aria-label="Her other lives" on.close={on.close()}>
    <article class="sampler">
      <DialogHeader
        title="Her other lives"
        close_label="Close the other lives"
        on.close={on.close()}
      />
      <p class="hung-on">{telling.hung_on(most_hung_on(@all))}</p>
      <p class="aside">"Press a line to weave that life."</p>
      <data_table.Table table={@table} label="The ways to unpick the first carpet" cards={false}>
        view cell(entry, field) {
          line = @all[entry.at]
          match field {
            "age" => "{chapters[line.row].age}"
            "choice" => <button
              class="plain row-link"
              aria-current={carpet.is_unpicked_to(line.row, line.choice)}
              aria-describedby="line-{entry.at}"
              on.click={if is_first_click(event) { press(line) }}
            >
              {line.choice.title}
            </button>
            "anyway" => "{telling.anyway_out_of_later(line)}"
            else => <Cell line={line} row={field.to_int() else panic("it isn't a row's column")}/>
          }
        }
      </data_table.Table>
      for at, line in @all key at {
        <p id="line-{at}" class="sr-only" aria-hidden="true">{telling.summary(line)}</p>
      }
      <ul class="legend">
        for kind in [Fate.held, :substituted, :hole] { <li class={kind.name}>{kind.label}</li> }
      </ul>
      if telling.every_life(carpet.first, in_every_life(carpet.first)) is some(sentence) {
        <p class="every-life">{sentence}</p>
      }
    </article>
  </Dialog>
}

view Cell(line: SamplerLine, row: Int) {
  it = line.fates[row]

  if row > line.row {
    <span class="fate {it.name}" role="img" aria-label={it.label}></span>
  }
}
