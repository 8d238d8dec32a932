// Her verses, with the names of things marked in the colors of their threads.
import widgets/dialog { Dialog }
import ../bands { Band }
import ../fates { substitutes }
import ../story { chapters }
import ../verses { verse }
import ./dialog_header { DialogHeader }

// The verse that she has just sung.
pub view Sung(row: Size, band: Band) {
  <section class="sung">
    <h3 id="sung" class="eyebrow" tabindex="-1">"At {chapters[row].age} · {band.choice.title}"</h3>
    <Verse band={band}/>
  </section>
}

pub view Verse(band: Band) {
  <blockquote class="verse">
    for at, line in verse(band) key at {
      <p>
        {line.before}
        if line.named is some(thing) { <b class={thing.kind.name}>{line.name()}</b> }
        {line.after}
      </p>
    }
  </blockquote>
}

// The whole song from the start, with a note wherever it has left the first one.
pub view Song(first: [Band], bands: [Band], on.close) {
  <Dialog aria-label="Maral’s song" on.close={on.close()}>
    <article class="song">
      <DialogHeader title="Maral’s song" close_label="Close the song" on.close={on.close()}/>
      for row, band in bands key row {
        <section>
          <h3 class="eyebrow">"At {chapters[row].age}"</h3>
          <p class="aside">{chapters[row].prompt}</p>
          if band.holds() {
            <Verse band={band}/>
            <Differences first={first[row]} band={band}/>
          } else {
            <p class="difference">"Here there is a hole, and she only hums."</p>
          }
        </section>
      }
    </article>
  </Dialog>
}

view Differences(first: Band, band: Band) {
  if band.choice != first.choice {
    <p class="difference">"In the first carpet, this was “{first.choice.title}”."</p>
  }
  for swap in substitutes(first, band) key swap.at {
    <p class="difference">"With {swap.found.label} in place of {swap.lost.label}."</p>
  }
}
