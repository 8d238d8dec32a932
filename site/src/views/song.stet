// Her verses, with the names of things marked in the colors of their threads.
import ../bands { Band }
import ../story { chapters }
import ../verses { verse }

// The verse that she has just sung.
pub view Sung(row: Size, band: Band) {
  <section class="sung">
    <h3 id="sung" class="eyebrow" tabindex="-1">"At {chapters[row].age} · {band.choice.title}"</h3>
    <Verse band={band}/>
  </section>
}

pub view Verse(band: Band) {
  <blockquote class="verse">
    for at, line in verse(band) key at {
      <p>
        {line.before}
        if line.named is some(thing) { <b class={thing.kind.name}>{line.name()}</b> }
        {line.after}
      </p>
    }
  </blockquote>
}
