// Her verses, with the names of things marked in the colors of their threads.
import ../bands { Band }
import ../verses { verse }

pub view Verse(band: Band) {
  <blockquote class="verse">
    for at, line in verse(band) key at {
      <p>
        {line.before}
        if line.named is some(thing) { <b class={thing.kind.name}>{line.name()}</b> }
        {line.after}
      </p>
    }
  </blockquote>
}
