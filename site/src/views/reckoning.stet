// What a rewoven life comes to, once it has no holes.
import ../belongings { belongings }
import ../carpet { Carpet }
import ../fates { fate, substitutes }
import ../story { chapters }
import ../telling
import ../things { Thing }
import ./chips { Chips }

pub view Reckoning(carpet: Carpet) {
  (before, after) = (belongings(carpet.first.bands), belongings(carpet.bands))

  <section class="sung">
    <h3 class="eyebrow">"The carpet is whole"</h3>
    <blockquote class="verse">
      for line in telling.last_words(carpet) { <p>{line}</p> }
    </blockquote>
  </section>
  <Changes carpet={carpet}/>
  <section>
    <h3 class="eyebrow">"What stays with her at the end"</h3>
    <Held label="Only in this life: " things={after.filter(thing => not before.has(thing))}/>
    <Held label="Only in the first: " things={before.filter(thing => not after.has(thing))}/>
    <Held label="In both: " things={after.filter(thing => before.has(thing))}/>
  </section>
}

view Changes(carpet: Carpet) {
  <ul class="changes">
    for row, band in carpet.bands key row {
      first = carpet.first.bands[row]
      age = chapters[row].age
      if fate(carpet, row) == :mended {
        <li class="mended">"At {age}, “{first.choice.title}” became “{band.choice.title}”."</li>
      }
      for swap in substitutes(first, band) key swap.at {
        <li class="substituted">"At {age}, {swap.found.label} stood in for {swap.lost.label}."</li>
      }
    }
  </ul>
}

view Held(label: Str, things: [Thing]) {
  if not things.is_empty() {
    <p class="term belongings">{label}<Chips things={things}/></p>
  }
}
