// The words that she sings for a band.
import ./bands { Band }
import ./choices { Way }
import ./things { Thing }
import ./wording { capitalized }

// The thing that a line names is kept apart from its other words, so that the page can mark it.
pub data Line { before: Text, named: Thing? = none, after: Text = "" }

// Whatever a thread leads to is named in the verse, whether or not it's a substitute.
pub fn verse(band: Band) -> List<Line> {
  claim every thread in band.threads {
    if thread is some(it) { result.any(line => line.named == it.way.thing) }
  }

  // No line is about a thing that the band doesn't lean on, such as one that she has lost.
  claim every line in result {
    if line.named is some(thing) { band.threads.any(thread => thread?.way.thing == thing) }
  }

  var lines: List<Line> = [Line { before: band.choice.opening }]
  for thread in band.threads {
    if thread is some(it) { lines.push(line_for(it.way)) }
  }

  lines.push(Line { before: band.choice.closing })
  lines
}

fn line_for(way: Way) -> Line {
  (before, after) = way.line.cut('*')
  Line { before, named: way.thing, after: after else "" }
}

pub fn Line.name(self) -> Text {
  claim match @named {
    some(thing) => result.equals_no_case_ascii(thing.label)
    none => result.is_empty()
  }

  thing = @named else return ""
  if @before.is_empty() { capitalized(thing.label) } else { thing.label }
}

pub fn Line.words(self) -> Text { "{@before}{@name()}{@after}" }
