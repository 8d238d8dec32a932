// The words that she sings for a band.
import ./bands { Band }
import ./choices { Way }
import ./things { Thing }
import ./wording { capitalized }

// The thing that a line names is kept apart from its other words, so that the page can mark it.
pub data VerseLine { before: Text, named: Thing? = none, after: Text = "" }

// Whatever a thread leads to is named in the verse, whether or not it's a substitute.
pub fn verse(band: Band) -> List<VerseLine> {
  claim every thread in band.threads {
    if thread is some(it) { result.any(line => line.named == it.way.thing) }
  }

  // No line is about a thing that the band doesn't lean on, such as one that she has lost.
  claim every line in result {
    if line.named is some(thing) { band.threads.any(thread => thread?.way.thing == thing) }
  }

  var lines: List<VerseLine> = [VerseLine { before: band.choice.opening }]
  for thread in band.threads {
    if thread is some(it) { lines.push(line_for(it.way)) }
  }

  lines.push(VerseLine { before: band.choice.closing })
  lines
}

fn line_for(way: Way) -> VerseLine {
  (before, after) = way.line.cut('*')
  VerseLine { before, named: way.thing, after: after else "" }
}

pub fn VerseLine.name(self) -> Text {
  claim match @named {
    some(thing) => result.equals_no_case_ascii(thing.label)
    none => result.is_empty()
  }

  thing = @named else return ""
  if @before.is_empty() { capitalized(thing.label) } else { thing.label }
}

pub fn VerseLine.words(self) -> Text { "{@before}{@name()}{@after}" }
