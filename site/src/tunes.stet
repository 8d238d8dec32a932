// The tune of a verse. Each line's phrase comes from its words, so a substitute changes the tune
// of just its own line, and a verse that's restored sounds as it did.
import ./bands { Band }
import ./noise { noise }
import ./verses { verse }

// The mode is Hijaz on D, in semitones above the keynote.
const mode = [0, 1, 4, 5, 7, 8, 10, 12]
pub const keynote = 293.66

const rhythm = [1.0, 1.0, 0.5, 0.5, 1.0, 2.5]

pub data Note { semitones: Int, beats: F64 }

pub fn Note.frequency(self) -> F64 { keynote * (2.0).pow(F64(@semitones) / 12.0) }

// A hole has no words, so she only hums the keynote.
pub fn tune(band: Band) -> List<Note> {
  if not band.holds() { return [Note { semitones: 0, beats: 4.0 }] }
  lines = verse(band)
  var notes = List<Note>()
  for at, line in lines {
    notes.append(phrase(line.words(), is_last: at == lines.size - 1))
  }

  notes
}

// A phrase moves by small steps, and is made from its end: the keynote if the verse is over, and
// otherwise the fifth.
pub fn phrase(words: Str, is_last: Bool) -> List<Note> {
  seed = words.bytes.sum(byte => Int(byte))
  var notes = List<Note>(), degree = if is_last { 0 } else { 4 }
  for at, beats in reverse rhythm {
    notes.push(Note { semitones: mode[degree], beats })
    step = [-1, 1, 1, -2, 2][noise(seed, at) % 5]
    degree = if 0 <= degree + step < mode.size { degree + step } else { degree - step }
  }

  notes.reversed()
}
