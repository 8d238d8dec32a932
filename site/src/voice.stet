// Hums the verse that's showing, once the visitor has asked for sound.
import browser
import ./bands { Band }
import ./session
import ./tunes { Note, keynote, tune }

const beat_seconds = 0.27

pub var is_on = false

// A browser allows sound only after a press, so this is made when the sound is first turned on.
var audio: AudioContext? = none

// The verse that's being hummed goes through this, so that the next one can fade it out.
var playing: GainNode? = none

live showing: Band? = session.sung_row.map(row => session.bands[row])

pub fn toggle() {
  if @audio is none and window.supports("AudioContext") { @audio = AudioContext() }
  @is_on = not @is_on
}

// A test puts a listener in this one's place.
pub port Speaker {
  // Fades out whatever is being hummed, and starts on these notes, if there are any.
  play(notes: List<Note>)
}

pub data BrowserSpeaker {}

pub BrowserSpeaker is Speaker {
  fn play(self, notes: List<Note>) { play_aloud(notes) }
}

task follow_verses {
  restart on @showing, @is_on

  Speaker.play(if @is_on and @showing is some(band) { tune(band) } else { [] })
}

fn play_aloud(notes: [Note]) {
  context = @audio else return
  if @playing.take() is some(last) { last.gain.set_target_at_time(0, context.current_time, 0.05) }
  if not notes.is_empty() { @playing = hum(context, notes) }
}

fn hum(context: AudioContext, notes: [Note]) -> GainNode {
  start = context.current_time + 0.05
  end = start + notes.sum(note => note.beats) * beat_seconds
  output = GainNode(context)
  output.connect(context.destination)
  sing(context, output, notes, start, end)
  drone(context, output, start, end)
  output
}

// One tone slides from note to note and wavers a little, as a voice does.
fn sing(context: AudioContext, output: GainNode, notes: [Note], start: F64, end: F64) {
  tone = OscillatorNode(context, frequency: keynote, type: :triangle)
  breath = GainNode(context, gain: 0)
  var time = start
  for note in notes {
    tone.frequency.set_target_at_time(note.frequency(), time, 0.025)
    breath.gain.set_target_at_time(0.16, time, 0.04)
    time += note.beats * beat_seconds
    breath.gain.set_target_at_time(0, time - note.beats * beat_seconds * 0.25, 0.08)
  }

  waver = OscillatorNode(context, frequency: 5.2)
  cents = GainNode(context, gain: 14)
  waver.connect(cents)
  cents.connect(tone.detune)
  tone.connect(breath)
  breath.connect(output)
  for source in [tone, waver] {
    source.start(start)
    source.stop(end + 1.0)
  }
}

fn drone(context: AudioContext, output: GainNode, start: F64, end: F64) {
  tone = OscillatorNode(context, frequency: keynote / 2.0)
  volume = GainNode(context, gain: 0)
  volume.gain.set_target_at_time(0.06, start, 0.3)
  volume.gain.set_target_at_time(0, end, 0.3)
  tone.connect(volume)
  volume.connect(output)
  tone.start(start)
  tone.stop(end + 2.0)
}
