import browser
import storage
import ./music { Note }

live muted_slot = storage.slot("muted", false)

pub live is_muted = @muted_slot.value

// A browser allows sound only after a click or a key press, so this is made for the first note.
var audio: AudioContext? = none

pub fn toggle() { @muted_slot.set(not @is_muted) }

pub fn play(notes: [Note]) {
  if @is_muted or notes.is_empty() { return }
  if @audio is none and window.supports("AudioContext") { @audio = AudioContext() }
  context = @audio else return
  for note in notes { ring(context, note) }
}

fn ring(context: AudioContext, note: Note) {
  start = context.current_time + note.delay
  tone = OscillatorNode(context, frequency: note.frequency(), type: :triangle)
  envelope = GainNode(context, gain: 0.0)
  envelope.gain.set_value_at_time(0.0, start)
  envelope.gain.linear_ramp_to_value_at_time(note.volume, start + 0.01)
  envelope.gain.exponential_ramp_to_value_at_time(0.001, start + note.length)
  tone.connect(envelope)
  envelope.connect(context.destination)
  tone.start(start)
  tone.stop(start + note.length)
}
