// Plays the pool's sounds, once the viewer has asked for them.
import browser
import ./notes { Note }
import ./rules/event

pub var is_on = false

// A browser allows sound only after a click, so this is made when the sound is first turned on.
var audio: AudioContext? = none

pub fn toggle() {
  if @audio is none and window.supports("AudioContext") { @audio = AudioContext() }
  @is_on = not @is_on
}

pub fn answer(happened: event.Event) {
  if @is_on and @audio is some(context) {
    for note in notes.for_event(happened) { play(context, note) }
  }
}

fn play(context: AudioContext, note: Note) {
  start = context.current_time + note.delay
  end = start + note.seconds
  tone = OscillatorNode(context)
  tone.frequency.set_value_at_time(note.pitch, start)
  tone.frequency.exponential_ramp_to_value_at_time(note.pitch * note.slide, end)

  // A note that began at full volume would click.
  volume = GainNode(context)
  volume.gain.set_value_at_time(0.0005, start)
  volume.gain.exponential_ramp_to_value_at_time(note.volume, start + 0.012)
  volume.gain.exponential_ramp_to_value_at_time(0.0005, end)

  tone.connect(volume)
  volume.connect(context.destination)
  tone.start(start)
  tone.stop(end)
}
