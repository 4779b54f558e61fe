// Plays notes through the browser, unless the sound has been turned off.
import browser
import storage
import ./tunes { Note }

live saved_muted = storage.slot("muted", false)
pub live is_muted = @saved_muted.value

// A browser allows sound only after a click or a key press, so this is made by `wake`.
var audio: AudioContext? = none

pub fn toggle() { @saved_muted.set(not @is_muted) }

pub action wake() {
  restart if running

  if @audio is none and window.supports("AudioContext") { @audio = AudioContext() }
  context = @audio else return

  // If the browser refuses, the game is just silent.
  await context.resume() catch _ { return }
}

pub fn play(note: Note) {
  context = @audio else return
  if @is_muted or context.state != :running { return }
  start = context.current_time + note.delay
  end = start + note.length
  tone = OscillatorNode(context)
  tone.type = match note.wave {
    :pure => :sine
    :soft => :triangle
    :harsh => :square
  }

  tone.frequency.set_value_at_time(note.pitch, start)
  tone.frequency.exponential_ramp_to_value_at_time(note.pitch * note.slide, end)
  volume = GainNode(context)
  volume.gain.set_value_at_time(note.volume, start)
  volume.gain.exponential_ramp_to_value_at_time(0.001, end)
  tone.connect(volume)
  volume.connect(context.destination)
  tone.start(start)
  tone.stop(end)
}
