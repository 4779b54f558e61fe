// The browser's audio. It's behind a port, so that a test can hear what's played.
import browser
import ./tunes { Note }

pub port Speaker {
  // A browser allows sound only after a click or a key press, so call this during one.
  wake()
  play(note: Note)
}

var audio: AudioContext? = none

pub data BrowserSpeaker {}

pub BrowserSpeaker is Speaker {
  fn wake(self) { start_audio() }

  fn play(self, note: Note) {
    if speaker.audio is some(context) and context.state == :running { schedule(context, note) }
  }
}

action start_audio() {
  restart if running

  if @audio is none and window.supports("AudioContext") { @audio = AudioContext() }
  context = @audio else return

  // If the browser refuses, the game is just silent.
  await context.resume() catch _ { return }
}

fn schedule(context: AudioContext, note: Note) {
  start = context.current_time + note.delay
  end = start + note.length
  tone = OscillatorNode(context)
  tone.type = match note.wave {
    :pure => :sine
    :soft => :triangle
    :harsh => :square
  }

  tone.frequency.set_value_at_time(note.pitch, start)
  tone.frequency.exponential_ramp_to_value_at_time(note.pitch * note.slide, end)
  volume = GainNode(context)
  volume.gain.set_value_at_time(note.volume, start)
  volume.gain.exponential_ramp_to_value_at_time(0.001, end)
  tone.connect(volume)
  volume.connect(context.destination)
  tone.start(start)
  tone.stop(end)
}
