// Plays each cue's notes, unless the sound has been turned off.
import storage
import ./cue { Cue }
import ./speaker { Speaker }
import ./tunes

live saved_muted = storage.slot("muted", false)
pub live is_muted = @saved_muted.value

pub fn toggle() { @saved_muted.set(not @is_muted) }

pub fn play(cues: [Cue], is_slow: Bool) {
  if @is_muted { return }
  for cue in cues {
    for note in tunes.notes(cue, is_slow) { Speaker.play(note) }
  }
}
