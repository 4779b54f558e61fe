// The notes that each cue plays.
import ./cue { Cue }
import ./rules/side { Side }

pub type Wave = pure | soft | harsh

// A note slides from `pitch` hertz to `slide` times that. `delay` and `length` are in seconds.
pub data Note {
  pitch: F64,
  length: F64,
  volume: F64,
  wave: Wave = :soft,
  slide: F64 = 1.0,
  delay: F64 = 0.0,
}

// The coin rings down a pentatonic scale, with a note for each step. These are semitones above
// the C over middle C.
const stair_scale = [31, 28, 26, 24, 21, 19, 16, 14, 12, 9, 7]

fn hertz(semitones: Int) -> F64 { 523.25 * (2.0).pow(F64(semitones) / 12.0) }

// An overtone that's out of tune is what makes it sound like metal.
fn chime(semitones: Int, delay: F64 = 0.0) -> List<Note> {
  [
    Note { pitch: hertz(semitones), length: 0.45, volume: 0.12, wave: :pure, delay },
    Note { pitch: hertz(semitones) * 2.76, length: 0.12, volume: 0.03, wave: :pure, delay },
  ]
}

fn tune(semitones: [Int], beat: F64) -> List<Note> {
  var notes = List<Note>()
  for i, note in semitones { notes.append(chime(note, delay: F64(i) * beat)) }
  notes
}

// The two sides' feet are a fourth apart, so that a player can hear whose they are.
fn voice(side: Side) -> F64 {
  if side == :left { 131.0 } else { 175.0 }
}

fn at_full_speed(cue: Cue) -> List<Note> {
  match cue {
    :lift(side) => [Note { pitch: 2.0 * voice(side), length: 0.09, volume: 0.08, slide: 1.6 }]
    :stamp(side) => [Note { pitch: voice(side), length: 0.2, volume: 0.4, slide: 0.3 }]
    :teeter(_) => [Note { pitch: 700.0, length: 0.8, volume: 0.2, slide: 0.15 }]
    :tie => [Note { pitch: 110.0, length: 0.2, volume: 0.08, wave: :harsh }]
    :ring(step) => chime(stair_scale[step])
    :clack => [Note { pitch: 900.0, length: 0.05, volume: 0.1, slide: 0.6 }]
    :bump => [Note { pitch: 330.0, length: 0.14, volume: 0.06, wave: :harsh, slide: 2.0 }]
    :knock(_) => tune([19, 24], 0.05)
    :drum => [Note { pitch: 210.0, length: 0.4, volume: 0.45, wave: :pure, slide: 0.45 }]
    :clang | :landing(:stuck) => [
      Note { pitch: 440.0, length: 0.5, volume: 0.2 },
      Note { pitch: 647.0, length: 0.3, volume: 0.05, wave: :harsh },
      Note { pitch: 1214.0, length: 0.4, volume: 0.1, wave: :pure },
    ]
    :landing(:hat(_)) => tune([12, 16, 19, 24], 0.08)
    :landing(:drain) => [
      Note { pitch: 180.0, length: 0.18, volume: 0.3, wave: :pure, slide: 4.0, delay: 0.2 },
    ]
    :victory => tune([7, 12, 16, 19, 16, 19, 24, 24], 0.13)
  }
}

// In slow motion, everything is an octave lower and twice as long, as on a slowed tape.
pub fn notes(cue: Cue, is_slow: Bool) -> List<Note> {
  stretch = if is_slow { 2.0 } else { 1.0 }
  at_full_speed(cue).map(note => Note {
    ..note,
    pitch: note.pitch / stretch,
    length: note.length * stretch,
    delay: note.delay * stretch,
  })
}
