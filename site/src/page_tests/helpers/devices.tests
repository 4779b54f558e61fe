// What a page test has in place of the browser's speaker and viewport.
import ../../speaker { Speaker }
import ../../tunes { Note }
import ../../viewport { Viewport }

pub data FakeSpeaker { pitches: List<F64> = [] }

pub FakeSpeaker is Speaker {
  fn wake(self) {}

  fn play(edit self, note: Note) { @pitches.push(note.pitch) }
}

// Zooming is left to test/zoomed.mjs.
pub data FakeViewport {}

pub FakeViewport is Viewport {
  fn follow(self) {}
}
