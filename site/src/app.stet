// Left Feet, Right Feet: the page, and its keyboard.
import widgets/shortcuts { Command }
import ./canvas { Staircase }
import ./commentary
import ./controls { side_of_key }
import ./guide { Guide }
import ./menus
import ./play { Play }
import ./rules/game { Game }
import ./session
import ./sound
import ./speaker { BrowserSpeaker, Speaker }

with Speaker = BrowserSpeaker {}

// Every tick takes the path from the controls to the rules that play.stet has claims about.
claim never uses Game.tick except [Play.advance]

type Shortcut = pause | mute

const commands: List<Command<Shortcut>> = [
  Command { id: :pause, label: "Pause", keys: "escape" },
  Command { id: :mute, label: "Mute", keys: "m" },
]

var listener = shortcuts.Listener()

// A screen reader is told what the canvas's banners say.
live announcement = match commentary.remark(session.showing.game) {
  some(remark) if session.phase != :title => "{remark.headline} ({remark.detail})"
  else => ""
}

fn hear_key(event: KeyEvent) {
  if event.in_text_field or event.ctrl or event.meta or event.alt { return }
  if side_of_key(event.key, event.code) is some(side) {
    event.prevent_default()
    session.press(:key(event.code), side)
  } else if not event.repeat and @listener.press(event, commands) is some(shortcut) {
    run(shortcut)
  }
}

fn run(shortcut: Shortcut) {
  match shortcut {
    :pause => if session.phase == :paused { session.resume() } else { session.pause() }
    :mute => sound.toggle()
  }
}

view Page() {
  <main class="dark" on.keydown={hear_key(event)} on.keyup={session.release(:key(event.code))}>
    <h1 class="sr-only">"Left Feet, Right Feet"</h1>
    <p class="sr-only" role="status" id="commentary">{@announcement}</p>
    <div class="cabinet">
      <Staircase/>
      match session.phase {
        :title => <menus.Setup/>
        :playing => <menus.Playing/>
        :paused => <menus.Paused/>
        :finished => <menus.Finished/>
      }
    </div>
    <Guide><shortcuts.Sheet commands={commands}/></Guide>
  </main>
}
