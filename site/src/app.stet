// Left Feet, Right Feet: the page, and its keyboard.
import widgets/shortcuts { Command }
import ./canvas { Staircase }
import ./commentary
import ./controls { side_of_key }
import ./guide { Guide }
import ./menus
import ./play { Play }
import ./rules/game { Game }
import ./rules/side { Side }
import ./session
import ./sound
import ./speaker { BrowserSpeaker, Speaker }
import ./stage { Stage }
import ./viewport { BrowserViewport, Viewport }

with Speaker = BrowserSpeaker {}, Viewport = BrowserViewport {}

// Every tick takes the path from the controls to the rules that play.stet has claims about.
claim never uses Game.tick except [Play.advance]

type Shortcut = pause | mute

const commands: List<Command<Shortcut>> = [
  Command { id: :pause, label: "Pause", keys: "escape" },
  Command { id: :mute, label: "Mute", keys: "m" },
]

var listener = shortcuts.Listener()

// A screen reader is told what the canvas's banners say.
live announcement = match commentary.remark(session.showing.game) {
  some(remark) if session.phase != :title => "{remark.headline} ({remark.detail})"
  else => ""
}

fn hear_key(event: KeyEvent) {
  if event.in_text_field { return }
  if side_of_key(event.key, event.code) is some(side) {
    hear_player_key(event, side)
  } else if not event.repeat and @listener.press(event, commands) is some(shortcut) {
    run(shortcut)
  }
}

fn hear_player_key(event: KeyEvent, side: Side) {
  // In a match, the key counts and is kept from the browser, whatever else is down. On the other
  // screens, the browser keeps its shortcuts.
  spec counts =
    old session.phase is :playing | :paused or not (event.ctrl or event.alt or event.meta)
  claim if counts {
    session.press(:key(event.code), side) called and keep_from_browser called
  } else {
    session.press never called and keep_from_browser never called
  }

  if not session.is_in_match() and (event.ctrl or event.meta or event.alt) { return }
  keep_from_browser(event)
  session.press(:key(event.code), side)
}

fn hear_key_up(event: KeyEvent) {
  // Letting go counts whatever else is down, and only for that key.
  claim session.release(:key(event.code)) called and session.release.calls.size == 1

  // As Alt comes up, a browser may go to its menu, which would take both players' keys away.
  if session.is_in_match() and event.key == "Alt" { keep_from_browser(event) }
  session.release(:key(event.code))
}

// A claim can't name prevent_default itself.
fn keep_from_browser(event: KeyEvent) { event.prevent_default() }

fn run(shortcut: Shortcut) {
  match shortcut {
    :pause => if session.phase == :paused { session.resume() } else { session.pause() }
    :mute => sound.toggle()
  }
}

view Page() {
  <Stage class="dark" on.keydown={hear_key(event)} on.keyup={hear_key_up(event)}>
    <h1 class="sr-only">"Left Feet, Right Feet"</h1>
    <p class="sr-only" role="status" id="commentary">{@announcement}</p>
    <div class="cabinet">
      <Staircase/>
      match session.phase {
        :title => <menus.Setup/>
        :playing | :paused => <menus.InMatch/>
        :finished => <menus.Finished/>
      }
    </div>
    <Guide><shortcuts.Sheet commands={commands}/></Guide>
  </Stage>
}
