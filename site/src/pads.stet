// A player's pad, which shows their key and what their feet can do, and can be held as the key is.
import browser
import ./controls { Grip }
import ./rules/feet { Feet }
import ./rules/side { Side }
import ./session

fn advice(feet: Feet, side: Side) -> Str {
  match feet.of(side).stance {
    :helpless => "Helpless!"
    :jammed => "A tie! Press again"
    :lifted => "Let go to stamp"
    _ if feet.is_pinned(side) => "Pinned"
    :stamping => "Stamp!"
    :planted | :tensing => "Hold to lift"
  }
}

// The fingers that have just come down on what this event is for, or come off it.
fn changed_fingers(handle: EventHandle) -> List<Grip> {
  event = browser.event_of(handle)?.as<TouchEvent>() else return []
  event.changed_touches
    .filter(touch => touch.target == event.target)
    .map(touch => Grip.touch(touch.identifier))
}

pub view Pad(side: Side) {
  live robot = if side == :right { session.opponent } else { none }
  live words = if @robot is none {
    advice(session.showing.game.fall.feet, side)
  } else {
    "The computer"
  }

  live is_up = session.showing.game.fall.feet.of(side).is_up()

  // The empty pointermove keeps hold of a finger that slides off the pad. A finger is heard as a
  // touch too, since a browser sends no pointer events while a swipe that began in a pause goes on.
  <div
    class="pad {side.name}"
    class.up={@is_up}
    role="group"
    aria-label="{side.label} feet"
    on.pointerdown={if event.button == 0 { session.press(:pointer(event.id), side) }}
    on.pointermove={}
    on.pointerup={session.release(:pointer(event.id))}
    on.pointercancel={session.release(:pointer(event.id))}
    on.touchstart={for finger in changed_fingers(event.handle) { session.press(finger, side) }}
    on.touchend={for finger in changed_fingers(event.handle) { session.release(finger) }}
    on.touchcancel={for finger in changed_fingers(event.handle) { session.release(finger) }}
    on.contextmenu.prevent={}
  >
    if @robot is none {
      <kbd>
        if side == :left { "A" } else { "L" }
      </kbd>
    }
    <div>
      <strong>
        if @robot is some(skill) { {skill.label} } else { "{side.label} feet" }
      </strong>
      <span class="advice">{@words}</span>
    </div>
  </div>
}
