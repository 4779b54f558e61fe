// How the page hears fingers and the mouse. A browser expects one person at a time, and this game
// has two, so there are three troubles. Each has a part of this file, which gives the reason for
// every guard, including those in fingers.css.
//
// 1. Once a browser takes a finger for a swipe or a selection, it sends no pointer events for any
//    other. So in play, `keep_gestures_from_browser` lets it take none. A pause has to scroll, and
//    a swipe that began there can't be taken back, so `Holdable` hears the pads even then.
// 2. It makes no click of a tap while another finger is down. So a match's buttons are `Tappable`.
// 3. It clicks whatever is under a finger as it lifts, which may have appeared since it came down.
//    So `keep_strays_from_buttons` stops those clicks, on every screen.
//
// Some guards overlap, but none is spare, since each covers something that the others don't. No
// test sees the page's styles in play, which are for a real phone's double tap and long press.
import browser
import ./controls { Grip }
import ./rules/side { Side }
import ./session

// `page` is the outermost element.
pub fn guard(page: HTMLElement) {
  keep_gestures_from_browser(page)
  keep_strays_from_buttons(page)
}

// 1. Swipes and the pads

// In play, fingers.css turns off swipes, zooms by touch, pulling to reload and selecting. These are
// what a style can't stop.
fn keep_gestures_from_browser(page: HTMLElement) {
  // A browser reads `touch-action` only as a finger comes down, so a finger that has rested since
  // the pause could still start a swipe. This can't replace that style, since a double tap zooms
  // without moving.
  page.on_touchmove(event => if is_playing() { event.prevent_default() })

  // A page that's fixed can't scroll, but a wheel or a trackpad could still zoom it, or go Back.
  page.on_wheel(event => if is_playing() { event.prevent_default() })

  // A long press or a right click would open a menu over the match.
  page.on_contextmenu(event => if is_playing() { event.prevent_default() })
}

fn is_playing() -> Bool { session.phase == :playing }

// Holds a side's key down while a finger or the mouse's left button is on it.
//
// A finger is heard twice, as a pointer and as a touch, and each is a grip of its own. That's
// harmless, since a side is held until its last grip is let go.
// - Only pointer events tell of a mouse or a pen.
// - Only touch events go on during a swipe that began in a pause.
// - The empty pointermove has Stet capture the pointer, so it's heard to lift wherever it has gone.
// - A pad can be held in a pause too, when the rest of the page is the browser's. So it keeps its
//   own menu shut, and fingers.css stops swipes and selections that start on it.
pub view Holdable(side: Side, children: view(), ...div) {
  <div
    ...
    class="holdable"
    on.pointerdown={if event.button == 0 { session.press(:pointer(event.id), side) }}
    on.pointermove={}
    on.pointerup={session.release(:pointer(event.id))}
    on.pointercancel={session.release(:pointer(event.id))}
    on.touchstart={for finger in changed_fingers(event.handle) { session.press(finger, side) }}
    on.touchend={for finger in changed_fingers(event.handle) { session.release(finger) }}
    on.touchcancel={for finger in changed_fingers(event.handle) { session.release(finger) }}
    on.contextmenu.prevent={}
  >
    children()
  </div>
}

// The fingers that have just come down on what this event is for, or come off it. The event also
// lists any that changed elsewhere at the same moment, such as the rival's.
fn changed_fingers(handle: EventHandle) -> List<Grip> {
  event = browser.event_of(handle)?.as<TouchEvent>() else return []
  event.changed_touches
    .filter(touch => touch.target == event.target)
    .map(touch => Grip.touch(touch.identifier))
}

// 2. A second finger on a button

// A button that works while a pad is held. A mouse or a key clicks it, but a finger presses it as
// the touch ends, and the click that might follow is prevented.
//
// That route needs no guard against strays, since a touch ends on the element where it began. But
// it does so even if the finger has slid off, which only the pointerup just before it can tell. A
// swipe has no pointerup, so these buttons take no touch during one.
pub view Tappable(children: view(), on.press, ...button) {
  var was_lifted_here = false

  <button
    ...
    on.click={on.press()}
    on.pointerdown={@was_lifted_here = false}
    on.pointerup={@was_lifted_here = 0.0 <= event.x < event.width and 0.0 <= event.y < event.height}
    on.touchend={
      if not @was_lifted_here { return }
      event.prevent_default()
      on.press()
    }
  >
    children()
  </button>
}

// 3. Stray clicks

// Players may still be tapping their pads as the result appears, so whatever comes down in this
// time is a stray too.
const result_guard = 500ms
var is_too_soon = false

// These pointers are down, and came down on the screen that's showing, not too soon. Any other is a
// stray.
var welcome_pointers = Set<Int>()

// A mousedown doesn't say whose it is, and a click comes once its pointer has gone. So both go by
// the pointer that last came down or lifted.
var is_last_pointer_stray = false

task start_each_screen {
  restart on session.phase

  @welcome_pointers = Set()
  @is_too_soon = session.phase == :finished
  await sleep(result_guard)
  @is_too_soon = false
}

fn keep_strays_from_buttons(page: HTMLElement) {
  page.on_pointerdown(event => {
    @is_last_pointer_stray = @is_too_soon
    if not @is_too_soon { @welcome_pointers.add(event.pointer_id) }
  })

  page.on_pointerup(event => {
    @is_last_pointer_stray = not @welcome_pointers.swap_remove(event.pointer_id)
  })

  // A stray doesn't move the focus either, so Enter does what it would have done.
  page.on_mousedown(event => if @is_last_pointer_stray { event.prevent_default() })

  // This captures the click on its way down, before any button hears it.
  page.on_click(stop_if_stray(_), capture: true)
}

fn stop_if_stray(click: browser.PointerEvent) {
  is_from_keyboard = click.detail == 0
  if is_from_keyboard or not @is_last_pointer_stray { return }
  click.prevent_default()
  click.stop_propagation()
}
