// A browser clicks whatever is under a finger as it lifts, which may have appeared since it came
// down. Such a finger is a stray, and presses nothing. The same goes for a mouse.
import browser
import ./session

// Players may still be tapping their pads as the result appears.
const result_guard = 500ms

var is_too_soon = false

// These pointers came down on the screen that's showing, and not too soon.
var meant = Set<Int>()

// This is about the pointer that last came down or lifted.
var is_stray = false

task start_each_screen {
  restart on session.phase

  @meant = Set()
  @is_too_soon = session.phase == :finished
  await sleep(result_guard)
  @is_too_soon = false
}

pub fn keep_from_buttons(page: HTMLElement) {
  page.on_pointerdown(event => {
    @is_stray = @is_too_soon
    if not @is_stray { @meant.add(event.pointer_id) }
  })

  page.on_pointerup(event => @is_stray = not @meant.swap_remove(event.pointer_id))

  // A stray doesn't move the focus either, so Enter does what it would have done.
  page.on_mousedown(event => if @is_stray { event.prevent_default() })
  page.on_click(hear_click(_), capture: true)
}

fn hear_click(event: browser.PointerEvent) {
  is_from_keyboard = event.detail == 0
  if is_from_keyboard or not @is_stray { return }
  event.prevent_default()
  event.stop_propagation()
}
