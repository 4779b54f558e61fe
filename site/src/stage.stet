// The page's outermost element. While a match is being played, it's fixed to what's in view, and
// the browser is kept from taking over any finger.
import browser
import ./session
import ./strays
import ./viewport { Viewport }

pub view Stage(children: view(), ...main) {
  live is_playing = session.phase == :playing

  <main
    ...
    class.playing={@is_playing}
    on.mount={
      Viewport.follow()
      strays.keep_from_buttons(element)
    }
    on.wheel={if @is_playing { event.prevent_default() }}
    on.touchmove={if @is_playing { event.prevent_default() }}
    on.contextmenu={if @is_playing { event.prevent_default() }}
  >
    children()
  </main>
}
