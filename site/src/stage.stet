// The page's outermost element. While a match is being played, it's fixed to what's in view.
import browser
import ./fingers
import ./session
import ./viewport { Viewport }

pub view Stage(children: view(), ...main) {
  <main
    ...
    class.playing={session.phase == :playing}
    on.mount={
      Viewport.follow()
      fingers.guard(element)
    }
  >
    children()
  </main>
}
