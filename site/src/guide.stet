// The instructions under the game.
import ./rules/game { coins_to_win }

// `children` is the list of keyboard shortcuts.
pub view Guide(children: view()) {
  <section class="guide" aria-label="How to play">
    <div>
      <h2>"Lift"</h2>
      <p>
        <b class="left">"Left"</b>
        " holds A or ←, and "
        <b class="right">"Right"</b>
        " holds L or →. "
        "The pads work too. All your shoes go up, and the coin rolls under them. "
        "Your rival's are pinned, and bounce it back."
      </p>
    </div>
    <div>
      <h2>"Stamp"</h2>
      <p>
        "Let go, and a shoe that's close knocks the coin away from it and off the step. "
        "Wait for an arrow in your own color. A held lift knocks harder than a tap."
      </p>
    </div>
    <div>
      <h2>"Walk"</h2>
      <p>
        "In a walking crowd, a lifted shoe swings the way that the arrow on its coat points. "
        "It can go only a stride, so walking takes both of you. "
        "Trolleys roll by themselves, and everyone turns back from whatever's in the way."
      </p>
    </div>
    <div>
      <h2>"Don't teeter"</h2>
      <p>
        "You have just over a second in the air. Any longer, and your feet drop and you're helpless. "
        "If you both press at once, nobody lifts until they press again."
      </p>
    </div>
    <div>
      <h2>"Fill your hat"</h2>
      <p>
        "The first to {coins_to_win} coins wins, and the drain counts for nobody. "
        "Once it takes a coin, it has a lid for the next. "
        "The lid bounces that coin into the nearer hat, unless nothing has touched it. "
        "Then it sticks in the middle, and is nobody's."
      </p>
      children()
    </div>
  </section>
}
