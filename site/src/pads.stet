// A player's pad, which shows their key and what their feet can do, and can be held as the key is.
import ./fingers { Holdable }
import ./rules/feet { Feet }
import ./rules/side { Side }
import ./session

fn advice(feet: Feet, side: Side) -> Str {
  match feet.of(side).stance {
    :helpless => "Helpless!"
    :jammed => "A tie! Press again"
    :lifted => "Let go to stamp"
    _ if feet.is_pinned(side) => "Pinned"
    :stamping => "Stamp!"
    :planted | :tensing => "Hold to lift"
  }
}

pub view Pad(side: Side) {
  live robot = if side == :right { session.opponent } else { none }
  live words = if @robot is none {
    advice(session.showing.game.fall.feet, side)
  } else {
    "The computer"
  }

  live is_up = session.showing.game.fall.feet.of(side).is_up()

  <Holdable
    side={side}
    class="pad {side.name}"
    class.up={@is_up}
    role="group"
    aria-label="{side.label} feet"
  >
    if @robot is none {
      <kbd>
        if side == :left { "A" } else { "L" }
      </kbd>
    }
    <div>
      <strong>
        if @robot is some(skill) { {skill.label} } else { "{side.label} feet" }
      </strong>
      <span class="advice">{@words}</span>
    </div>
  </Holdable>
}
