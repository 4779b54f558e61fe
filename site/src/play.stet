// A match as it's watched: the game, who's playing it, how fast it runs and where the camera is.
import ./art/layout
import ./controls { Controls }
import ./rules/crowd { Seed }
import ./rules/game { Game }
import ./rules/robot { Robot, Skill }
import ./rules/side { Both }
import ./rules/stairs { pixel }

const tick_ms = 1000.0 / 120.0

// Slow motion only spaces the ticks out, so the rules are the same all the way down.
const slow_tick_ms = 2.5 * tick_ms

// After a frame that took longer than this, the game carries on from where the players last saw it.
const longest_frame_ms = 100.0

pub type Play {
  pub readonly game: Game,
  pub readonly ticks: Int = 0,
  robots: Both<Robot?>,
  camera: Int = 0,  // This is the scroll, in hundredths of a pixel.
  unspent_ms: F64 = 0.0,
}

// A side that has no skill is played by a person.
pub fn Play.new(seed: Seed, skills: Both<Skill?>) -> Play {
  Play {
    game: Game(seed),
    robots: Both {
      left: skills.left.map(skill => Robot(:left, skill, seed)),
      right: skills.right.map(skill => Robot(:right, skill, seed)),
    },
  }
}

pub fn Play.scroll(self) -> Int { (@camera + pixel / 2) / pixel }

// Runs as many ticks as fit in the time that has passed.
pub fn Play.advance(edit self, ms: F64, edit controls: Controls) {
  @unspent_ms += ms.clamp(0.0, longest_frame_ms)
  while @unspent_ms >= @next_tick_ms() {
    @unspent_ms -= @next_tick_ms()
    @tick(controls.for_tick())
  }
}

fn Play.next_tick_ms(self) -> F64 {
  if @game.fall.is_slow() { slow_tick_ms } else { tick_ms }
}

pub fn Play.tick(edit self, keys: Both<Bool>) {
  left = if edit @robots.left is some(robot) { robot.holds(@game.fall) } else { keys.left }
  right = if edit @robots.right is some(robot) { robot.holds(@game.fall) } else { keys.right }
  @game.tick(Both { left, right })
  @ticks += 1
  @camera += (layout.scroll_for(@game.fall.coin.step) * pixel - @camera) / 28
}
