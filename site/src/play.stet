// A match as it's watched: the game, who's playing it, how fast it runs and where the camera is.
import ./art/effects { Effects }
import ./art/layout
import ./art/rolling
import ./art/station { tread_front }
import ./controls { Controls }
import ./cue { Cue }
import ./rules/coin { ticks_on_step }
import ./rules/crowd { Gait, Seed }
import ./rules/feet { Foot }
import ./rules/game { Fall, Game }
import ./rules/robot { Robot, Skill }
import ./rules/side { Both, Side }
import ./rules/stairs { concourse, pixel, step_height }
import ./rules/turns { turns_only_at_something }

const tick_ms = 1000.0 / 120.0

// Slow motion only spaces the ticks out, so the rules are the same all the way down.
const slow_tick_ms = 2.5 * tick_ms

// After a frame that took longer than this, the game carries on from where the players last saw it.
const longest_frame_ms = 100.0

// However the frames fall, a rival has at least this long to tie.
const tie_ms = 30.0

// In each tick, the camera covers one part in this many of the way to where it's going.
const camera_lag = 28

// The winner's dance holds their key for the first part of each beat. These are in ticks.
const dance_beat = 80
const dance_hold = 36

pub type Play {
  pub readonly game: Game,
  pub readonly ticks: Int = 0,
  pub readonly effects: Effects = Effects(),
  pub readonly forward: Int = rolling.doors,  // This is how far forward the coin is drawn.
  latest_cues: List<Cue> = [],
  robots: Both<Robot?>,
  camera: Int = 0,  // This is the scroll, in hundredths of a pixel.
  unspent_ms: F64 = 0.0,
  tensed_ms: F64 = 0.0,  // This counts from the frame in which feet last tensed.
}
  // The coin is never drawn past the edge, and is within half a pixel of it as its time runs out.
  claim @forward <= rolling.edge
  claim if @game.fall.coin.step < concourse and @game.fall.coin.ticks + 1 >= ticks_on_step {
    @forward >= rolling.edge - pixel / 2
  }

// A side that has no skill is played by a person.
pub fn Play.new(seed: Seed, gait: Gait, skills: Both<Skill?>) -> Play {
  claim every side: Side { result.is_person(side) == (skills.of(side) is none) }
  claim result.game == Game(seed, gait)

  Play {
    game: Game(seed, gait),
    robots: Both {
      left: skills.left.map(skill => Robot(:left, skill, seed)),
      right: skills.right.map(skill => Robot(:right, skill, seed)),
    },
  }
}

pub spec fn Play.is_person(self, side: Side) -> Bool { @robots.of(side) is none }

pub fn Play.scroll(self) -> Int { (@camera + pixel / 2) / pixel }

// Runs as many ticks as fit in the time that has passed, and returns what happened in them.
pub fn Play.advance(edit self, ms: F64, edit controls: Controls) -> List<Cue> {
  // Each tick gets its own reading of the controls, and no key or finger is let go here.
  claim before Play.tick(_, keys) { last Controls.for_tick returned held and keys == held }
  claim if succeeds { Play.tick.calls.size == Controls.for_tick.calls.size }
  claim never uses Game.tick except [Play.tick]
  claim controls.grips == old controls.grips

  var cues = List<Cue>()
  frame_ms = ms.clamp(0.0, longest_frame_ms)
  @unspent_ms += frame_ms
  @tensed_ms += frame_ms
  while @unspent_ms >= @next_tick_ms() and not @is_waiting_for_a_tie() {
    @unspent_ms -= @next_tick_ms()
    @tick(controls.for_tick())
    cues.extend(@latest_cues)
    if Side.all.any(side => @game.fall.feet.of(side).has_just(:tensing)) { @tensed_ms = 0.0 }
  }

  cues
}

// No ticks run during a pause, but letting go still ends a person's tie.
pub fn Play.end_ties(edit self, controls: Controls) {
  claim every side: Side {
    foot = (old @game).fall.feet.of(side)
    is_freed = foot.stance == :jammed and (old self).is_person(side) and not controls.is_held(side)
    @game.fall.feet.of(side) == if is_freed { Foot {} } else { foot }
  }

  claim @game.fall == Fall { ..old @game.fall, feet: @game.fall.feet }
  claim @game.outcomes == old @game.outcomes

  if @robots.left is none and not controls.is_held(:left) { @game.end_tie(:left) }
  if @robots.right is none and not controls.is_held(:right) { @game.end_tie(:right) }
}

// A frame's ticks run all at once, so they could use up a rival's time to tie in an instant. The
// tick that lifts waits for the clock, and a later frame catches up.
fn Play.is_waiting_for_a_tie(self) -> Bool {
  @tensed_ms <= tie_ms and Side.all.any(side => @game.fall.feet.of(side).is_about_to_lift())
}

fn Play.next_tick_ms(self) -> F64 {
  if @game.fall.is_slow() { slow_tick_ms } else { tick_ms }
}

pub fn Play.tick(edit self, keys: Both<Bool>) {
  // Whoever is playing, the coin turns only when it hits something.
  claim if old @game.fall.coin.outcome() is none {
    turns_only_at_something(old @game.fall, @game.fall)
  }

  // That goes for its hop off a step too, when it's drawn on that step's front edge.
  claim if old @game.fall.coin.outcome() is none and @game.fall.coin.hit is some(:edge) {
    layout.coin_bottom(@game.fall.coin, @forward)
      == layout.ground(old @game.fall.coin.step) + tread_front
  }

  // A person's key reaches the rules just as it's held, even against a robot.
  claim before Game.tick(_, given) {
    every side: Side {
      if (old self).is_person(side) and not (old @game).is_over() {
        given.of(side) == keys.of(side)
      }
    }
  }

  claim if (old self).is_person(:left)
      and (old self).is_person(:right)
      and not (old @game).is_over() {
    (old @game).after(keys) returns _ and @game == (old @game).after(keys)
  }

  claim Game.tick.calls.size == 1
  claim every side: Side { @is_person(side) == (old self).is_person(side) }

  before = copy @game.fall.coin
  held = @keys_in_effect(keys)
  @game.tick(held)

  // A hop is from the tread, when the coin's time there is up.
  prove if before.outcome() is none and @game.fall.coin.hit is some(:edge) {
    @game.fall.coin.step == before.step + 1
      and @game.fall.coin.height == step_height
      and @game.fall.coin.ticks == 0
      and before.ticks + 1 >= ticks_on_step
  }

  @ticks += 1
  @latest_cues = cue.cues(before, @game)
  @forward = rolling.next(@forward, @game.fall.coin)
  @effects.tick(@game.fall.coin, @forward, @latest_cues)
  @camera += (layout.scroll_for(@game.fall.coin.step) * pixel - @camera) / camera_lag
}

// A robot's side ignores the keys, and once the match is over, both sides do.
fn Play.keys_in_effect(edit self, keys: Both<Bool>) -> Both<Bool> {
  if @game.is_over() and @game.winner() is some(side) { return dancing_keys(side, @ticks) }

  left = if edit @robots.left is some(robot) { robot.holds(@game.fall) } else { keys.left }
  right = if edit @robots.right is some(robot) { robot.holds(@game.fall) } else { keys.right }
  Both { left, right }
}

// The keys that make the winner's feet lift and stamp, over and over.
fn dancing_keys(winner: Side, ticks: Int) -> Both<Bool> {
  is_held = ticks % dance_beat < dance_hold
  Both { left: is_held and winner == :left, right: is_held and winner == :right }
}
