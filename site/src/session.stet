// The page's state: which screen it's on, the match that it's showing, and what's being held.
import ./controls { Controls, Grip }
import ./phase { Phase }
import ./play { Play }
import ./rules/crowd { Gait, Seed }
import ./rules/robot { Skill }
import ./rules/side { Both, Side }
import ./sound
import ./speaker { Speaker }

pub var phase = Phase.title

// The computer's skill, if it has the right feet.
pub var opponent: Skill? = none

pub var gait = Gait.walking
pub var seed = any_seed()
pub var showing = demo()
var held = Controls()

fn any_seed() -> Seed { 1 + Random.below(9999) }

// Two robots play behind the title.
fn demo() -> Play {
  Play(any_seed(), @gait, Both { left: :commuter, right: :commuter })
}

pub fn is_in_match() -> Bool { @phase is :playing | :paused }

// This is for going into a match or out of one, when the pads come or go.
fn go_to(next: Phase) {
  @phase = next
  @held.keep_only_held_keys()
  if next == :playing { Speaker.wake() }
}

pub fn choose_opponent(skill: Skill?) { @opponent = skill }

pub fn choose_gait(chosen: Gait) {
  if chosen == @gait { return }
  @gait = chosen
  @showing = demo()
}

pub fn start(crowd_seed: Seed) {
  @seed = crowd_seed
  @showing = Play(crowd_seed, @gait, Both { left: none, right: @opponent })
  go_to(:playing)
}

pub fn start_with_new_crowd() { start(any_seed()) }

pub fn pause() {
  // Neither pausing nor carrying on lets go of anybody's key or pad.
  claim @held.grips == old @held.grips

  if @phase == :playing {
    @phase = :paused
    @held.pause()
  }

  end_ties_if_paused()
}

pub fn resume() {
  if @phase != :paused { return }
  end_pause()
  Speaker.wake()
}

// This is apart from `resume`, since a proof can't tell what the speaker leaves alone.
fn end_pause() {
  claim @held.grips == old @held.grips

  @phase = :playing
  @held.resume()
}

pub fn quit() {
  @showing = demo()
  go_to(:title)
}

pub fn press(grip: Grip, side: Side) {
  // Nothing that's going on in the match keeps a press from the controls.
  claim Controls.press(_, grip, side) called

  @held.press(grip, side)
}

pub fn release(grip: Grip) {
  claim Controls.release(_, grip) called

  @held.release(grip)
  end_ties_if_paused()
}

fn end_ties_if_paused() {
  if @phase == :paused { @showing.end_ties(@held) }
}

pub fn advance(ms: F64) {
  if @phase == :paused { return }
  cues = @showing.advance(ms, edit @held)
  if @phase == :playing { sound.play(cues, @showing.game.fall.is_slow()) }
  if not @showing.game.is_over() { return }
  if @phase == :title { @showing = demo() }
  if @phase == :playing { go_to(:finished) }
}

// A key or a finger that's let go while the player is away is never reported. Going to another page
// or another app doesn't always blur the window.
task pause_when_away {
  loop {
    await Window.wait_for(["blur", "pagehide", "visibilitychange"])
    @held = Controls()
    pause()
  }
}
