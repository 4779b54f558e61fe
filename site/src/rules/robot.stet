// A computer player. It has one key, as a person does, and goes only by what's on the screen.
import random { Rng }
import ./feet { longest_lift }
import ./game { Fall }
import ./side { Side }
import ./stairs { concourse }

// A robot presses up to `dither` ticks after the coin leaves a step. Once it has seen a reason to
// let go, it takes from `reaction` ticks to twice that.
pub table Skill | label: Str   | dither: Int | reaction: Int {
  tourist       | "Tourist"    | 120         | 28
  commuter      | "Commuter"   | 75          | 15
  tap_dancer    | "Tap dancer" | 45          | 5
}

// A slow robot that starts to worry at this point will often be too late.
const worry_age = longest_lift - 40

type Plan =
  | waiting(until: Int)  // It presses once the coin is this many ticks into a step.
  | watching
  | letting_go(ticks: Int)
  | startled(ticks: Int)  // Without this wait after a tie, two robots would tie again at once.

pub type Robot { side: Side, skill: Skill, rng: Rng, plan: Plan }

pub fn Robot.new(side: Side, skill: Skill, seed: Int) -> Robot {
  var rng = random.stream(seed, Int(side))
  plan = Plan.waiting(rng.below(skill.dither))
  Robot { side, skill, rng, plan }
}

// Whether the robot holds its key in the coming tick.
pub fn Robot.holds(edit self, fall: Fall) -> Bool {
  @plan = @next_plan(fall)
  match @plan {
    :waiting(until) => 0 < fall.coin.step < concourse and fall.coin.ticks >= until
    :watching => true
    :letting_go(ticks) => ticks > 0
    :startled(_) => false
  }
}

fn Robot.next_plan(edit self, fall: Fall) -> Plan {
  foot = fall.feet.of(@side)
  match @plan {
    :waiting(_) if foot.is_up() => :watching
    :waiting(_) if foot.stance == :jammed => :startled(@reaction() + @rng.below(20))
    :waiting(_) => @plan
    :watching if foot.is_up() and @has_reason_to_stamp(fall) => :letting_go(@reaction())
    :watching if foot.is_up() => :watching
    :letting_go(ticks) if foot.is_up() => :letting_go(ticks - 1)
    :startled(ticks) if ticks > 0 => :startled(ticks - 1)
    else => :waiting(@rng.below(@skill.dither))
  }
}

fn Robot.reaction(edit self) -> Int { @rng.between(@skill.reaction, 2 * @skill.reaction) }

fn Robot.has_reason_to_stamp(self, fall: Fall) -> Bool {
  fall.aim(@side) == @side or fall.feet.of(@side).age >= worry_age
}
