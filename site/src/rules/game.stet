// A match: one coin after another, until a hat has enough of them.
import ./coin { Coin, Outcome }
import ./crowd { Crowd, Gait, Seed }
import ./feet { Feet }
import ./row { Row }
import ./side { Both, Side }
import ./stairs { first_slow_step }
import ./turns { turns_only_at_something }

pub const coins_to_win = 3

// The wait between one coin's landing and the next one's appearing.
pub const rest_ticks = 240

// One coin's trip down the stairs.
pub data Fall { gait: Gait, crowd: Crowd, feet: Feet = Feet(), coin: Coin = Coin {} }

// The start of a match's coin, where the first is number 0.
fn starting_fall(seed: Seed, coin_number: Int, gait: Gait, has_lid: Bool = false) -> Fall {
  Fall { gait, crowd: crowd.gather(seed, coin_number, gait), coin: Coin { has_lid } }
}

pub fn Fall.row(self) -> read Row { @crowd[@coin.step] }

pub fn Fall.is_slow(self) -> Bool { @coin.step >= first_slow_step and @coin.outcome() is none }

// Whose hat the coin would be knocked toward if this side stamped now, or none if it's out of
// reach.
pub fn Fall.aim(self, side: Side) -> Side? {
  // A stamp in the coming tick does just what this says.
  claim every keys: Both<Bool> {
    if @feet.stamp(keys)?.side == side and @after(keys) returns next {
      is_knocked = next.coin.hit is some(:knock(_))
      match result {
        some(toward) => is_knocked and toward.sign * next.coin.speed > 0
        none => not is_knocked
      }
    }
  }

  coin = @coin.flown()
  shoe = try coin.shoe_in_reach(@row(), side)
  if coin.away_from(shoe) < 0 { :left } else { :right }
}

pub fn Fall.tick(edit self, keys: Both<Bool>) {
  claim if old @coin.outcome() is not none { @coin.outcome() == old @coin.outcome() }
  claim if old @coin.outcome() is none { turns_only_at_something(old self, self) }

  claim @coin.has_lid == old @coin.has_lid

  // A shoe on the ground never moves, even in the tick in which it lands.
  claim every step, row in old @crowd {
    every i, shoe in row.things {
      if shoe.kind is :shoe(side) and @feet.of(side).stance != :lifted {
        @crowd[step].things.get(i)?.x == shoe.x
      }
    }
  }

  // Nothing else moves the feet, the crowd or the coin, so all that's claimed of them holds for a
  // whole tick.
  claim @gait == old @gait and @feet == (old @feet).next(keys)
  claim if @gait == :standing {
    @crowd == old @crowd
  } else {
    every step, row in old @crowd { @crowd[step] == row.next(@feet.lifted()) }
  }

  claim if old @coin.outcome() is none {
    @coin == (old @coin).next(@crowd[old @coin.step], @feet, (old @feet).stamp(keys))
  }

  stamp = @feet.stamp(keys)
  @feet = @feet.next(keys)
  if @gait == :walking { @crowd = @crowd.map(row => row.next(@feet.lifted())) }
  if @coin.outcome() is none { @coin = @coin.next(@row(), @feet, stamp) } else { @coin.hit = none }
}

// The fall one tick later, for claims, which can't call a method that edits.
pub fn Fall.after(self, keys: Both<Bool>) -> Fall {
  var next = self
  next.tick(keys)
  next
}

// Whether a tick with these keys takes this fall to `next`.
pub spec fn Fall.leads_to(self, keys: Both<Bool>, next: Fall) -> Bool {
  @after(keys) returns _ and @after(keys) == next
}

pub type Game {
  pub readonly seed: Seed,
  pub readonly fall: Fall,
  pub readonly outcomes: List<Outcome> = [],  // This has where each coin went, in order.
  pub readonly rested: Int = 0,               // This counts the ticks since the coin landed.
}
  // No hat gets more coins than it takes to win, and there's never a second winner.
  claim coins_in(@outcomes, :left) <= coins_to_win and coins_in(@outcomes, :right) <= coins_to_win
  claim coins_in(@outcomes, :left) < coins_to_win or coins_in(@outcomes, :right) < coins_to_win
  // The lid is on just after a drained coin, so the drain never takes two running.
  claim match @fall.coin.outcome() {
    none => @fall.coin.has_lid == (@outcomes.last() == Outcome.drain)
      and coins_in(@outcomes, :left) < coins_to_win
      and coins_in(@outcomes, :right) < coins_to_win
    some(outcome) => @outcomes.last() == outcome
  }
  claim every i in 1..@outcomes.size { @outcomes[i - 1] != :drain or @outcomes[i] != :drain }

fn coins_in(outcomes: [Outcome], side: Side) -> Int {
  outcomes.count(outcome => outcome == :hat(side))
}

pub fn Game.new(seed: Seed, gait: Gait) -> Game {
  claim result.fall == Fall { gait, crowd: crowd.gather(seed, 0, gait) }
  claim result.seed == seed and result.outcomes.is_empty()

  Game { seed, fall: starting_fall(seed, 0, gait) }
}

pub fn Game.score(self, side: Side) -> Int { coins_in(@outcomes, side) }

pub fn Game.winner(self) -> Side? {
  claim every side: Side {
    (result == side) == (@outcomes.count(outcome => outcome == :hat(side)) >= coins_to_win)
  }

  if @score(:left) == coins_to_win { return :left }
  if @score(:right) == coins_to_win { :right } else { none }
}

// Which coin is in play or has just landed, counting from 1.
pub fn Game.coin_number(self) -> Int {
  if @fall.coin.outcome() is none { @outcomes.size + 1 } else { @outcomes.size }
}

pub fn Game.is_over(self) -> Bool { @winner() is not none and @rested >= rest_ticks }

pub fn Game.tick(edit self, keys: Both<Bool>) {
  // A coin is counted once, as it lands, for the place where it lands.
  spec was_in_play = old @winner() is none and old @fall.coin.outcome() is none
  claim if was_in_play and @fall.coin.outcome() is some(outcome) {
    @outcomes == old @outcomes + [outcome]
  } else {
    @outcomes == old @outcomes
  }

  // Each new coin starts as the first did, which is the start that fairness.stet proves fair. It
  // has a lid just if the last went down the drain.
  claim if old @fall.coin.outcome() is not none and @fall.coin.outcome() is none {
    @fall == Fall {
      gait: @fall.gait,
      crowd: crowd.gather(@seed, @outcomes.size, @fall.gait),
      coin: Coin { has_lid: old @fall.coin.outcome() == Outcome.drain },
    }
  }

  // Until then, the match leaves the keys and the fall alone.
  claim if old @fall.coin.outcome() is none or @fall.coin.outcome() is not none {
    @fall == (old @fall).after(keys)
  }

  claim @seed == old @seed and @fall.gait == old @fall.gait

  is_resting = @winner() is not none or @fall.coin.outcome() is not none
  @fall.tick(keys)
  if is_resting {
    @rest()
  } else if @fall.coin.outcome() is some(outcome) {
    @outcomes.push(outcome)
  }
}

// The match one tick later, for claims.
pub fn Game.after(self, keys: Both<Bool>) -> Game {
  var next = self
  next.tick(keys)
  next
}

pub fn Game.end_tie(edit self, side: Side) { @fall.feet.end_tie(side) }

fn Game.rest(edit self) {
  proved require @fall.coin.outcome() is not none

  @rested += 1
  if @rested >= rest_ticks and @winner() is none {
    was_drained = @fall.coin.outcome() == Outcome.drain
    @fall = starting_fall(@seed, @outcomes.size, @fall.gait, has_lid: was_drained)
    @rested = 0
  }
}
