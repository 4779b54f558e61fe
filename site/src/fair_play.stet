// The proof that a whole match between two people favors neither. It carries rules/fairness.stet up
// to Play.tick, which is what the page runs. Nothing here runs on the page.
import ./play { Play }
import ./rules/crowd { Gait, Seed }
import ./rules/fairness
import ./rules/side { Both, Side }

fn start(seed: Seed, gait: Gait) -> Play { Play(seed, gait, Both { left: none, right: none }) }

fn after(play: Play, keys: Both<Bool>) -> Play {
  var next = play
  next.tick(keys)
  next
}

spec fn has_two_people(play: Play) -> Bool { play.is_person(:left) and play.is_person(:right) }

// This holds on any step and at any score, whichever press came first.
pub proof fn a_tie_lifts_neither_person(play: Play, keys: Both<Bool>) {
  require has_two_people(play) and not play.game.is_over()
  require every side: Side {
    stance = play.game.fall.feet.of(side).stance
    stance == :tensing or (stance == :planted and keys.of(side))
  }

  claim if after(play, keys) returns next {
    every side: Side {
      next.game.fall.feet.of(side).stance is not :lifted | :tensing
    }
  }
}

spec fn are_mirrored(one: Play, other: Play) -> Bool {
  has_two_people(one)
    and has_two_people(other)
    and fairness.are_mirrored_games(one.game, other.game)
}

spec fn leads_to(play: Play, keys: Both<Bool>, next: Play) -> Bool {
  after(play, keys) returns _ and identical(after(play, keys), next)
}

proof fn each_tick_is_fair(one: Play, other: Play, keys: Both<Bool>) {
  require are_mirrored(one, other) and not one.game.is_over()
  require after(one, keys) returns _ and after(other, keys.swapped()) returns _
  claim are_mirrored(after(one, keys), after(other, keys.swapped()))

  fairness.each_tick_of_a_game_is_fair(one.game, other.game, keys)
}

// Whether `one` is a match from its start, tick by tick, when these keys are held, and `other` is
// the match with the same number when the players trade keys. They stop at the end of the match, if
// not before.
spec fn are_traded(seed: Seed, gait: Gait, keys: [Both<Bool>], one: [Play], other: [Play]) -> Bool {
  one.size == keys.size + 1
    and other.size == keys.size + 1
    and start(seed, gait) returns _
    and identical(one[0], start(seed, gait))
    and identical(other[0], start(seed, gait))
    and every i in 0..keys.size {
      not one[i].game.is_over()
        and leads_to(one[i], keys[i], one[i + 1])
        and leads_to(other[i], keys[i].swapped(), other[i + 1])
    }
}

pub proof fn each_match_is_fair(
  seed: Seed,
  gait: Gait,
  keys: [Both<Bool>],
  one: [Play],
  other: [Play],
  tick: Int,
) {
  require are_traded(seed, gait, keys, one, other) and 0 <= tick <= keys.size
  claim are_mirrored(one[tick], other[tick])
  claim every side: Side {
    one[tick].game.score(side) == other[tick].game.score(side.rival())
      and (one[tick].game.winner() == side) == (other[tick].game.winner() == side.rival())
  }

  if tick > 0 {
    each_match_is_fair(seed, gait, keys, one, other, tick - 1)
    each_tick_is_fair(one[tick - 1], other[tick - 1], keys[tick - 1])
  }
}
