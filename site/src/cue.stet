// The moments in a game that deserve a flourish or a sound.
import ./rules/coin { Coin, Outcome }
import ./rules/game { Game, rest_ticks }
import ./rules/side { Side }

pub type Cue =
  | lift(Side)
  | stamp(Side)
  | teeter(Side)
  | tie
  | ring(step: Int)  // The coin bounced on a tread.
  | clack            // It came off a wall, a suitcase or a resting shoe.
  | bump
  | knock(Side)
  | drum
  | clang  // It bounced off the lid.
  | landing(Outcome)
  | victory

// What happened in the latest tick, given the coin as it was before.
pub fn cues(before: Coin, game: Game) -> List<Cue> {
  var found = List<Cue>()
  for side in Side.all {
    foot = game.fall.feet.of(side)
    if foot.has_just(:lifted) { found.push(:lift(side)) }
    if foot.has_just(:stamping) { found.push(:stamp(side)) }
    if foot.has_just(:helpless) { found.push(:teeter(side)) }
  }

  if game.fall.feet.left.has_just(:jammed) { found.push(:tie) }
  if coin_cue(before, game.fall.coin) is some(cue) { found.push(cue) }
  if game.is_over() and game.rested == rest_ticks { found.push(:victory) }
  found
}

// A coin that's only rolling is silent, though it touches something in every tick.
fn coin_cue(before: Coin, coin: Coin) -> Cue? {
  hit = try coin.hit
  if coin.outcome() is some(outcome) { return :landing(outcome) }
  is_jolted = coin.speed != before.speed or coin.rise > max(before.rise, 0)
  match hit {
    :knock(shoe) if shoe.kind is :shoe(side) => :knock(side)
    _ if not is_jolted => none
    :tread | :edge => :ring(before.step)
    :bumper(_) => :bump
    :drum => :drum
    :lid => :clang
    else => :clack
  }
}
