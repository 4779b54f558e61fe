// What the game says about itself, on the canvas and to a screen reader.
import ./rules/game { Game, coins_to_win }
import ./rules/stairs { concourse }

pub data Remark { headline: Text, detail: Text }

pub fn score(game: Game) -> Text { "Left {game.score(:left)}, Right {game.score(:right)}" }

pub fn progress(game: Game) -> Text {
  step = game.fall.coin.step
  if game.fall.is_slow() { return "Slow motion" }
  if 0 < step < concourse { "{concourse - step} steps to go" } else { "Crowd {game.seed}" }
}

// There's no remark while the coin is among the feet, where it would be in the way.
pub fn remark(game: Game) -> Remark? {
  if game.is_over() and game.winner() is some(side) {
    return Remark { headline: "{side.label} feet win!", detail: score(game) }
  }

  match game.fall.coin.outcome() {
    some(:hat(side)) => Remark { headline: "{side.label} takes it!", detail: score(game) }
    some(:drain) => Remark { headline: "Down the drain", detail: score(game) }
    some(:stuck) => Remark { headline: "Stuck on the lid", detail: score(game) }
    none if game.fall.coin.step == 0 => Remark {
      headline: "Coin {game.coin_number()}"
        + (if game.fall.coin.has_lid { ", lid on" } else { "" }),
      detail: stakes(game),
    }
    none => none
  }
}

fn stakes(game: Game) -> Text {
  match (coins_to_win - game.score(:left), coins_to_win - game.score(:right)) {
    (1, 1) => "Next hat wins"
    (1, _) => "Left needs one more"
    (_, 1) => "Right needs one more"
    else => "First to {coins_to_win} wins"
  }
}
