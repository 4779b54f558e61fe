import ./hands { neither, playing_alone }
import ./rules/side { Side }

// Plays until the remark changes, where `side` stamps whenever that would help it.
fn next_remark(edit game: Game, side: Side?) -> Text {
  start = remark(game)
  loop {
    game.tick(if side is some(own) { playing_alone(game, own) } else { neither })
    if remark(game) is some(said) and start != said { return "{said.headline} / {said.detail}" }
  }
}

test "a close match, from start to finish" {
  var game = Game(12, :standing), heard = List<Text>()
  expect remark(game) == Remark { headline: "Coin 1", detail: "First to 3 wins" }
  takers: List<Side?> = [:right, none, :right, :left, :left, :left]
  for taker in takers {
    heard.push(next_remark(edit game, taker))
    heard.push(next_remark(edit game, none))
  }

  expect heard == [
    "Right takes it! / Left 0, Right 1",
    "Coin 2 / First to 3 wins",
    "Down the drain / Left 0, Right 1",
    "Coin 3, lid on / First to 3 wins",
    "Right takes it! / Left 0, Right 2",
    "Coin 4 / Right needs one more",
    "Left takes it! / Left 1, Right 2",
    "Coin 5 / Right needs one more",
    "Left takes it! / Left 2, Right 2",
    "Coin 6 / Next hat wins",
    "Left takes it! / Left 3, Right 2",
    "Left feet win! / Left 3, Right 2",
  ]
}

test "in a match that nobody touches, coins go down the drain and stick on the lid by turns" {
  var game = Game(12, :standing)
  expect List.filled_by(6, _ => next_remark(edit game, none)) == [
    "Down the drain / Left 0, Right 0",
    "Coin 2, lid on / First to 3 wins",
    "Stuck on the lid / Left 0, Right 0",
    "Coin 3 / First to 3 wins",
    "Down the drain / Left 0, Right 0",
    "Coin 4, lid on / First to 3 wins",
  ]
}

test "the steps are counted down until slow motion begins" {
  var game = Game(12, :standing), shown = List<Text>()
  while game.outcomes.is_empty() {
    if shown.last() != progress(game) { shown.push(progress(game)) }
    game.tick(neither)
  }

  expect shown.size == 8
  expect shown[..2] == ["Crowd 12", "9 steps to go"]
    and shown[6..] == ["4 steps to go", "Slow motion"]
}
