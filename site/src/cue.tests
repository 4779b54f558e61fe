import ./rules/side { Both }

// Everything but the coin's ringing, while Left holds from one tick to another.
fn cues_when_left_holds(from: Int, to: Int, ticks: Int) -> List<Cue> {
  var game = Game(12, :standing), heard = List<Cue>()
  for tick in 0..ticks {
    before = copy game.fall.coin
    game.tick(Both { left: from <= tick < to, right: false })
    heard.append(cues(before, game))
  }

  heard.filter(cue => cue is not :ring(_))
}

expect cues_when_left_holds(200, 270, 280) == [:lift(:left), :stamp(:left), :knock(:left)]
expect cues_when_left_holds(0, 160, 280) == [:lift(:left), :teeter(:left)]
expect cues_when_left_holds(0, 0, 2400) == [:landing(:drain)]
