// Puts a whole frame together, from back to front.
import ../phase { Phase }
import ../play { Play }
import ../rules/game { rest_ticks }
import ./aim
import ./color
import ./concourse { brim, draw_concourse }
import ./effects { draw_confetti }
import ./layout
import ./money
import ./picture { Picture }
import ./signs
import ./station
import ./throng

// `is_shrunk` says that the canvas is shown at less than its own size.
pub fn draw(play: Play, phase: Phase, is_shrunk: Bool = false) -> Picture {
  var picture = draw_world(play)
  if phase == :finished and play.game.winner() is some(side) {
    draw_confetti(edit picture, color.of_side(side), play.game.rested - rest_ticks)
  }

  if phase != :title { signs.draw_scoreboard(edit picture, play.game) }
  match phase {
    :title => signs.draw_title(edit picture, is_shrunk)
    :paused => {
      coin_line = layout.coin_bottom(play.game.fall.coin, play.forward) - play.scroll()
      signs.draw_pause(edit picture, play.game, coin_line, brim - play.scroll())
    }
    :playing | :finished => signs.draw_remark(edit picture, play.game)
  }

  picture
}

fn draw_world(play: Play) -> Picture {
  var picture = Picture { scroll: play.scroll() }
  station.draw_stairs(edit picture)
  draw_concourse(edit picture, play.game.fall.coin.has_lid)
  throng.draw_legs(edit picture, play.game.fall, play.ticks)
  station.draw_walls(edit picture)
  play.effects.draw(edit picture)

  // These come after the legs and the effects, so that neither can hide what the coin hits.
  throng.draw_shoes_and_cases(edit picture, play.game.fall)
  aim.draw_arrow(edit picture, play.game.fall)
  money.draw_takings(edit picture, play.game)
  coin = play.game.fall.coin
  if coin.outcome() is none {
    money.draw_coin(edit picture, coin, play.forward, play.ticks)
  } else {
    money.draw_landed(edit picture, play.game)
  }

  picture.scroll = 0
  picture
}
