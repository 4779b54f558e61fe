// Puts a whole frame together, from back to front.
import ../play { Play }
import ./concourse { draw_concourse }
import ./money
import ./picture { Picture }
import ./station
import ./throng

pub fn draw(play: Play) -> Picture {
  var picture = Picture { scroll: play.scroll() }
  station.draw_stairs(edit picture)
  draw_concourse(edit picture)
  throng.draw_crowd(edit picture, play.game.fall, play.ticks)
  station.draw_walls(edit picture)
  coin = play.game.fall.coin
  if coin.outcome() is none {
    money.draw_coin(edit picture, coin, play.ticks)
  } else {
    money.draw_sinking(edit picture, coin, play.game.rested)
  }

  picture
}
