// Draws the arrow that shows where a stamp would send the coin.
import ../rules/game { Fall }
import ./color
import ./layout { ground, screen_x }
import ./picture { Picture }
import ./sprite { Sprite }

const arrow = Sprite("""
  .....ccc......
  .....ckcc.....
  .....ckkcc....
  cccccckXkcc...
  ckkkkkkXXkcc..
  ckXXXXXXXXkcc.
  ckXXXXXXXXXkcc
  ckXXXXXXXXXkcc
  ckXXXXXXXXkcc.
  ckkkkkkXXkcc..
  cccccckXkcc...
  .....ckkcc....
  .....ckcc.....
  .....ccc......
  """)

// While lifted feet could reach the coin, an arrow shows whose hat a stamp would send it toward.
pub fn draw_arrow(edit picture: Picture, fall: Fall) {
  lifter = fall.feet.lifted() else return
  toward = fall.aim(lifter) else return
  picture.stand(
    arrow,
    screen_x(fall.coin.x) + toward.sign * 4,
    ground(fall.coin.step) + 17,
    tint: color.of_side(toward),
    is_flipped: toward == :left,
  )
}
