// The canvas, and the loop that runs the game and paints each frame.
import browser
import ./art/color { Color }
import ./art/picture { Picture, screen_height, screen_width }
import ./art/scene
import ./session

fn paint(pen: CanvasRenderingContext2D, picture: Picture) {
  var color = Color.ink
  pen.fill_style = color.css
  pen.fill_rect(0, 0, screen_width, screen_height)
  for block in picture.blocks {
    if block.color != color {
      color = block.color
      pen.fill_style = color.css
    }

    pen.fill_rect(block.x, block.y, block.width, block.height)
  }
}

fn animate(element: HTMLCanvasElement) {
  pen = element.get_context("2d") else return
  var last_frame = await Window.next_frame()
  loop {
    is_shrunk = session.phase == :title and element.client_height < screen_height
    paint(pen, scene.draw(session.showing, session.phase, is_shrunk: is_shrunk))
    now = await Window.next_frame()
    session.advance(now - last_frame)
    last_frame = now
  }
}

pub view Staircase() {
  live seed = session.showing.game.seed
  live gait = session.showing.game.fall.gait

  <canvas
    width={screen_width}
    height={screen_height}
    role="img"
    aria-label="A coin among the red left feet and blue right feet of {@gait.name} crowd {@seed}"
    on.mount={await animate(element)}
  ></canvas>
}
