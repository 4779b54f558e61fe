import browser
import ./art/picture { screen_height, screen_width }
import ./art/scene
import ./canvas
import ./play { Play }
import ./rules/side { Both }

var demo = Play(1, Both { left: :commuter, right: :commuter })

fn animate(element: HTMLCanvasElement) {
  pen = element.get_context("2d") else return
  var last_frame = await Window.next_frame()
  loop {
    now = await Window.next_frame()
    @demo.advance(now - last_frame, Both { left: false, right: false })
    last_frame = now
    canvas.paint(pen, scene.draw(@demo))
  }
}

view Page() {
  <main>
    <canvas
      width={screen_width}
      height={screen_height}
      role="img"
      aria-label="A station staircase"
      on.mount={await animate(element)}
    ></canvas>
  </main>
}
