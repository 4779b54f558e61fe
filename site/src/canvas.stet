// Paints a picture on the page's canvas.
import browser
import ./art/color { Color }
import ./art/picture { Picture, screen_height, screen_width }

pub fn paint(pen: CanvasRenderingContext2D, picture: Picture) {
  var color = Color.ink
  pen.fill_style = color.css
  pen.fill_rect(0, 0, screen_width, screen_height)
  for block in picture.blocks {
    if block.color != color {
      color = block.color
      pen.fill_style = color.css
    }

    pen.fill_rect(block.x, block.y, block.width, block.height)
  }
}
