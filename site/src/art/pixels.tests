// Helpers that let a test read a picture.
import ./color { Color }
import ./picture { Picture }

pub fn color_at(picture: Picture, x: Int, y: Int) -> Color? {
  picture.blocks.last_where(
    block => block.x <= x < block.x + block.width and block.y <= y < block.y + block.height
  )?.color
}

// A part of the picture, in the letters that sprites are written in.
pub fn letters(picture: Picture, left: Int, top: Int, width: Int, height: Int) -> List<Text> {
  List.filled_by(height, y => {
    var line = ""
    for x in 0..width {
      line.push_char(Char(color_at(picture, left + x, top + y)?.letter else '.'))
    }

    line
  })
}
