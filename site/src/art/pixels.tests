// Helpers that let a test read a picture.
import ./color { Color }
import ./picture { Picture }
import ./sprite { Sprite }

pub fn color_at(picture: Picture, x: Int, y: Int) -> Color? {
  picture.blocks.last_where(
    block => block.x <= x < block.x + block.width and block.y <= y < block.y + block.height
  )?.color
}

// A part of the picture, in the letters that sprites are written in.
pub fn letters(picture: Picture, left: Int, top: Int, width: Int, height: Int) -> List<Text> {
  part = Picture {
    blocks: picture.blocks.filter(
      block => left - block.width < block.x < left + width
        and top - block.height < block.y < top + height
    ),
  }

  List.filled_by(height, y => {
    var line = ""
    for x in 0..width {
      line.push_char(Char(color_at(part, left + x, top + y)?.letter else '.'))
    }

    line
  })
}

// Whether these letters have every pixel of a sprite that's their size. A ? matches any color.
pub fn look_like(lines: [Text], sprite: Sprite, tint: Color, is_flipped: Bool = false) -> Bool {
  for run in sprite.runs {
    for x in run.x..run.x + run.width {
      column = if is_flipped { sprite.width - 1 - x } else { x }
      letter = lines[run.y][column]
      if letter != '?' and letter != (run.color else tint).letter { return false }
    }
  }

  true
}
