// Small drawings that are written as text, with a color's letter for each pixel. A dot is clear,
// and an X takes a color that's chosen when the sprite is drawn.
import ./color { Color }

// A stretch of one line that's all the same color. It has none if it's made of Xs.
pub data Run { x: Int, y: Int, width: Int, color: Color? }

pub data Sprite { width: Int, height: Int, runs: List<Run> }

pub fn Sprite.new(text: Str) -> Sprite {
  lines = text.lines()
  var runs = List<Run>()
  for y, line in lines {
    if line.size != lines[0].size { panic("a sprite's lines must all be the same length") }
    for x, letter in line.bytes {
      if letter == '.' { continue }
      if x > 0 and line[x - 1] == letter {
        runs[runs.size - 1].width += 1
      } else {
        runs.push(Run {
          x,
          y,
          width: 1,
          color: Color.all.first_where(color => color.letter == letter),
        })
      }
    }
  }

  Sprite { width: lines[0].size, height: lines.size, runs }
}
