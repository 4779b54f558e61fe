// Capital letters five pixels high, since a browser's own text would blur into other colors.
import ./color { Color }
import ./picture { Picture }
import ./sprite { Sprite }

const alphabet = "ABCDEFGHIJKLMNOPQRSTUVWXYZ0123456789!:, "

// Each strip has ten characters of the alphabet, with a space between them.
const strips = """
  .XX. XXX. .XXX XXX. XXXX XXXX .XXX X..X XXX ...X
  X..X X..X X... X..X X... X... X... X..X .X. ...X
  XXXX XXX. X... X..X XXX. XXX. X.XX XXXX .X. ...X
  X..X X..X X... X..X X... X... X..X X..X .X. X..X
  X..X XXX. .XXX XXX. XXXX X... .XXX X..X XXX .XX.

  X..X X... X...X X..X .XX. XXX. .XX. XXX. .XXX XXXXX
  X.X. X... XX.XX XX.X X..X X..X X..X X..X X... ..X..
  XX.. X... X.X.X X.XX X..X XXX. X..X XXX. .XX. ..X..
  X.X. X... X...X X..X X..X X... X.X. X.X. ...X ..X..
  X..X XXXX X...X X..X .XX. X... .X.X X..X XXX. ..X..

  X..X X...X X...X X..X X...X XXXX .XX. .X. XXX. XXX.
  X..X X...X X...X X..X .X.X. ...X X.XX XX. ...X ...X
  X..X .X.X. X.X.X .XX. ..X.. .XX. XX.X .X. .XX. .XX.
  X..X .X.X. XX.XX X..X ..X.. X... X..X .X. X... ...X
  .XX. ..X.. X...X X..X ..X.. XXXX .XX. XXX XXXX XXX.

  X..X XXXX .XX. XXXX .XX. .XX. X . .. ..
  X..X X... X... ...X X..X X..X X X .. ..
  XXXX XXX. XXX. ..X. .XX. .XXX X . .. ..
  ...X ...X X..X .X.. X..X ...X . X .X ..
  ...X XXX. .XX. .X.. .XX. .XX. X . X. ..
  """

const glyphs = cut_out_glyphs()

fn cut_out_glyphs() -> List<Sprite> {
  var sprites = List<Sprite>()
  for strip in strips.split_text("\n\n") {
    for column in 0..10 {
      sprites.push(Sprite(strip.lines().map(line => line.split(' ').list()[column]).join("\n")))
    }
  }

  sprites
}

fn glyph(letter: u8) -> read Sprite {
  glyphs[alphabet.bytes.find(letter) else panic("the font has no such letter")]
}

pub fn width(text: Str, size: Int = 1) -> Int {
  (text.upper_ascii().bytes.sum(letter => glyph(letter).width + 1) - 1) * size
}

// Writes text with the middle of its top edge at `x` and `y`.
pub fn write(edit picture: Picture, text: Str, x: Int, y: Int, color: Color, size: Int = 1) {
  var left = x - width(text, size: size) / 2
  for letter in text.upper_ascii().bytes {
    for run in glyph(letter).runs {
      picture.fill(left + run.x * size, y + run.y * size, run.width * size, size, color)
    }

    left += (glyph(letter).width + 1) * size
  }
}

// Writes text on a plate of ink, so that it can be read in front of anything.
pub fn label(edit picture: Picture, text: Str, x: Int, y: Int, color: Color, size: Int = 1) {
  text_width = width(text, size: size)
  picture.fill(x - text_width / 2 - 3, y - 2, text_width + 6, 5 * size + 4, :ink)
  write(edit picture, text, x, y, color, size: size)
}
