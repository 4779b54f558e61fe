import ../rules/side { Side }

// The eight colors. Red always means Left, blue always means Right, and gold is kept for money.
// `letter` stands for the color in a sprite.
pub table Color | letter: u8 | css: Str {
  ink           | 'k'        | "#171325"
  dusk          | 'd'        | "#3a3358"
  stone         | 's'        | "#837da3"
  cream         | 'c'        | "#f7edd8"
  tan           | 't'        | "#b9794d"
  gold          | 'g'        | "#ffd23c"
  red           | 'r'        | "#f5484f"
  blue          | 'b'        | "#33bdf0"
}

expect Set.of(Color.all.map(color => color.letter)).size == 8 and Color.all.size == 8

pub fn of_side(side: Side) -> Color {
  if side == :left { :red } else { :blue }
}
