import ../rules/row { Kind }
import ../rules/stairs { pixel }

fn fits(sprite: Sprite, kind: Kind, handle: Int) -> Bool {
  sprite.width * pixel == 2 * kind.half_width()
    and (sprite.height - handle) * pixel == kind.height()
}

expect shoes.all(shoe => fits(shoe, :shoe(:left), 0))
expect fits(briefcase, :briefcase, 2)
expect fits(trolley, :trolley, 2)
