import ../rules/row { Kind }
import ../rules/stairs { pixel }

fn fits(sprite: Sprite, kind: Kind, handle: Int) -> Bool {
  sprite.width * pixel == 2 * kind.half_width()
    and (sprite.height - handle) * pixel == kind.height()
}

expect shoes.all(shoe => fits(shoe, :shoe(:left), 0))
expect fits(briefcase, :briefcase, 2)
expect fits(trolley, :trolley, 2)

test "a drawing fills its box, so that the coin doesn't bounce off thin air" {
  (sprite, handle) = each(shoes.map(shoe => (shoe, 0)) + [(briefcase, 2), (trolley, 2)])
  body = sprite.runs.filter(run => run.y >= handle)
  expect body.sum(run => run.width) * 100 >= 90 * sprite.width * (sprite.height - handle)
  expect body.any(run => run.x == 0) and body.any(run => run.x + run.width == sprite.width)
  for y in handle..sprite.height { expect body.any(run => run.y == y) }
}
