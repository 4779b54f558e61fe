import ../hands { random_keys }
import ../rules/game { Game }
import ./picture { Block }
import ./pixels { color_at }

test "the crowd wobbles more and more before it teeters, and settles afterward" {
  expect [0, 89, 90, 144].map(age => unsteadiness(Foot { stance: :lifted, age })) == [0, 0, 2, 6]
  expect [0, 65, 130].map(age => unsteadiness(Foot { stance: :helpless, age })) == [10, 5, 0]
}

// The legs on the first two steps, with no fidgeting, and without the arrows, which turn all at
// once.
fn legs_of(fall: Fall) -> Picture {
  var picture = Picture { scroll: -44 }
  draw_legs(edit picture, Fall { ..fall, gait: :standing }, 0)
  picture
}

// Whether the same blocks are drawn, each within a pixel of where it was.
fn are_alike(before: Picture, after: Picture) -> Bool {
  before.blocks.size == after.blocks.size and every i, block in before.blocks {
    moved = after.blocks[i]
    moved == Block { ..block, x: moved.x } and (moved.x - block.x).abs() <= 1
  }
}

test "legs and coats follow their shoes smoothly, and nobody changes clothes on the way" {
  set_time_limit(120s)
  seed = each(1, 12)
  var fall = Game(seed, :walking).fall
  for tick, keys in random_keys(seed, 2000) {
    crowd = copy fall.crowd
    fall.tick(keys)
    unmoved = Fall { ..fall, crowd }
    var shoes = Picture {}, unmoved_shoes = Picture {}
    draw_shoes_and_cases(edit shoes, fall)
    draw_shoes_and_cases(edit unmoved_shoes, unmoved)
    picture = legs_of(fall)
    expect are_alike(unmoved_shoes, shoes) and are_alike(legs_of(unmoved), picture)
    if tick % 20 != 0 { continue }
    for pair in pairs_of_shoes(fall.crowd[2]) {
      expect color_at(picture, 208 + (pair.left.x + pair.right.x) / 200, 264 - 44) is not none

      // From each shoe's heel, an unbroken sock and leg go up.
      for side in Side.all {
        top = if fall.feet.of(side).is_up() { 264 - 26 } else { 264 - 10 }
        ankle = 208 + pair.of(side).x / 100 - 5 * side.sign
        expect not pixels.letters(picture, ankle - 2, top - 8, 4, 8).join("").has('.')
      }
    }
  }
}
