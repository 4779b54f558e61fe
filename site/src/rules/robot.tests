import ./crowd
import ./side { Both }

type Player = robot(Skill) | masher | leaner

// Plays 60 coins, and counts those that end in each hat.
fn duel(left: Player, right: Skill) -> Both<Int> {
  var coins = Both { left: 0, right: 0 }
  for seed in 1..=60 {
    var fall = Fall { gait: :standing, crowd: crowd.gather(seed, 0, :standing) }, tick = 0
    var left_robot = Robot(:left, if left is :robot(skill) { skill } else { right }, seed)
    var right_robot = Robot(:right, right, seed)
    while fall.coin.outcome() is none {
      is_held = match left {
        :robot(_) => left_robot.holds(fall)
        :masher => tick % 20 < 10
        :leaner => true
      }

      fall.tick(Both { left: is_held, right: right_robot.holds(fall) })
      tick += 1
    }

    if fall.coin.outcome() is some(:hat(:left)) { coins.left += 1 }
    if fall.coin.outcome() is some(:hat(:right)) { coins.right += 1 }
  }

  coins
}

test "each robot beats the one below it" {
  (weaker, stronger) = each((Skill.tourist, Skill.commuter), (Skill.commuter, Skill.tap_dancer))
  coins = duel(:robot(weaker), stronger)
  expect coins.right > coins.left + 10
}

test "timing beats hammering the key, and beats leaning on it" {
  coins = duel(each(Player.masher, Player.leaner), :commuter)
  expect coins.right > 5 * coins.left
}
