import ./crowd { Gait }
import ./side { Both }

type Player = robot(Skill) | masher | leaner

// Plays 120 coins, and counts those that end in each hat.
fn duel(gait: Gait, left: Player, right: Skill) -> Both<Int> {
  var coins = Both { left: 0, right: 0 }
  for seed in 1..=120 {
    var fall = Fall { gait, crowd: crowd.gather(seed, 0, gait) }, tick = 0
    var left_robot = Robot(:left, if left is :robot(skill) { skill } else { right }, seed)
    var right_robot = Robot(:right, right, seed)
    while fall.coin.outcome() is none {
      is_held = match left {
        :robot(_) => left_robot.holds(fall)
        :masher => tick % 20 < 10
        :leaner => true
      }

      fall.tick(Both { left: is_held, right: right_robot.holds(fall) })
      tick += 1
    }

    if fall.coin.outcome() is some(:hat(:left)) { coins.left += 1 }
    if fall.coin.outcome() is some(:hat(:right)) { coins.right += 1 }
  }

  coins
}

test "each robot beats the one below it" {
  set_time_limit(120s)
  (weaker, stronger) = each((Skill.tourist, Skill.commuter), (Skill.commuter, Skill.tap_dancer))
  coins = duel(each(Gait.all), :robot(weaker), stronger)
  expect coins.right > coins.left + 20
}

test "timing beats hammering the key, and beats leaning on it" {
  set_time_limit(120s)
  coins = duel(each(Gait.all), each(Player.masher, Player.leaner), :commuter)
  expect coins.right > 5 * coins.left
}
