import ../hands { both, neither, only }

fn Feet.after(self, ticks: Int, keys: Both<Bool>) -> Feet {
  var feet = self
  for _ in 0..ticks { feet = feet.next(keys) }
  feet
}

test "holding lifts your feet and pins your rival's, and letting go stamps" {
  up = Feet().after(35, only(:left))
  expect up.left.is_up() and up.is_pinned(:right) and not up.is_pinned(:left)
  expect up.stamp(only(:left)) is none
  expect up.stamp(neither) == Stamp { side: :left, lift: 30 }
  expect up.next(neither).left.stance == :stamping
}

test "the briefest tap still lifts and stamps" {
  up = Feet().next(only(:right)).after(tie_ticks + shortest_lift, neither)
  expect up.stamp(neither) == Stamp { side: :right, lift: shortest_lift }
}

test "a pinned player who keeps holding goes up next, however fast the rival presses again" {
  pinned = Feet().after(20, only(:left)).after(20, both)
  expect pinned.right.stance == :planted
  expect pinned.next(only(:right)).after(10, both).right.is_up()
}

test "holding too long drops the feet with no stamp, and only the rival can lift for a beat" {
  brink = Feet().after(1 + tie_ticks + longest_lift, only(:left))
  expect brink.left.is_up() and brink.stamp(only(:left)) is none
  fallen = brink.next(only(:left))
  expect fallen.left.has_just(:helpless)
  expect fallen.next(neither).after(100, only(:left)).left.stance == :helpless
  expect fallen.after(10, both).right.is_up()
  expect fallen.after(helpless_ticks, neither).after(10, only(:left)).left.is_up()
}

test "presses within the tie window lift nobody, whichever came first" {
  tied = Feet().after(each(0..=tie_ticks), each(only(:left), only(:right))).after(200, both)
  expect tied.left.stance == :jammed and tied.right.stance == :jammed
}

test "a press just ahead of the tie window wins" {
  expect Feet().after(tie_ticks + 1, only(:right)).after(5, both).right.is_up()
}

test "after a tie, it takes a fresh press to lift" {
  waiting = Feet().next(both).after(20, only(:left))
  expect waiting.left.stance == :jammed
  expect waiting.after(10, both).right.is_up()
}

// Each stance that Left's feet go through, and for how many ticks, until they're planted again.
fn timeline(ticks_held: Int) -> List<(Stance, Int)> {
  var feet = Feet().next(only(:left)), stages = List<(Stance, Int)>(), tick = 1
  while feet.left.stance != :planted and tick < 1000 {
    if stages.last()?.0 != feet.left.stance { stages.push((feet.left.stance, 0)) }
    stages[stages.size - 1].1 += 1
    feet = feet.next(if tick < ticks_held { only(:left) } else { neither })
    tick += 1
  }

  stages
}

// The claims take their times from the code's constants, so these are written out.
test "a lift lasts at most 1.2 seconds, and a teeter costs about one more" {
  expect timeline(1) == [(:tensing, 4), (:lifted, 11), (:stamping, 41)]
  expect timeline(149) == [(:tensing, 4), (:lifted, 145), (:stamping, 41)]
  expect timeline(150) == [(:tensing, 4), (:lifted, 145), (:helpless, 131)]
}
