import ../controls { Controls }
import ../hands { neither, only, random_keys }
import ../play { two_people }
import ../rules/coin { Coin }
import ../rules/crowd { Gait, Seed }
import ../rules/feet { Stance }
import ../rules/row { Thing }
import ../rules/side { Both, Side }
import ./color { Color }
import ./layout { ground, screen_x }
import ./picture { Block }
import ./pixels { color_at, letters, look_like }
import ./wardrobe

fn after_holding(side: Side, ticks: Int) -> Play {
  var play = two_people(1, :standing)
  for _ in 0..ticks { play.tick(only(side)) }
  play
}

test "holding a key draws all of that side's shoes in the air, and the rival's on the ground" {
  side = each(Side.left, Side.right)
  play = after_holding(side, 30)
  picture = draw(play, :playing)
  for step in 1..=2 {
    for thing in play.game.fall.crowd[step].things {
      :shoe(owner) = thing.kind else continue
      heel = screen_x(thing.x) - owner.sign * 8
      on_ground = color_at(picture, heel, ground(step) - 4)
      expect (on_ground == color.of_side(owner)) == (owner != side)
      if owner == side {
        expect color_at(picture, heel, ground(step) - 20) == color.of_side(side)
      }
    }
  }
}

// These two places on the screen are written out, so as not to share a mistake with the drawing.
fn tread_line(play: Play, step: Int) -> Int { 104 + 58 * step - play.scroll() }

fn coin_middle(play: Play) -> (Int, Int) {
  coin = play.game.fall.coin
  (
    208 + coin.x / 100,
    tread_line(play, coin.step) - (coin.height - play.forward).floor_div(100) - 5,
  )
}

// The box that stands on `x` and `sole`, with a ? for each pixel that the coin may cover.
fn box_at(picture: Picture, play: Play, x: Int, sole: Int, width: Int, height: Int) -> List<Text> {
  (left, top) = (x - width / 2, sole - height)
  (coin_x, coin_y) = coin_middle(play)
  var lines = List<Text>()
  for down, line in letters(picture, left, top, width, height) {
    var masked = ""
    for across, letter in line.bytes {
      is_covered = -6 <= left + across - coin_x < 6 and -6 <= top + down - coin_y < 6
      masked.push_char(if is_covered { '?' } else { Char(letter) })
    }

    lines.push(masked)
  }

  lines
}

// Whether all of a thing is on the screen, with its sole on this line, and only the coin in front.
fn shows_whole(picture: Picture, play: Play, thing: Thing, sole: Int) -> Bool {
  x = 208 + thing.x / 100
  match thing.kind {
    :briefcase => look_like(box_at(picture, play, x, sole, 20, 16), wardrobe.briefcase, :tan)
    :trolley => look_like(box_at(picture, play, x, sole, 16, 24), wardrobe.trolley, :cream)
    :shoe(side) => {
      lines = box_at(picture, play, x, sole, 22, 10)
      tint: Color = if side == :left { :red } else { :blue }
      wardrobe.shoes.any(shoe => look_like(lines, shoe, tint, is_flipped: side == :left))
    }
  }
}

// These are the ticks for which each pair of keys is held, as one player's and then the rival's.
// They make a long tie, a lift beside a jammed side, a teeter on each side, and then a stamp on
// each.
const routine = [
  (2, false, false), (150, true, true), (5, true, false), (20, true, true), (5, false, true),
  (300, true, true), (140, false, false), (20, true, false), (20, false, true), (45, false, false),
]

test "in every stance, each commuter is drawn standing on at least one foot" {
  set_time_limit(120s)
  (first_step, phase) = each((1, Phase.playing), (7, Phase.playing), (3, Phase.title))
  is_traded = each(false, true)
  var play = two_people(1, each(Gait.all)), seen = Set<(Stance, Stance)>()
  while play.game.fall.coin.step < first_step { play.tick(neither) }
  for (ticks, left, right) in routine {
    for _ in 0..ticks {
      play.tick(if is_traded { Both { left: right, right: left } } else { Both { left, right } })
      feet = play.game.fall.feet
      if feet.left.age % 20 != 0 and feet.right.age % 20 != 0 { continue }
      seen.add((feet.left.stance, feet.right.stance))

      // The coin would hide part of a shoe on its own step, or on the one that it has just left.
      coin_step = play.game.fall.coin.step
      step = if coin_step < 9 { coin_step + 1 } else { coin_step - 2 }
      if play.game.fall.coin.outcome() is not none { continue }
      picture = draw(play, phase)
      tread = tread_line(play, step)
      for thing in play.game.fall.crowd[step].things {
        :shoe(side) = thing.kind else continue
        is_lifted = feet.of(side).stance == :lifted
        expect shows_whole(picture, play, thing, tread) == not is_lifted
        expect shows_whole(picture, play, thing, tread - 16) == is_lifted

        // A standing leg reaches down to its shoe. A lifted one's sock may be under a long coat.
        ankle = color_at(picture, 208 + thing.x / 100 - 5 * side.sign, tread - 12)
        expect (ankle == color.of_side(side)) == not is_lifted
      }
    }
  }

  for stance in Stance.all {
    expect seen.any(pair => pair.0 == stance) and seen.any(pair => pair.1 == stance)

    // A teeter wears off before the rival could have one.
    expect seen.has((stance, stance)) == (stance is not :tensing | :lifted | :helpless)
  }
}

test "everything on the coin's step is in full view by the time that the coin could hit it" (
  seed: Seed,
) {
  set_time_limit(120s)
  var play = two_people(seed, each(Gait.all))
  for step in 1..=9 {
    while play.game.fall.coin.step < step or play.game.fall.coin.height > 2200 {
      play.tick(neither)
    }

    picture = draw(play, :playing)
    for thing in play.game.fall.crowd[step].things {
      expect shows_whole(picture, play, thing, tread_line(play, step))
    }
  }
}

// Checks that the frame shows the coin against what has just steered it, and says what that is.
fn seen_to_hit(play: Play, step: Int) -> Text {
  picture = draw(play, :playing)
  (x, y) = coin_middle(play)
  tread = tread_line(play, step)
  expect [-6, -5, 4, 5].map(down => color_at(picture, x, y + down)?.letter else '.') == "kggk".bytes
  expect color_at(picture, x + 1, y) == Color.gold
  match play.game.fall.coin.hit {
    some(:wall) => {
      expect x is 25 | 391

      // The hit's own sparks cover the wall's edge here, so station.tests says where that is.
      expect letters(picture, if x == 25 { 6 } else { 402 }, y, 8, 1) == ["ktcttttk"]
      "wall"
    }
    some(:drum) => {
      expect (x - 208).abs() >= 128

      // Sparks may cross the drum's rim, so its width is read from its shell.
      shell = letters(picture, if x < 208 { 20 } else { 336 }, tread + 16, 60, 1)[0]
      expect (shell[..2], shell[58..]) == if x < 208 { ("kr", "rk") } else { ("kb", "bk") }
      "drum"
    }
    some(:lid) => {
      expect (x - 208).abs() < 24 and y + 5 == tread

      // Sparks may cross the lid's top, so its width is read from its front.
      expect letters(picture, 184, tread + 26, 48, 1) == ["k" + "t".repeat(46) + "k"]
      "lid"
    }
    some(:thing(thing) | :bumper(thing)) => {
      expect shows_whole(picture, play, thing, tread)
      (name, half_width, height) = match thing.kind {
        :shoe(_) => ("shoe", 11, 10)
        :briefcase => ("briefcase", 10, 14)
        :trolley => ("trolley", 8, 22)
      }

      expect (x - 208 - thing.x / 100).abs() <= half_width + 5 and y + 5 >= tread - height

      // Even at the front edge, the coin's widest part is beside the thing, and not below it.
      expect y < tread
      name
    }
    some(:knock(shoe)) => {
      expect shows_whole(picture, play, shoe, tread)
      expect (x - 208 - shoe.x / 100).abs() <= 27 and y + 5 >= tread - 16 and y < tread
      "stamp"
    }
    else => panic("the coin turned by itself")
  }
}

test "however two people play, the coin is seen to meet the whole of what steers it" {
  set_time_limit(120s)
  gait = each(Gait.all)
  var seen = Set<Text>()
  for seed in 1..=12 {
    var play = two_people(seed, gait)
    for keys in random_keys(seed, 10_000) {
      before = copy play.game.fall.coin
      play.tick(keys)
      if before.outcome() is none and play.game.fall.coin.speed != before.speed {
        seen.add(seen_to_hit(play, before.step))
      }
    }
  }

  for name in ["wall", "drum", "shoe", "briefcase", "trolley", "stamp"] { expect seen.has(name) }
}

test "when the computer plays too, the coin is seen to meet the whole of what steers it" {
  var play = Play(each(1..=3), each(Gait.all), Both { left: :tourist, right: :commuter }), turns = 0
  while play.game.outcomes.size < 3 {
    before = copy play.game.fall.coin
    play.tick(neither)
    coin = play.game.fall.coin
    if coin.speed == before.speed or coin.step == 0 { continue }
    _ = seen_to_hit(play, before.step)
    turns += 1
  }

  expect turns > 30
}

test "the coin is seen to meet the lid, and then lies in the hat" {
  set_time_limit(120s)
  (seed, gait, coins) = each((2, Gait.standing, [0, 1]), (96, Gait.walking, [1, 0]))
  var play = two_people(seed, gait)
  while play.game.coin_number() == 1 { play.tick(neither) }
  for tick in 0..324 { play.tick(Both { left: tick >= 252, right: false }) }
  while play.game.fall.coin.hit is not some(:lid) { play.tick(neither) }
  expect seen_to_hit(play, 10) == "lid" and coins_in_hats(play, :playing)[..] == [0, 0]
  while play.game.rested < 239 { play.tick(neither) }
  expect coins_in_hats(play, :playing)[..] == coins
  expect color_at(draw(play, :playing), 208, tread_line(play, 10) + 26) == Color.tan
}

// The line of the whole staircase that's just under the coin's gold. The coin is drawn last.
fn line_under_coin(play: Play) -> Int {
  gold = draw_world(play).blocks.last_where(block => block.color == :gold) else panic("no coin")
  gold.y + gold.height + play.scroll()
}

fn front_edge(step: Int) -> Int { 108 + 58 * step }

fn untouched_for(ms: Int, gait: Gait) -> Play {
  var play = two_people(12, gait), controls = Controls()
  for _ in 0..ms by 10 { _ = play.advance(10.0, edit controls) }
  play
}

test "an untouched coin rolls to the first step's edge before it hops, and drains on time" {
  gait = each(Gait.all)
  expect line_under_coin(untouched_for(2600, gait)) < line_under_coin(untouched_for(3100, gait))
  at_edge = untouched_for(3160, gait)
  expect at_edge.game.fall.coin.step == 1 and untouched_for(3170, gait).game.fall.coin.step == 2
  expect line_under_coin(at_edge) == front_edge(1)
  expect color_at(draw(at_edge, :playing), 200, front_edge(1) - at_edge.scroll()) == Color.cream
  expect untouched_for(24_400, gait).game.outcomes.is_empty()
  expect untouched_for(24_600, gait).game.outcomes == [:drain]
}

// How far down the staircase the rules have the coin, in hundredths of a pixel.
fn drop_of(coin: Coin) -> Int { 5800 * coin.step - coin.height }

// Checks the drawn coin in each tick, and says which steps it hopped off or was knocked off.
fn watch_coin(seed: Seed, gait: Gait, presses: [Both<Bool>]) -> List<Text> {
  var play = two_people(seed, gait), seen = List<Text>()
  var line = line_under_coin(play), ticks_on_line = 0
  for keys in presses {
    (before, last_line) = (copy play.game.fall.coin, line)
    play.tick(keys)
    coin = play.game.fall.coin
    if before.outcome() is not none {
      // The camera takes half a second to get back up to the next coin.
      while play.game.fall.coin.step > 0 or play.game.fall.coin.ticks < 60 { play.tick(neither) }
      line = line_under_coin(play)
      continue
    }

    line = line_under_coin(play)

    // No banner hides the roll.
    if coin.ticks == 110 and coin.outcome() is none {
      expect color_at(draw(play, :playing), screen_x(coin.x), line - 10 - play.scroll())
        == Color.gold
    }

    // It moves as the rules move it, to within a quarter of a pixel and a pixel's rounding.
    expect (100 * (line - last_line) - (drop_of(coin) - drop_of(before))).abs() < 125

    // While it rolls, it never goes back, and as its time runs out it never stops.
    ticks_on_line = if line == last_line and coin.ticks > 110 { ticks_on_line + 1 } else { 0 }
    if before.height == 0 and coin.height == 0 {
      expect last_line <= line <= front_edge(coin.step) and ticks_on_line <= 20
    }

    if coin.hit is some(:knock(_)) { seen.push("knock {before.step}") }
    if coin.hit is some(:edge) {
      expect line == front_edge(before.step)
      seen.push("hop {before.step}")
    }
  }

  seen
}

test "on every step, the coin is seen to roll forward, hops only at the edge, and never jerks" {
  set_time_limit(120s)
  gait = each(Gait.all)
  var seen = watch_coin(1, gait, List.filled(2500, neither))
  for seed in 2..=9 { seen.append(watch_coin(seed, gait, random_keys(seed, 5000))) }
  for step in 0..=9 { expect seen.has("hop {step}") }
  for step in 1..=9 { expect seen.has("knock {step}") }
}

test "the scoreboard has a gold coin for each one in a hat, on that hat's side" {
  var play = Play(3, :standing, Both { left: :tourist, right: :tap_dancer })
  while play.game.outcomes.size < 2 { play.tick(neither) }
  expect play.game.outcomes == [:hat(:right), :hat(:right)]
  picture = draw(play, :playing)
  slots = [44, 58, 72, 344, 358, 372]
  expect slots.filter(x => color_at(picture, x + 2, 8) == Color.gold) == [358, 372]
}

test "halfway to a teeter, the lifter's bar is half full and the rival's is full" {
  picture = draw(after_holding(:right, 5 + 72), :playing)
  expect pixels.letters(picture, 86, 7, 72, 1) == ["r".repeat(72)]
  expect pixels.letters(picture, 258, 7, 72, 1) == ["d".repeat(36) + "b".repeat(36)]
}

test "an arrow shows where a stamp would send the coin, only while feet are up and in reach" {
  side = each(Side.left, Side.right)
  var play = two_people(1, :standing)
  for _ in 0..280 { play.tick(neither) }
  tip = 208 + side.sign * 7
  var arrow = Picture {}
  aim.draw_arrow(edit arrow, play.game.fall)
  expect arrow.blocks.is_empty()
  for _ in 0..20 { play.tick(only(side)) }
  expect color_at(draw(play, :playing), tip, ground(1) + 10 - play.scroll()) == color.of_side(side)

  // The arrow's head is taller than its tail.
  head = 208 + side.sign * 4 - (if side == :left { 1 } else { 0 })
  expect color_at(draw(play, :playing), head, ground(1) + 13 - play.scroll()) == color.of_side(side)
  play.tick(neither)
  expect play.game.fall.coin.speed * side.sign > 0
}

test "an arrow points where the stamp then sends the coin, in that hat's color, even the rival's" {
  gait = each(Gait.all)
  var seen = Set<(Side, Side)>()
  for seed in 1..=4 {
    var play = two_people(seed, gait)
    for keys in random_keys(seed, 4000) {
      play.tick(keys)
      fall = play.game.fall
      knocked = fall.after(neither).coin
      some(:knock(shoe)) = knocked.hit else continue
      :shoe(lifter) = shoe.kind else continue
      toward: Side = if knocked.speed < 0 { :left } else { :right }
      var arrow = Picture { scroll: play.scroll() }
      aim.draw_arrow(edit arrow, fall)
      tip = coin_middle(play).0 + toward.sign * 7
      expect color_at(arrow, tip, tread_line(play, fall.coin.step) + 10) == color.of_side(toward)
      seen.add((lifter, toward))
    }
  }

  expect seen.size == 4
}

test "both sides get the same warning of a teeter" {
  ticks = each(40, 110, 140, 160)
  (left, right) = (after_holding(:left, ticks), after_holding(:right, ticks))
  left_bar = letters(draw(left, :playing), 86, 7, 72, 1)[0]
  right_bar = letters(draw(right, :playing), 258, 7, 72, 1)[0]
  expect left_bar.replace("r", "b").bytes.reversed() == right_bar.bytes

  // The last block that's drawn is on a coat, which leans as the crowd wobbles.
  var left_legs = Picture {}, right_legs = Picture {}
  throng.draw_legs(edit left_legs, left.game.fall, 9)
  throng.draw_legs(edit right_legs, right.game.fall, 9)
  expect left_legs.blocks.last() == right_legs.blocks.last()
}

test "only pinned shoes light up" {
  // These pixels are just under the two shoes beside the coin's path on the first step.
  picture = draw(after_holding(:left, 30), :playing)
  expect color_at(picture, 187, 163) == Color.cream and color_at(picture, 229, 163) == Color.dusk
}

test "the hats, and the strips on the steps above them, are where a coin would score" {
  var play = two_people(1, :standing)
  while play.game.outcomes.is_empty() { play.tick(neither) }
  picture = draw(play, :playing)
  brims = pixels.letters(picture, 0, ground(10) - 1 - play.scroll(), 416, 1)[0]
  expect (brims.find('r'), brims.find_last('r')) == (some(81), some(182))
  expect (brims.find('b'), brims.find_last('b')) == (some(233), some(334))
  strip = pixels.letters(picture, 0, ground(9) + 5 - play.scroll(), 416, 1)[0]
  expect strip.find_last('r') == 183 and strip.find('b') == 232
}

// A number that depends on every pixel of the first two steps.
fn fingerprint(play: Play) -> Int {
  var sum = 0
  for line in letters(draw(play, :playing), 0, 104, 416, 120) {
    for letter in line.bytes { sum = (31 * sum + letter) % 1_000_000_007 }
  }

  sum
}

// These were recorded before crowds could walk, and only a change to the art should change them.
test "a standing crowd looks as it always has" {
  expect fingerprint(two_people(1, :standing)) == 674742150
  expect fingerprint(after_holding(:left, 120)) == 922386362
  expect fingerprint(after_holding(:right, 30)) == 261626632
}

// Which way the arrow points on each coat on a step, from left to right.
fn arrows_on_coats(play: Play, step: Int) -> Text {
  picture = draw(play, :playing)
  lines = letters(picture, 0, tread_line(play, step) - 46, 416, 3)
  var seen = ""
  for x in 0..396 {
    seen.add(match lines.map(line => Text(line[x..x + 20])).join(" ") {
      "kkkkkkkccckkkkkkkkkk kkkkkccccckkkkkkkkkk kkkcccccccccccccckkk" => "←"
      "kkkkkkkkkkccckkkkkkk kkkkkkkkkkccccckkkkk kkkcccccccccccccckkk" => "→"
      "kkkkkccckkkkccckkkkk kkkccccckkkkccccckkk kcccccccccccccccccck" => "↔"
      else => ""
    })
  }

  seen
}

test "each walker's coat shows which way they're heading, and turns as they do" {
  for (side, ticks, first_step, second_step) in [
    (Side.left, 0, "→→←←", "→↔←"),
    (Side.left, 10, "→→←←", "→←←"),
    (Side.right, 10, "→→←←", "→→←"),
    (Side.left, 33, "→→→←", "→←←"),
    (Side.right, 33, "→←←←", "→→←"),
  ] {
    var play = two_people(12, :walking)
    for _ in 0..ticks { play.tick(only(side)) }
    expect arrows_on_coats(play, 1) == first_step and arrows_on_coats(play, 2) == second_step
  }

  expect arrows_on_coats(after_holding(:left, 10), 1) == ""
}

// Counts the patches of gold along the opening of each hat.
fn coins_in_hats(play: Play, phase: Phase) -> List<Int> {
  picture = draw(play, phase)
  [92, 244].map(left => {
    line = letters(picture, left, tread_line(play, 10) - 5, 80, 1)[0]
    line.split_text("kg").list().size - 1
  })
}

test "each hat shows the coins that it has won, both before a coin lands and after" {
  set_time_limit(120s)
  gait = each(Gait.all)
  var seen = Set<List<Int>>()
  for seed in 1..=12 {
    var play = Play(seed, gait, Both { left: :commuter, right: :commuter })
    while not play.game.is_over() {
      play.tick(neither)
      coin = play.game.fall.coin
      if (coin.step == 10 and coin.ticks == 0) or play.game.rested is 100 | 240 {
        coins = coins_in_hats(play, if play.game.is_over() { :finished } else { :playing })
        expect coins == [play.game.score(:left), play.game.score(:right)]
        seen.add(coins)
      }
    }
  }

  for score in [[0, 0], [2, 2], [1, 3], [3, 1]] { expect seen.has(score) }
}

// The lines that the banner covers in a pause. Its panel is the first thing after the scoreboard.
fn pause_banner(play: Play) -> (Int, Int) {
  var behind = draw_world(play)
  signs.draw_scoreboard(edit behind, play.game)
  panel = draw(play, :paused).blocks[behind.blocks.size]
  expect panel.width > 100 and panel.height == 56
  (panel.y, panel.y + panel.height)
}

test "a pause as the coin drops to the drain shows the banner, the coin, the hats and the drain" {
  play = untouched_for(24_200, :walking)
  (paused, playing) = (draw(play, :paused), draw(play, :playing))
  (x, y) = coin_middle(play)
  expect pause_banner(play) == (22, 78) and color_at(paused, x + 2, y) == Color.gold
  expect letters(paused, x - 6, y - 6, 12, 12) == letters(playing, x - 6, y - 6, 12, 12)
  expect tread_line(play, 10) == 218
  expect letters(paused, 80, 208, 256, 56) == letters(playing, 80, 208, 256, 56)
}

test "whenever a match is paused, the banner hides neither the coin nor the hats and the drain" {
  set_time_limit(120s)
  gait = each(Gait.all)
  var tops = Set<Int>()
  for seed in 1..=3 {
    var play = Play(seed, gait, Both { left: :tap_dancer, right: :tap_dancer })
    while not play.game.is_over() {
      play.tick(neither)
      if play.ticks % 7 != 0 { continue }
      (top, bottom) = pause_banner(play)
      y = coin_middle(play).1
      expect (y + 6 <= top or bottom <= y - 6) and bottom <= tread_line(play, 10) - 9
      tops.add(top)
    }
  }

  expect tops.has(190) and tops.has(22)
}

// The match against Tap dancer in which nothing is pressed, as its result appears.
fn won_by_right() -> Play {
  var play = Play(12, :walking, Both { left: none, right: :tap_dancer })
  while not play.game.is_over() { play.tick(neither) }
  expect play.game.winner() == Side.right
  play
}

// What the result has in its picture that a match in play doesn't.
fn confetti(play: Play) -> List<Block> {
  (plain, festive) = (draw(play, :playing).blocks, draw(play, :finished).blocks)
  start = draw_world(play).blocks.size
  festive[start..start + festive.size - plain.size]
}

test "confetti falls on the result, in cream and the winner's color" {
  var play = won_by_right(), lowest = 0
  for _ in 0..4 {
    for _ in 0..60 { play.tick(neither) }
    pieces = confetti(play)
    expect Set.of(pieces.map(piece => piece.color)) == Set.of([Color.blue, Color.cream])
    reach = pieces.map(piece => piece.y).max() else panic("there's no confetti")
    expect reach > lowest
    lowest = reach
  }
}

test "the winner's shoes lift and stamp by themselves, over and over" {
  var play = won_by_right(), moves = List<(Int, Stance)>()
  for tick in 0..240 {
    play.tick(neither)
    feet = play.game.fall.feet
    expect feet.left.stance == :planted
    if not (feet.right.has_just(:lifted) or feet.right.has_just(:stamping)) { continue }
    moves.push((tick, feet.right.stance))
    sole = tread_line(play, 9) - (if feet.right.is_up() { 16 } else { 0 })
    for shoe in play.game.fall.crowd[9].things.filter(thing => thing.kind == :shoe(:right)) {
      expect shows_whole(draw_world(play), play, shoe, sole)
    }
  }

  expect moves == [
    (22, :lifted), (54, :stamping), (102, :lifted), (134, :stamping), (182, :lifted),
    (214, :stamping),
  ]
}

test "a key that's held on the result changes no picture" {
  var alone = won_by_right(), held = copy alone
  for _ in 0..240 {
    alone.tick(neither)
    held.tick(only(:left))
    expect draw(held, :finished) == draw(alone, :finished)
  }
}
