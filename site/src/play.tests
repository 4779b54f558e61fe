import ./art/picture { screen_height }
import ./hands { neither, only, random_keys }
import ./rules/coin { Coin }
import ./rules/stairs { Step, concourse }

pub fn two_people(seed: Seed, gait: Gait) -> Play {
  Play(seed, gait, Both { left: none, right: none })
}

test "a second is 120 ticks at any frame rate" {
  frames = each(10, 60, 144)
  var play = two_people(1, :standing), controls = Controls()
  for _ in 0..frames { _ = play.advance(1001.0 / F64(frames), edit controls) }
  expect play.ticks == 120
}

test "waiting for a tie loses no time" {
  frames = each(10, 60, 144)
  var play = two_people(1, :standing), controls = Controls()
  hold(edit controls, :left, true)
  for _ in 0..frames { _ = play.advance(1001.0 / F64(frames), edit controls) }
  expect play.ticks == 120 and play.game.fall.feet.left.age == 115
}

test "a second is 48 ticks in slow motion" {
  var play = two_people(1, :standing), controls = Controls()
  while not play.game.fall.is_slow() { play.tick(neither) }
  start = play.ticks
  for _ in 0..10 { _ = play.advance(100.0, edit controls) }
  _ = play.advance(1.0, edit controls)
  expect play.ticks - start == 48
}

test "slow motion slows a walking crowd" {
  (step, distance) = each((0, 1400), (7, 500))
  var play = two_people(12, :walking), controls = Controls()
  while play.game.fall.coin.step < step { play.tick(neither) }
  hold(edit controls, :left, true)
  for _ in 0..10 { _ = play.advance(50.1, edit controls) }

  // In half a second, this left shoe swings for all but the four ticks that it takes to lift.
  expect play.game.fall.crowd[1].things[6].x == 12200 - distance
}

test "a frame that stalls doesn't skip the action" {
  var play = two_people(1, :standing), controls = Controls()
  _ = play.advance(60_000.0, edit controls)
  _ = play.advance(1.0, edit controls)
  expect play.ticks == 12
}

test "the camera keeps a falling coin in view" {
  var play = Play(each(1..=10), each(Gait.all), Both { left: :tap_dancer, right: :commuter })
  while not play.game.is_over() {
    play.tick(neither)
    coin = play.game.fall.coin
    if coin.step > 0 {
      expect 40 <= layout.coin_bottom(coin, play.forward) - play.scroll() <= screen_height - 30
    }
  }
}

fn hold(edit controls: Controls, side: Side, is_held: Bool) {
  if is_held { controls.press(:key(side.name), side) } else { controls.release(:key(side.name)) }
}

test "on every step, presses in the same frame or up to 30 ms apart are a tie" {
  var play = two_people(1, :standing), controls = Controls()
  step = each(0..=concourse)
  while play.game.fall.coin.step < step { play.tick(neither) }
  first = each(Side.left, Side.right)
  hold(edit controls, first, true)
  _ = play.advance(each(0.0, 16.0, 30.0), edit controls)
  hold(edit controls, first.rival(), true)
  for _ in 0..3 { _ = play.advance(100.0, edit controls) }
  expect play.game.fall.feet.left.stance == :jammed and play.game.fall.feet.right.stance == :jammed
}

test "two presses tie when one comes just before a long frame and the other just after it" {
  var play = two_people(1, :standing), controls = Controls()
  for side in Side.all {
    hold(edit controls, side, true)
    _ = play.advance(50.0, edit controls)
  }

  expect play.game.fall.feet.left.stance == :jammed and play.game.fall.feet.right.stance == :jammed
}

test "a pause frees a person who has let go from a tie, but not the computer" {
  var play = Play(1, :standing, Both { left: none, right: :commuter })
  while play.game.fall.feet.right.stance != :tensing { play.tick(neither) }
  play.tick(only(:left))
  expect play.game.fall.feet.left.stance == :jammed
  play.end_ties(Controls())
  expect play.game.fall.feet.left.stance == :planted and play.game.fall.feet.right.stance == :jammed
}

// These are in milliseconds.
type FrameLength = Int where 1 <= it <= 150
type Delay = Int where 0 <= it <= 200

// What the feet do when each side's key goes down and up by turns, at these times after the coin
// reaches a step. As in a browser, that can be anywhere between two frames.
fn footwork(step: Step, frames: [FrameLength], changes: [(Int, Side)]) -> List<Cue> {
  var play = two_people(1, :standing)
  var controls = Controls()
  var cues = List<Cue>()
  var frame = 0
  var last_frame = 0
  while play.game.fall.coin.step < step { play.tick(neither) }
  for now in 0..=changes[changes.size - 1].0 {
    if now - last_frame == frames[frame % frames.size] {
      cues.append(play.advance(F64(now - last_frame), edit controls))
      frame += 1
      last_frame = now
    }

    for (time, side) in changes {
      if time == now {
        hold(edit controls, side, not controls.grips.has(:key(side.name)))
      }
    }
  }

  // This is time enough for a tap to stamp in slow motion, and too little for a teeter.
  for _ in 0..4 { cues.append(play.advance(100.0, edit controls)) }
  cues.filter(cue => cue is :tie | :lift(_) | :stamp(_))
}

test "presses up to 30 ms apart are a tie, wherever the frames fall" (
  step: Step,
  frames: [FrameLength; 4],
  first: Side,
  start: Delay,
) {
  for gap in [0, 1, 15, 30] {
    expect footwork(step, frames, [(start, first), (start + gap, first.rival())]) == [:tie]
  }
}

// That's five ticks of slow motion: one to read the key, and four to tie.
test "a press that's 105 ms and two frames ahead wins, wherever the frames fall" (
  step: Step,
  frames: [FrameLength; 4],
  first: Side,
  start: Delay,
) {
  gap = 105 + 2 * (frames.max() else panic("there are four"))
  expect footwork(step, frames, [(start, first), (start + gap, first.rival())]) == [:lift(first)]
}

test "letting go stamps, however soon it comes and however soon the key is pressed again" (
  step: Step,
  frames: [FrameLength; 4],
  side: Side,
  held_for: Delay,
) {
  for up_for in [0, 5, 40, 200] {
    changes = [(0, side), (held_for, side), (held_for + up_for, side)]
    cues = footwork(step, frames, changes)
    expect cues.first() == Cue.lift(side) and cues.count(cue => cue == :stamp(side)) == 1
  }
}

// The proofs count in ticks, so this covers the frames and the slow motion that hand the ticks out.
test "frame by frame, two people who trade keys see the same match in the mirror" (seed: Seed) {
  set_time_limit(120s)
  gait = each(Gait.all)
  var one = two_people(seed, gait), controls = Controls()
  var other = two_people(seed, gait), traded = Controls()
  for frame, keys in random_keys(seed, 2500) {
    if one.game.is_over() { break }
    for side in Side.all {
      hold(edit controls, side, keys.of(side))
      hold(edit traded, side, keys.of(side.rival()))
    }

    ms = [16.7, 4.0, 33.3, 7.0, 120.0][frame % 5]
    _ = one.advance(ms, edit controls)
    _ = other.advance(ms, edit traded)
    (fall, mirror) = (one.game.fall, other.game.fall)
    expect one.ticks == other.ticks and one.scroll() == other.scroll()
    expect fall.feet == mirror.feet.swapped() and fall.coin.x == -mirror.coin.x
    for step, row in fall.crowd {
      expect row.things.reversed() == mirror.crowd[step].things.map(thing => thing.mirrored())
    }

    expect fall.aim(:left) == mirror.aim(:right)?.rival()
    expect one.game.score(:left) == other.game.score(:right)
  }

  expect one.game.outcomes.size >= 2
}

// A number that depends on where the coin and the feet were in every frame of a match.
fn fingerprint(seed: Seed, opponent: Skill?) -> Int {
  var play = Play(seed, :standing, Both { left: none, right: opponent })
  var controls = Controls()
  var sum = 0
  for frame, keys in random_keys(seed, 2500) {
    for side in Side.all { hold(edit controls, side, keys.of(side)) }
    _ = play.advance([16.7, 4.0, 33.3, 7.0, 120.0][frame % 5], edit controls)
    (coin, feet) = (play.game.fall.coin, play.game.fall.feet)
    for part in [coin.step, coin.x, coin.height, Int(feet.left.stance), Int(feet.right.stance)] {
      sum = (31 * sum + part).floor_mod(1_000_000_007)
    }
  }

  sum
}

// These were recorded from the game, and only a change to its rules should change them.
test "the same crowd and the same presses give the match that they always have" {
  expect fingerprint(12, none) == 805211953
  expect fingerprint(9999, none) == 693358733
  expect fingerprint(1, :commuter) == 688327221
}

// What became of a coin. `on_lid` has where it met the lid, and how it was traveling until then.
data Trip { cues: List<Cue> = [], on_lid: Coin? = none, lid_ms: Int = 0, landed_ms: Int = 0 }

// Plays a coin until it lands, with A held from 2.1 to 2.7 seconds if `is_stamped`.
fn play_coin(edit play: Play, is_stamped: Bool) -> Trip {
  var controls = Controls(), trip = Trip {}
  counted = play.game.outcomes.size
  while play.game.fall.coin.outcome() is none {
    expect play.game.outcomes.size == counted
    hold(edit controls, :left, is_stamped and 2100 <= trip.landed_ms < 2700)
    before = copy play.game.fall.coin
    cues = play.advance(5.0, edit controls)
    trip.landed_ms += 5
    trip.cues.extend(cues.filter(cue => cue is :drum | :clang | :landing(_)))
    if cues.has(:clang) {
      trip.on_lid = Coin { ..before, x: play.game.fall.coin.x }
      trip.lid_ms = trip.landed_ms
    }
  }

  trip
}

fn next_coin(edit play: Play) {
  while play.game.fall.coin.outcome() is not none { play.tick(neither) }
}

// A match at the start of coin 2, after coin 1 has gone down the drain.
fn with_lid(seed: Seed, gait: Gait) -> Play {
  var play = two_people(seed, gait)
  expect play_coin(edit play, false).cues == [:landing(:drain)]
  next_coin(edit play)
  expect play.game.fall.coin.has_lid
  play
}

fn is_about(x: Int?, expected: Int) -> Bool { x is some(at) and (at - expected).abs() <= 100 }

test "a coin that's going left comes off the lid into Right's hat, and the next has no lid" {
  var play = with_lid(2, :standing)
  trip = play_coin(edit play, true)
  expect trip.cues == [:clang, :landing(:hat(:right))]
  expect trip.on_lid is some(coin) and coin.speed < 0 and is_about(coin.x, 1060)
  expect (trip.lid_ms - 24_000).abs() <= 200 and (trip.landed_ms - 25_500).abs() <= 200
  expect is_about(play.game.fall.coin.x, 8160)
  next_coin(edit play)
  expect not play.game.fall.coin.has_lid
  _ = play_coin(edit play, false)
  next_coin(edit play)
  expect play.game.outcomes == [:drain, :hat(:right), :drain] and play.game.fall.coin.has_lid
}

test "in a walking crowd, a coin that's going right comes off the lid into Left's hat" {
  var play = with_lid(96, :walking)
  trip = play_coin(edit play, true)
  expect trip.cues == [:clang, :landing(:hat(:left))]
  expect trip.on_lid is some(coin) and coin.speed > 0 and is_about(coin.x, -2300)
  expect is_about(play.game.fall.coin.x, -9400)
}

test "a coin that misses the lid comes off a drum as it always has" {
  var play = with_lid(12, :standing)
  expect play_coin(edit play, true).cues == [:drum, :landing(:hat(:right))]
  expect is_about(play.game.fall.coin.x, 8640)
}

test "an untouched coin sticks on the lid, with no bounce, and counts for nobody" {
  var play = with_lid(12, each(Gait.all))
  expect play_coin(edit play, false).cues == [:landing(:stuck)]
  expect play.game.outcomes == [:drain, :stuck]
}

test "the computer's matches have a lid after each drained coin, and at no other time" {
  set_time_limit(120s)
  gait = each(Gait.all)
  var clangs = 0

  // Robots seldom hit the lid, but they do in the last two crowds, one for each gait.
  for seed in List.filled_by(40, i => i + 1) + [134, 221] {
    var play = Play(seed, gait, Both { left: :commuter, right: :commuter })
    while not play.game.is_over() {
      play.tick(neither)
      earlier = play.game.outcomes[..play.game.coin_number() - 1]
      expect play.game.fall.coin.has_lid == (earlier.last() is some(:drain))
      if play.latest_cues.has(:clang) { clangs += 1 }
    }
  }

  expect clangs > 0
}
