// The proofs about the drain's lid. Nothing here runs on the page.
import ./coin { Coin, Outcome }
import ./feet { Feet, Stamp }
import ./game { Fall }
import ./row { Row }
import ./side { Both }
import ./stairs { concourse, drain_edge }

fn with_lid(fall: Fall) -> Fall { Fall { ..fall, coin: Coin { ..fall.coin, has_lid: true } } }

// A tick goes the same way with the lid as without it, unless that tick would drain the coin.
pub proof fn the_lid_changes_nothing_else(open: Fall, keys: Both<Bool>) {
  require not open.coin.has_lid and open.coin.outcome() is none
  claim if open.after(keys) returns next and with_lid(open).after(keys) returns covered {
    next.coin.outcome() == Outcome.drain or covered == with_lid(next)
  }
}

// These are coin.stet's `spring_speed`, `spring_hop` and `gravity`. They're written out again so
// that a change to the bounce there fails this proof, and doesn't change it.
const speed_off_lid = 100
const rise_off_lid = 140
const pull = 4

// The coin's rise goes from 140 down to -140, by 4 in each tick, so it lands after 71 ticks. That
// takes it 71 pixels, which from anywhere on the lid is in a hat.
const flight_ticks = 2 * rise_off_lid / pull + 1

// This is the sum of its rises so far, which is 140 + 136 + 132 and so on.
spec fn height_after(ticks: Int) -> Int { pull / 2 * ticks * (flight_ticks - ticks) }

// Whether the coin is where this many ticks of free flight would take it, from `start` on the lid.
spec fn has_flown(coin: Coin, start: Coin, ticks: Int) -> Bool {
  start.x.abs() < drain_edge
    and start.speed.abs() == speed_off_lid
    and start.x * start.speed >= 0
    and coin.step == concourse
    and coin.has_lid
    and coin.x
      == start.x + (if start.speed < 0 { -speed_off_lid * ticks } else { speed_off_lid * ticks })
    and coin.speed == start.speed
    and coin.height == height_after(ticks)
    and (ticks == flight_ticks or coin.rise == rise_off_lid - pull * ticks)
}

proof fn it_flies_on(coin: Coin, start: Coin, ticks: Int, row: Row, feet: Feet, stamp: Stamp?) {
  require 0 <= ticks < flight_ticks and has_flown(coin, start, ticks) and row.things.is_empty()
  claim coin.outcome() is none
  claim if coin.next(row, feet, stamp) returns next { has_flown(next, start, ticks + 1) }
}

// Whether `falls` goes tick by tick, when these keys are held, and its first tick is a bounce off
// the lid.
spec fn starts_with_a_bounce(falls: [Fall], keys: [Both<Bool>]) -> Bool {
  falls.size == keys.size + 1
    and keys.size > 0
    and falls[0].crowd[concourse].things.is_empty()
    and falls[1].coin.hit is some(:lid)
    and every i in 0..keys.size { falls[i].leads_to(keys[i], falls[i + 1]) }
}

proof fn the_flight_is_free(falls: [Fall], keys: [Both<Bool>], ticks: Int) {
  require starts_with_a_bounce(falls, keys) and 0 <= ticks <= min(keys.size - 1, flight_ticks)
  claim falls[ticks + 1].crowd[concourse].things.is_empty()
  claim has_flown(falls[ticks + 1].coin, falls[1].coin, ticks)

  (before, after) = (falls[ticks], falls[ticks + 1])
  prove before.leads_to(keys[ticks], after)
  if ticks > 0 {
    the_flight_is_free(falls, keys, ticks - 1)
    prove after.crowd[concourse].things.is_empty()
    stamp = before.feet.stamp(keys[ticks])
    it_flies_on(before.coin, falls[1].coin, ticks - 1, after.crowd[concourse], after.feet, stamp)
  }
}

// Whatever is pressed, a coin that bounces off the lid lands nowhere until it's in the nearer hat.
pub proof fn a_bounce_ends_in_the_nearer_hat(falls: [Fall], keys: [Both<Bool>], ticks: Int) {
  require starts_with_a_bounce(falls, keys) and 0 <= ticks <= min(keys.size - 1, flight_ticks)
  claim match falls[ticks + 1].coin.outcome() {
    none => ticks < flight_ticks
    some(:hat(side)) => ticks == flight_ticks and side.sign * falls[1].coin.x >= 0
    else => false
  }

  the_flight_is_free(falls, keys, ticks)
}
