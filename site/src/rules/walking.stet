// How each thing in a walking crowd moves in a tick. Each goes by where its neighbors were before
// they moved, so neither end of a step is first.
import ./row { Row, Thing, least_gap, least_spread, line_gap, most_spread }
import ./side { Side }
import ./stairs { wall }

// In hundredths of a pixel for each tick, these are 30 and 18 pixels a second.
const shoe_speed = 25
const trolley_speed = 15

// The gap on one side of a row's thing, as far as the next thing or the wall.
fn gap_beside(row: Row, i: Int, side: Side) -> Int {
  things = row.things
  if side == :left {
    things[i].left_edge() - (if i == 0 { -wall } else { things[i - 1].right_edge() })
  } else {
    (if i + 1 == things.size { wall } else { things[i + 1].left_edge() }) - things[i].right_edge()
  }
}

// A row's thing after this side's shoes have swung. A shoe that's down turns with its commuter.
pub fn swung(row: Row, i: Int, lifted: Side) -> Thing {
  thing = row.things[i]
  :shoe(side) = thing.kind else return thing
  other = if side == :left { i + 1 } else { i - 1 }
  (up, down) = if side == lifted { (i, other) } else { (other, i) }
  heading = thing.heading else lifted
  x = row.things[up].x + heading.sign * shoe_speed

  // A shoe that waits comes no closer to anything, so it doesn't turn its commuter.
  if not (least_spread <= (x - row.things[down].x).abs() <= most_spread) {
    Thing { ..thing, heading }
  } else if gap_beside(row, up, heading) - shoe_speed < least_gap {
    Thing { ..thing, heading: heading.rival() }
  } else {
    Thing { ..thing, heading, x: if side == lifted { x } else { thing.x } }
  }
}

// A row's thing after the trolleys have rolled.
pub fn rolled(row: Row, i: Int) -> Thing {
  thing = row.things[i]
  if thing.kind != :trolley { return thing }
  heading = thing.heading else return thing
  x = thing.x + heading.sign * trolley_speed
  if gap_beside(row, i, heading) - trolley_speed < least_gap
      or x.abs() - thing.kind.half_width() < line_gap {
    Thing { ..thing, heading: heading.rival() }
  } else {
    Thing { ..thing, x }
  }
}
