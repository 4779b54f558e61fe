// How the coin falls. It belongs to one step at a time: it drops onto the tread, rolls along it,
// and leaves when it's knocked off or when it reaches the front edge.
import ./feet { Age, Feet, Stamp }
import ./row { Row, Thing }
import ./side { Side }
import ./stairs { Step, coin_radius, concourse, drain_edge, hat_edge, pixel, step_height, wall }

// Speeds are in hundredths of a pixel for each tick.
pub const gravity = 4
const rebound_speed = 42
const bumper_speed = 66
const weakest_knock = 30
const spring_speed = 100  // A drum and the lid both spring the coin into a hat.

// These are upward speeds.
const edge_hop = 60
const knock_hop = 110
const spring_hop = 140
const least_bounce = 40

// A stamp gains force until the feet have been up this long.
const full_lift = 48

// The coin reaches a step's front edge this long after it left the step above.
pub const ticks_on_step = 190

// A stamp misses a coin that's higher than a lifted shoe.
pub const lift_height = 16 * pixel

// The coin touches the wall when its middle is here.
pub const farthest = wall - coin_radius

pub type Place = Int where -farthest <= it <= farthest

// A bumper is a shoe that's pinned, and a knock is a shoe that stamps.
pub type Hit = wall | tread | edge | drum | lid | thing(Thing) | bumper(Thing) | knock(Thing)

pub data Coin {
  step: Step = 0,
  x: Place = 0,
  speed: Int = 0,
  height: Int = 0,  // This is from the tread of `step` to the bottom of the coin.
  rise: Int = 0,
  ticks: Int = 0,         // This counts from when it left the step above.
  hit: Hit? = none,       // This is what it hit in the latest tick.
  has_lid: Bool = false,  // This says that it's played with a lid over the drain.
}

// A coin that falls straight down onto the middle of the lid is stuck there, and counts for nobody.
// It has no nearer hat and no direction, so any bounce into a hat would favor a side.
pub type Outcome = hat(Side) | drain | stuck

// Where the coin has ended up, or none if it's still on its way.
pub fn Coin.outcome(self) -> Outcome? {
  // A coin counts for whatever it's lying in.
  spec has_landed = @step == concourse and @height == 0
  claim (result == Outcome.drain) == (has_landed and not @has_lid and -drain_edge < @x < drain_edge)
  claim (result == Outcome.stuck) == (has_landed and @has_lid and @x == 0 and @speed == 0)
  claim every side: Side {
    (result == Outcome.hat(side)) == (has_landed and drain_edge <= side.sign * @x <= hat_edge)
  }

  if @step != concourse or @height != 0 or @x.abs() > hat_edge { return none }
  if @x.abs() >= drain_edge {
    return :hat(if @x < 0 { :left } else { :right })
  }

  if not @has_lid { return :drain }
  if @x == 0 and @speed == 0 { :stuck } else { none }
}

// The direction that leads away from a thing. From dead center, that's toward the drain, or toward
// a shoe's own hat if it's on the center line.
pub fn Coin.away_from(self, thing: Thing) -> Int {
  if @x == 0 and thing.x == 0 and thing.kind is :shoe(side) { return side.sign }
  offset = if @x == thing.x { -thing.x } else { @x - thing.x }
  if offset < 0 { -1 } else { 1 }
}

// The shoe that would knock the coin if this side stamped now.
pub fn Coin.shoe_in_reach(self, row: Row, side: Side) -> Thing? {
  if @height > lift_height or @step == concourse { none } else { row.shoe_near(side, @x) }
}

// The coin after a tick of free flight, in which it stops short at a wall or the tread.
pub fn Coin.flown(self) -> Coin {
  Coin {
    ..self,
    x: (@x + @speed).clamp(-farthest, farthest),
    height: max(@height + @rise, 0),
    rise: @rise - gravity,
    ticks: @ticks + 1,
    hit: none,
  }
}

fn Coin.leaving_step(self, hit: Hit?, speed: Int, rise: Int) -> Coin {
  Coin { ..self, step: @step + 1, speed, height: @height + step_height, rise, ticks: 0, hit }
}

// A rolling coin trips on the step's edge, and one that's in the air just sails over it.
fn Coin.over_the_edge(self) -> Coin {
  if @height == 0 {
    @leaving_step(:edge, @speed, edge_hop)
  } else {
    @leaving_step(none, @speed, @rise)
  }
}

fn Coin.knocked(self, shoe: Thing, lift: Age) -> Coin {
  @leaving_step(:knock(shoe), @away_from(shoe) * (weakest_knock + min(lift, full_lift)), knock_hop)
}

// Its upward speed after landing. A coin that's rolling lands in every tick, and doesn't bounce.
fn Coin.rebound(self) -> Int {
  if -@rise > least_bounce { -@rise / 4 } else { 0 }
}

// Returns none if the coin passes over or under the thing, or is already on its way out of it.
fn Coin.bounced_off(self, thing: Thing, feet: Feet, last_height: Int) -> Coin? {
  top = thing.kind.height()
  if @height >= top or (thing.kind is :shoe(side) and feet.of(side).is_up()) { return none }

  is_bumper = thing.kind is :shoe(side) and feet.is_pinned(side)
  hit: Hit = if is_bumper { :bumper(thing) } else { :thing(thing) }
  away = @away_from(thing)
  speed = away * (if is_bumper { bumper_speed } else { rebound_speed })
  if last_height >= top {
    return Coin { ..self, hit, speed, height: top, rise: @rebound() }
  }

  if @speed * away > 0 { none } else { Coin { ..self, hit, speed } }
}

// The coin as it comes off a drum or the lid, going left if `toward` is negative.
fn Coin.sprung(self, hit: Hit, toward: Int) -> Coin {
  Coin {
    ..self,
    hit,
    speed: if toward < 0 { -spring_speed } else { spring_speed },
    rise: spring_hop,
  }
}

fn Coin.on_the_ground(self) -> Coin {
  if @step == concourse and @x.abs() > hat_edge { return @sprung(:drum, -@x) }

  // The lid sends it toward the nearer hat, or from dead center, on the way that it was going.
  toward = if @x == 0 { @speed } else { @x }
  if @step == concourse and @has_lid and @x.abs() < drain_edge and toward != 0 {
    return @sprung(:lid, toward)
  }

  Coin { ..self, hit: :tread, rise: @rebound() }
}

// Whether a coin in this place is really up against what it's said to have hit. A shoe has to be on
// the ground, or else stamping.
spec fn is_real(
  hit: Hit,
  x: Int,
  height: Int,
  step: Int,
  has_lid: Bool,
  row: Row,
  feet: Feet,
  stamp: Stamp?,
) -> Bool {
  match hit {
    :wall => x.abs() + coin_radius == wall
    :tread | :edge => height == 0
    :drum => height == 0 and step == concourse and x.abs() > hat_edge
    :lid => height == 0 and step == concourse and x.abs() < drain_edge and has_lid
    :thing(thing) | :bumper(thing) => row.things.has(thing)
      and thing.is_in_line(x)
      and height <= thing.kind.height()
      and not (thing.kind is :shoe(side) and feet.of(side).is_up())
    :knock(shoe) => row.things.has(shoe)
      and height <= lift_height
      and stamp is some(given)
      and shoe.can_knock(given.side, x)
  }
}

// Whether the coin is moving away from the thing's middle.
spec fn is_leaving(coin: Coin, thing: Thing) -> Bool {
  (coin.speed > 0 and coin.x >= thing.x) or (coin.speed < 0 and coin.x <= thing.x)
}

spec fn is_pinned_shoe(thing: Thing, feet: Feet) -> Bool {
  thing.kind is :shoe(side) and feet.of(side.rival()).stance == :lifted
}

// The coin one tick later, where `row` is what stands on its step.
pub fn Coin.next(self, row: Row, feet: Feet, stamp: Stamp?) -> Coin {
  // The coin turns only when it hits something, and what it hits is there to be seen.
  spec height = result.height - (result.step - @step) * step_height
  claim match result.hit {
    none => result.speed == @speed and result.rise == @rise - gravity and height == @height + @rise
    some(hit) => is_real(hit, result.x, height, @step, @has_lid, row, feet, stamp)
  }

  // The stairs are level, so they never steer it, and it never jumps sideways or leaves them.
  claim if result.hit is some(:tread | :edge) { result.speed == @speed }
  claim result.x == (@x + @speed).clamp(-farthest, farthest)

  // A tread gives back no more speed than the coin brought, so a rolling coin never leaps. It hops
  // only as it leaves a step, which it does only when it's knocked or its time is up.
  claim if result.hit is some(:tread) { 0 <= result.rise <= max(-@rise, 0) }
  claim if result.hit is some(:edge) { result.step == @step + 1 }
  claim result.step == @step or result.hit is some(:knock(_)) or @ticks + 1 >= ticks_on_step

  // A stamp in reach always knocks it off the step. While it stays on a step, it never heads on
  // into a wall, a suitcase or a shoe that's down.
  spec flown_height = max(@height + @rise, 0)
  claim if stamp is some(given) and @step < concourse and flown_height <= lift_height {
    every shoe in row.things {
      if shoe.can_knock(given.side, result.x) {
        result.hit is some(:knock(_)) and result.step == @step + 1
      }
    }
  }

  claim if result.step == @step and result.x.abs() == farthest and result.x * @speed > 0 {
    result.speed == -@speed
  }

  claim if result.step == @step
      and @step < concourse
      and result.x.abs() < farthest
      and row.thing_at(result.x) is some(thing) {
    is_lifted = thing.kind is :shoe(side) and feet.of(side).is_up()
    is_lifted or flown_height >= thing.kind.height() or is_leaving(result, thing)
  }

  // The lid stays on or off. A coin that comes down on it comes off as from a drum, and never
  // toward the farther hat.
  claim result.has_lid == @has_lid
  claim if @has_lid and @step == concourse and row.things.is_empty() and flown_height == 0 {
    is_dead_center = result.x == 0 and @speed == 0
    (result.hit is some(:lid)) == (result.x.abs() < drain_edge and not is_dead_center)
  }

  claim if result.hit is some(:lid) {
    result.speed.abs() == spring_speed
      and result.rise == spring_hop
      and (if result.x == 0 { @speed } else { result.x }) * result.speed > 0
  }

  // It leaves whatever it hits, and a shoe is a bumper just when it's pinned.
  claim match result.hit {
    some(:knock(shoe)) => is_leaving(result, shoe)
    some(:bumper(shoe)) => is_leaving(result, shoe) and is_pinned_shoe(shoe, feet)
    some(:thing(thing)) => is_leaving(result, thing) and not is_pinned_shoe(thing, feet)
    else => true
  }

  // Nothing that the players do can keep it on a step past its time.
  claim if @step < concourse {
    result.step == @step + 1 or (result.step == @step and @ticks < result.ticks < ticks_on_step)
  }

  coin = @flown()
  if stamp is some(given) and coin.shoe_in_reach(row, given.side) is some(shoe) {
    return coin.knocked(shoe, given.lift)
  }

  if @step < concourse and coin.ticks >= ticks_on_step { return coin.over_the_edge() }

  if (coin.x == farthest and @speed > 0) or (coin.x == -farthest and @speed < 0) {
    return Coin { ..coin, hit: :wall, speed: -@speed }
  }

  if row.thing_at(coin.x) is some(thing)
      and coin.bounced_off(thing, feet, @height) is some(bounced) {
    return bounced
  }

  if coin.height == 0 { coin.on_the_ground() } else { coin }
}
