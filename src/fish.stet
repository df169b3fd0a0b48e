// How the salmon moves. A terminal doesn't say when a key is released, so each press is one stroke,
// and between strokes the fish swims against the current to hold her place.
import ./body { resting_speed, sustained_speed }
import ./ladder { Ladder }
import ./vector { Vector }

// The speed over the ground that a stroke aims for.
const pace = 40

// The hardest that a fish with some strength left will swim without being told to sprint.
const steering_speed = 80

// The most that her velocity through the water changes in a tick.
const acceleration = 25

// She has come to the velocity that she wants once she's this near, which is under half a step of
// the gauge.
const settled_gap = 2

// Gentler than Earth's, so that there's time to watch a leap.
const gravity = 16

// How far below the surface she stays, unless she's leaping.
const least_depth = 50

// The slowest that she skids over a wall. No key works there, so it mustn't take long.
const least_skid = 40

pub type Direction = upstream | downstream | up | down

// The velocity through the water that a burst builds up to, and how long it lasts at most.
pub table Burst | swim: Vector              | ticks: Size {
  sprint        | Vector { x: 160 }         | 14
  leap          | Vector { x: 100, y: 122 } | 20
}

data Stroke { velocity: Int = 0, ticks_left: Size = 0 }

fn Stroke.aged(self) -> Stroke {
  if @ticks_left <= 1 { Stroke {} } else { Stroke { ..self, ticks_left: @ticks_left - 1 } }
}

// `swim` is the velocity that she swims at, and `speed` is the faster of that and the water that
// went past her in the last tick. They differ only when concrete or the surface is in her way. In
// the air, `flight` is her velocity over the ground, and `swim` stays as it was at takeoff.
// `slowing_from` is the burst that she's slowing down from, if any.
//
// She carries the ladder because a claim on a type can only speak of its own fields, and the first
// two below need to know where the concrete and the water are.
pub type Fish {
  pub readonly ladder: Ladder,
  pub readonly position: Vector,
  pub readonly swim: Vector = Vector {},
  pub readonly speed: Size = 0,
  pub readonly flight: Vector? = none,
  pub readonly burst: Burst? = none,
  pub readonly slowing_from: Burst? = none,
  burst_ticks_left: Size = 0,
  across: Stroke = Stroke {},
  upward: Stroke = Stroke {},
}
  claim @ladder.fits_fish(@position)

  // She's in flight exactly when she's out of the water.
  claim (@flight is none) == (@position.y < @ladder.surface_at(@position.x))

  // She may be in a burst, in the air or slowing, but never two of those at once.
  claim @flight is none or @burst is none
  claim @slowing_from is none or (@burst is none and @flight is none)

  claim every method { identical(@ladder, old @ladder) }

  // A key only changes what she means to do.
  claim every pub method except [tick] { has_same_motion(old self, self) }

pub spec fn has_same_motion(before: Fish, after: Fish) -> Bool {
  after.position == before.position
    and after.swim == before.swim
    and after.speed == before.speed
    and after.flight == before.flight
}

pub fn Fish.new(take ladder: Ladder, position: Vector) -> Fish {
  require ladder.fits_fish(position), position.y < ladder.surface_at(position.x)

  Fish { ladder, position }
}

// A stroke across and a stroke up or down can overlap, which makes a diagonal. Turning back
// breaks off a burst.
pub fn Fish.steer(edit self, direction: Direction) {
  claim @slowing_from
    == if old @burst is not none and @burst is none { old @burst } else { old @slowing_from }

  if direction is :downstream { @end_burst() }
  match direction {
    :upstream => @across = Stroke { velocity: pace, ticks_left: 7 }
    :downstream => @across = Stroke { velocity: -pace, ticks_left: 7 }
    :up => @upward = Stroke { velocity: pace, ticks_left: 5 }
    :down => @upward = Stroke { velocity: -pace, ticks_left: 5 }
  }
}

// Starts a burst, or prolongs one. There's nothing to push against in the air.
pub fn Fish.start(edit self, burst: Burst) {
  if @flight is none {
    (@burst, @burst_ticks_left, @slowing_from) = (burst, burst.ticks, none)
  }
}

fn Fish.end_burst(edit self) {
  if @burst is some(burst) { (@burst, @slowing_from) = (none, burst) }
}

// From the start of the run-up to the splash.
pub fn Fish.is_leaping(self) -> Bool { @flight is not none or @burst == :leap }

pub fn Fish.is_steering(self) -> Bool { @across.ticks_left > 0 or @upward.ticks_left > 0 }

// `current` is the water's velocity where the fish is.
pub fn Fish.tick(edit self, current: Vector, has_strength: Bool) {
  // In open water, she moves by her own velocity plus the current.
  claim if old @flight is none
      and is_open_water(@ladder, old @position, (old @position).plus(@swim.plus(current))) {
    @position == (old @position).plus(@swim.plus(current))
  }

  claim if old @flight is none {
    @speed == max(@swim.length(), @position.minus(old @position).minus(current).length())
  }

  // She takes off with her own velocity plus the current.
  claim if old @flight is none and @flight is some(velocity) {
    velocity.x == @swim.x + current.x and velocity.y == @swim.y + current.y
  }

  claim flies_freely(old self, self)

  // With no strength, there's no sprint or leap.
  claim if old @flight is none and not has_strength { @burst is none }

  // On the tick of a splash she's slowing, however gentle that was.
  claim if old @flight is not none and @flight is none { @slowing_from == :leap }

  // After a splash, or once a burst has ended, she's slowing until she can rest, or has come to the
  // velocity that she wants.
  claim if old @flight is none and @flight is none and @burst is none {
    cause: Burst? = old @burst else old @slowing_from
    has_settled = (old self).steady_swim(current, has_strength).minus(@swim).length() <= 2
    @slowing_from == if has_settled or @speed <= resting_speed { none } else { cause }
  }

  if @flight is some(velocity) { @fly(velocity) } else { @swim_on(current, has_strength) }
  (@across, @upward) = (@across.aged(), @upward.aged())
}

// In the air, only gravity and concrete act on her.
pub spec fn flies_freely(before: Fish, after: Fish) -> Bool {
  if before.flight is some(velocity) and before.ladder.fits_fish(before.position.plus(velocity)) {
    after.position == before.position.plus(velocity)
      and if after.flight is some(next) { next.x == velocity.x and next.y == velocity.y - gravity }
  }
}

pub spec fn is_open_water(ladder: Ladder, from: Vector, to: Vector) -> Bool {
  ladder.fits_fish(to) and to.y <= ladder.surface_at(from.x) - least_depth
}

fn Fish.swim_on(edit self, current: Vector, has_strength: Bool) {
  proved require @flight is none

  if has_strength and @burst_ticks_left > 0 { @burst_ticks_left -= 1 } else { @end_burst() }
  wanted = @wanted_swim(current, has_strength)
  @swim = @swim.plus(wanted.minus(@swim).limited_to(acceleration))
  if wanted.minus(@swim).length() <= settled_gap { @slowing_from = none }

  // A flight begins exactly at the surface, so that its height depends on its velocity alone.
  velocity = @swim.plus(current)
  ceiling = @ladder.surface_at(@position.x) - if @burst == :leap { 0 } else { least_depth }
  from = @position
  @position = @ladder.slide(from, Vector { ..velocity, y: min(velocity.y, ceiling - from.y) })
  @speed = max(@swim.length(), @position.minus(from).minus(current).length())
  if @speed <= resting_speed { @slowing_from = none }
  if @position.y >= @ladder.surface_at(@position.x) {
    (@flight, @burst, @slowing_from) = (velocity, none, none)
  }
}

fn Fish.wanted_swim(self, current: Vector, has_strength: Bool) -> Vector {
  // A sprint can be aimed a little, to find an opening, but a leap can't.
  if @burst is some(burst) {
    return burst.swim.plus(Vector { y: if burst is :sprint { @upward.velocity / 2 } else { 0 } })
  }

  @steady_swim(current, has_strength)
}

// The velocity that her stroke calls for, or that holding still does.
fn Fish.steady_swim(self, current: Vector, has_strength: Bool) -> Vector {
  over_ground = Vector { x: @across.velocity, y: @upward.velocity }
  over_ground.minus(current).limited_to(if has_strength { steering_speed } else { sustained_speed })
}

// She bounces back off the face of a wall, and skids across the top of one.
fn Fish.fly(edit self, velocity: Vector) {
  proved require @flight is not none

  aim = @position.plus(velocity)
  @position = @ladder.slide(@position, velocity)
  across = if @position.x == aim.x { velocity.x } else { -velocity.x / 4 }
  next = if @position.y == aim.y {
    Vector { x: across, y: velocity.y - gravity }
  } else {
    Vector { x: if across > 0 { max(across, least_skid) } else { min(across, -least_skid) } }
  }

  if @position.y < @ladder.surface_at(@position.x) {
    (@flight, @swim) = (none, next.scaled(1, 2))  // The splash takes half of her speed.
    @slowing_from = :leap
  } else {
    @flight = next
  }

  @speed = @swim.length()
}
