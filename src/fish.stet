// How the salmon moves. A terminal doesn't say when a key is released, so each press is one stroke,
// and between strokes the fish swims against the current to hold its place.
import ./body { sustained_speed }
import ./ladder
import ./vector { Vector }

// The speed over the ground that a stroke aims for.
const pace = 40

// The hardest that a fish with some strength left will swim without being told to sprint.
const steering_speed = 80

// The most that its velocity through the water changes in a tick.
const acceleration = 25

// How far below the surface it stays.
const least_depth = 50

pub type Direction = upstream | downstream | up | down

data Stroke { velocity: Int = 0, ticks_left: Size = 0 }

fn Stroke.aged(self) -> Stroke {
  if @ticks_left <= 1 { Stroke {} } else { Stroke { ..self, ticks_left: @ticks_left - 1 } }
}

// `swim` is its velocity through the water.
pub type Fish {
  pub readonly position: Vector,
  pub readonly swim: Vector = Vector {},
  across: Stroke = Stroke {},
  upward: Stroke = Stroke {},
}
  claim ladder.fits_fish(@position)

pub fn Fish.new(position: Vector) -> Fish {
  require ladder.fits_fish(position)

  Fish { position }
}

// A stroke across and a stroke up or down can overlap, which makes a diagonal.
pub fn Fish.steer(edit self, direction: Direction) {
  match direction {
    :upstream => @across = Stroke { velocity: pace, ticks_left: 7 }
    :downstream => @across = Stroke { velocity: -pace, ticks_left: 7 }
    :up => @upward = Stroke { velocity: pace, ticks_left: 5 }
    :down => @upward = Stroke { velocity: -pace, ticks_left: 5 }
  }
}

pub fn Fish.is_steering(self) -> Bool { @across.ticks_left > 0 or @upward.ticks_left > 0 }

// `current` is the water's velocity where the fish is.
pub fn Fish.tick(edit self, current: Vector, has_strength: Bool) {
  // In open water, it moves by its own velocity plus the current.
  claim if is_open_water(old @position, (old @position).plus(@swim.plus(current))) {
    @position == (old @position).plus(@swim.plus(current))
  }

  @swim = @swim.plus(@wanted_swim(current, has_strength).minus(@swim).limited_to(acceleration))
  velocity = @swim.plus(current)
  headroom = ladder.surface_at(@position.x) - least_depth - @position.y
  @position = ladder.slide(@position, Vector { ..velocity, y: min(velocity.y, headroom) })
  (@across, @upward) = (@across.aged(), @upward.aged())
}

pub spec fn is_open_water(from: Vector, to: Vector) -> Bool {
  ladder.fits_fish(to) and to.y <= ladder.surface_at(from.x) - least_depth
}

fn Fish.wanted_swim(self, current: Vector, has_strength: Bool) -> Vector {
  over_ground = Vector { x: @across.velocity, y: @upward.velocity }
  over_ground.minus(current).limited_to(if has_strength { steering_speed } else { sustained_speed })
}
