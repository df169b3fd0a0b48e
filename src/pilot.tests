// A pilot for the tests, who steers a Climb by the game's commands alone, with no screen.
import random
import ./body
import ./climb { Climb, Route }
import ./fish { Burst, Direction }
import ./ladder { Ladder }
import ./ladders { original }
import ./station
import ./vector { Vector }

// A point this far back from a pool's wall, and this far below its surface.
pub fn spot(level: ladder.Level, from_wall: Int, depth: Int, on: Ladder = original) -> Vector {
  Vector {
    x: level * ladder.pool_length + ladder.wall_face - from_wall,
    y: on.surface(level) - depth,
  }
}

// Gives up after ten seconds.
pub fn swim_to(edit climb: Climb, goal: Vector) {
  for _ in 0..200 {
    gap = goal.minus(climb.fish.position)
    if gap.x.abs() <= 200 and gap.y.abs() <= 150 { break }
    if gap.x.abs() > 200 {
      climb.obey(:steer(if gap.x > 0 { :upstream } else { :downstream }))
    }

    if gap.y.abs() > 150 {
      climb.obey(:steer(if gap.y > 0 { :up } else { :down }))
    }

    climb.tick()
  }

  wait_until(edit climb, now => not now.fish.is_steering())
}

pub fn wait_until(edit climb: Climb, is_ready: fn(Climb) -> Bool) {
  while not is_ready(climb) and climb.ending() is none { climb.tick() }
}

// Gives a tick's worth of random commands, which tend upstream.
pub fn flail(edit climb: Climb, edit rng: random.Rng) {
  if rng.chance(0.3) {
    climb.obey(:steer(if rng.chance(0.5) { :upstream } else { Direction.all[rng.below(4)] }))
  }

  if rng.chance(0.02) { climb.obey(:burst(Burst.all[rng.below(2)])) }
}

// Whether the flow has settled at this setting, and will stay there for three seconds.
fn will_hold(climb: Climb, turbines: station.Turbines) -> Bool {
  is_ending = climb.station.notice() is some(notice) and notice.ticks_left <= 60
  climb.station.turbines == turbines
    and climb.station.flow == station.flow_with(turbines)
    and not is_ending
}

// The pilot plays safe, and waits for a full surge at any wall over 60 cm. That includes The
// Cauldron's, which can be leaped in calm water.
fn can_leap(climb: Climb, pool: ladder.Pool) -> Bool {
  climb.body.strength >= 400 and (pool.wall_height <= 600 or will_hold(climb, 2))
}

// Rests beneath the wall if she has to, and swims toward the upwelling until the guide says to
// leap.
pub fn go_over(edit climb: Climb) {
  level = climb.level()
  pool = climb.ladder().pools[level]
  if not can_leap(climb, pool) {
    swim_to(edit climb, spot(level, 300, 600, climb.ladder()))
    wait_until(edit climb, now => can_leap(now, pool))
  }

  swim_to(edit climb, spot(level, pool.upwelling_at + 1000, 750, climb.ladder()))
  while climb.fish.position.x < spot(level, pool.upwelling_at, 0, climb.ladder()).x
      and climb.ending() is none {
    if climb.forecast_leap().clears_wall { return leap(edit climb) }
    climb.obey(:steer(:upstream))
    climb.tick()
  }
}

pub fn leap(edit climb: Climb) {
  climb.obey(:burst(:leap))
  wait_until(edit climb, now => now.fish.burst is none and now.fish.flight is none)
}

// Rests beneath the wall until the water is calm, drops into the jet and sprints.
pub fn go_under(edit climb: Climb) {
  level = climb.level()
  swim_to(edit climb, spot(level, 200, 700, climb.ladder()))
  wait_until(edit climb, now => now.body.strength == body.full_strength and will_hold(now, 0))
  for _ in 0..40 {
    if climb.fish.position.y < spot(level, 0, 1300, climb.ladder()).y { break }
    climb.obey(:steer(:down))
    climb.obey(:steer(:upstream))
    climb.tick()
  }

  for _ in 0..60 {
    if climb.fish.position.x > spot(level, -200, 0, climb.ladder()).x { break }
    climb.obey(:burst(:sprint))
    climb.tick()
  }

  wait_until(edit climb, now => now.fish.burst is none)
  if climb.level() > level {
    swim_to(edit climb, spot(climb.level(), 4000, 750, climb.ladder()))
  }
}

// Plays a whole run, passing every wall the same way.
pub fn play(seed: Int, route: Route, on: Ladder = original) -> Climb {
  play_by(seed, List.filled(ladder.pool_count, route), on)
}

// Plays a whole run, with a route for each wall.
pub fn play_by(seed: Int, routes: [Route], on: Ladder = original) -> Climb {
  var climb = Climb.new(on, seed)
  while climb.ending() is none {
    if climb.level() == ladder.pool_count {
      climb.obey(:steer(:upstream))
      climb.tick()
    } else {
      swim_to(edit climb, spot(climb.level(), 1900, 750, climb.ladder()))
      if routes[climb.level()] is :over { go_over(edit climb) } else { go_under(edit climb) }
    }
  }

  climb
}
