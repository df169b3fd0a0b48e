import ./climb { Climb, Route }
import ./fish { Burst }
import ./pilot

// Every wall, upwelling and eddy that a ladder other than 0 can have.
pub fn drawable_pools() -> List<Pool> {
  var pools = List<Pool>()
  for wall_height in [600, 800, 1000] {
    (least, most) = upwellings_for(wall_height)
    for upwelling in least..=most {
      for eddy in 8..=40 {
        for upwelling_at in [1000, 1100, 1200] {
          pools.push(Pool { title: "", wall_height, jet: 95, eddy, upwelling, upwelling_at })
        }
      }
    }
  }

  pools
}

// The highest that any leap goes in calm water: at its full speed, from the upwelling's peak.
fn calm_height(pool: Pool) -> Int {
  var height = 0, velocity = Burst.leap.swim.y + pool.upwelling
  while velocity > 0 { (height, velocity) = (height + velocity, velocity - 16) }
  height
}

// Whether any leap at all could be high enough in calm water.
pub fn is_within_calm_reach(pool: Pool) -> Bool { calm_height(pool) >= pool.wall_height }

type Other = u32 where it > 0

fn walls_and_jets(number: u32) -> List<(Int, Int)> {
  numbered(number).pools.map(pool => (Int(pool.wall_height), Int(pool.jet)))
}

expect numbered(0) == original and numbered(12) == numbered(12)
expect walls_and_jets(12) != walls_and_jets(13)
expect titles.all(title => title.size <= "Counting Window".size)

test "no two of the first thousand ladders have the same walls and jets" {
  expect Set.of(List.filled_by(1000, number => walls_and_jets(u32(number)))).size == 1000
}

// A run that has come to the middle of `first`, well before the turbines start.
fn midway_up(first: Pool, next: Pool) -> Climb {
  var climb = Climb.new(Ladder.new(1, [first] + List.filled(pool_count - 1, next)), 0)
  pilot.swim_to(edit climb, pilot.spot(0, 2600, 750))
  climb
}

// Whether a leap clears the wall from anywhere that the guide shows on her way up a calm pool.
fn is_leaped_in_calm(pool: Pool) -> Bool {
  var climb = midway_up(pool, pool)
  while ladder.along_pool(climb.fish.position.x) < 4600 {
    expect climb.station.flow == 100
    if climb.forecast_leap().clears_wall { return true }
    climb.obey(:steer(:upstream))
    climb.tick()
  }

  false
}

test "every other ladder has its mix of pools" (number: Other) {
  drawn = numbered(number)
  expect drawn.number == number and Set.of(drawn.pools.map(pool => pool.title)).size == 8
  var for_over = List<Int>(), for_under = List<Int>()
  for level, pool in drawn.pools {
    expect [600, 800, 1000].has(pool.wall_height) and 30 <= pool.jet <= 95
    is_leaped = is_leaped_in_calm(pool)
    expect is_leaped == (calm_height(pool) >= pool.wall_height)
    if is_leaped and pool.wall_height == 600 and pool.jet >= 75 { for_over.push(level) }
    if not is_leaped and pool.jet <= 45 { for_under.push(level) }
  }

  expect for_over.size >= 3 and for_over[0] == 0 and for_under.size >= 3
}

test "any ladder can be climbed by leaps, by the openings or by a mix" (
  number: u32,
  seed: Int,
  routes: [Route; 8],
) {
  for plan in [routes, [Route.over; 8], [Route.under; 8]] {
    done = pilot.play_by(seed, plan, numbered(number))
    expect done.ending() == :reached_lake and done.routes == plan
  }
}

test "every wall that can be drawn is leaped in a surge, and just the low ones in calm water" {
  (wall_height, upwelling_at) = (each(600, 800, 1000), each(1000, 1100, 1200))
  (least, most) = upwellings_for(wall_height)
  for upwelling in least..=most {
    for eddy in 8..=40 {
      pool = Pool { title: "", wall_height, jet: 95, eddy, upwelling, upwelling_at }
      expect (calm_height(pool) >= wall_height) == (wall_height == 600)
      var climb = midway_up(pool, pool)
      pilot.go_over(edit climb)
      expect climb.routes == [:over]
      expect climb.station.flow == if wall_height == 600 { 100 } else { 180 }
    }
  }
}

test "every opening that can be drawn is passed in calm water" {
  (wall_height, next_height) = (each(600, 800, 1000), each(600, 1000))
  for jet in 30..=95 by 5 {
    pool = Pool { title: "", wall_height, jet, eddy: 8, upwelling: 36, upwelling_at: 1000 }
    var climb = midway_up(pool, Pool { ..pool, wall_height: next_height, jet: 95 })
    pilot.go_under(edit climb)
    expect climb.routes == [:under]
  }
}

// She keeps to the upwelling, and mixes strokes, sprints and leaps at random.
test "no trick clears a high wall in calm water" (seed: Int) {
  var rng = random.new(seed), takeoff_flow = 0
  wall_height = each(800, 1000)
  upwelling = upwellings_for(wall_height).1
  pool = Pool { title: "", wall_height, jet: 30, eddy: 40, upwelling, upwelling_at: 1000 }
  var climb = midway_up(pool, pool)
  while climb.ending() is none and climb.level() == 0 {
    if not climb.fish.is_leaping() and rng.chance(0.05) {
      pilot.swim_to(edit climb, pilot.spot(0, rng.between(1400, 2600), 750))
    }

    if rng.chance(0.1) { climb.obey(:burst(Burst.all[rng.below(2)])) }
    pilot.flail(edit climb, edit rng)
    if climb.fish.flight is none { takeoff_flow = climb.station.flow }
    climb.tick()
    if takeoff_flow == 100 { expect climb.fish.position.y < wall_height }
  }
}

test "a seed gives the same notices at the same times on every ladder" {
  var plain = Climb.new(original, 7), other = Climb.new(numbered(each(12, 13)), 7)
  while plain.ending() is none {
    expect other.station.notice() == plain.station.notice()
    expect other.station.flow == plain.station.flow
    plain.tick()
    other.tick()
  }
}

test "at every wall that can be drawn, a player has 0.4 seconds to act on the guide" {
  (wall_height, upwelling_at) = (each(600, 800, 1000), each(1000, 1100, 1200))
  (upwelling, eddy) = (upwellings_for(wall_height).0, each(8, 24, 40))
  pool = Pool { title: "", wall_height, jet: 30, eddy, upwelling, upwelling_at }
  var climb = midway_up(pool, pool), chances = 0
  pilot.wait_until(
    edit climb,
    now => now.station.flow == if wall_height == 600 { 100 } else { 180 },
  )
  while climb.fish.position.x < 4600 {
    if climb.forecast_leap().clears_wall { chances += 1 }
    climb.obey(:steer(:upstream))
    climb.tick()
  }

  expect chances >= 8
}
