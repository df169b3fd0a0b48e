import ./ladders { original }

const still = Vector {}
const mid_pool = Vector { x: 3000, y: -800 }

fn Fish.swim_for(edit self, ticks: Int, current: Vector, has_strength: Bool = true) {
  for _ in 0..ticks { @tick(current, has_strength) }
}

test "a stroke moves the fish a short way, and then she stops" {
  (direction, moved) = each(
    (Direction.upstream, Vector { x: 280 }),
    (Direction.downstream, Vector { x: -280 }),
    (Direction.up, Vector { y: 200 }),
    (Direction.down, Vector { y: -200 }),
  )
  var fish = Fish.new(original, mid_pool)
  fish.steer(direction)
  fish.swim_for(20, still)
  expect fish.position == mid_pool.plus(moved) and fish.swim == still and not fish.is_steering()
}

test "holding still in a jet means swimming as fast as the jet" {
  var fish = Fish.new(original, mid_pool)
  fish.swim_for(5, Vector { x: -70 })
  settled = fish.position
  fish.swim_for(50, Vector { x: -70 })
  expect fish.position == settled and fish.swim == Vector { x: 70 }
}

test "a tired fish is swept back by a jet that a fresh one holds" {
  var fish = Fish.new(original, mid_pool)
  fish.swim_for(50, Vector { x: -70 }, has_strength: false)
  expect fish.swim == Vector { x: 60 } and fish.position.x < mid_pool.x - 500
}

test "a fish can hold against 1.6 m/s with strength, and 1.2 m/s without, and no more" {
  (has_strength, limit) = each((true, 80), (false, 60))
  excess = each(0, 1)
  var fish = Fish.new(original, mid_pool)
  fish.swim_for(5, Vector { x: -limit - excess }, has_strength)
  from = fish.position.x
  fish.swim_for(10, Vector { x: -limit - excess }, has_strength)
  expect fish.position.x == from - 10 * excess
}

test "riding an eddy takes less effort" {
  var fish = Fish.new(original, mid_pool)
  fish.steer(:upstream)
  fish.swim_for(5, Vector { x: 30 })
  expect fish.swim == Vector { x: 10 }
}

test "steering up stops at the surface" {
  var fish = Fish.new(original, mid_pool)
  for _ in 0..50 {
    fish.steer(:up)
    fish.tick(still, true)
  }

  expect fish.position.y == -least_depth
}

test "a sprint makes way against a jet that steering can't" {
  var fish = Fish.new(original, mid_pool)
  fish.swim_for(5, Vector { x: -100 })
  from = fish.position.x
  fish.start(:sprint)
  fish.swim_for(14, Vector { x: -100 })
  expect fish.swim == Vector { x: 160 } and fish.position.x > from + 700
  fish.tick(still, true)
  expect fish.burst is none
}

test "a fish with no strength doesn't sprint or leap" {
  var fish = Fish.new(original, mid_pool)
  fish.start(each(Burst.all))
  fish.swim_for(10, still, has_strength: false)
  expect fish.position == mid_pool
}

test "a fish whose strength runs out slows to a pace that she can keep, whatever is pressed" {
  var fish = Fish.new(original, Vector { x: 1500, y: -2000 })
  (burst, direction) = (each(Burst.all), each(Direction.all))
  jet = Vector { x: each(0, -100) }
  fish.start(burst)
  fish.swim_for(8, jet)
  expect fish.swim.length() > 150
  for tick in 0..30 {
    fish.steer(direction)
    fish.start(burst)
    fish.tick(jet, has_strength: false)
    expect fish.flight is none and (tick < 7 or fish.swim.length() <= 60)
  }
}

test "up and down aim a sprint a little" {
  var fish = Fish.new(original, mid_pool)
  (direction, y) = each((Direction.up, 20), (Direction.down, -20))
  fish.start(:sprint)
  fish.swim_for(8, still)
  fish.steer(direction)
  fish.tick(still, true)
  expect fish.swim == Vector { x: 160, y }
}

test "turning back breaks off a sprint or a leap" {
  var fish = Fish.new(original, mid_pool)
  fish.start(each(Burst.all))
  fish.steer(:downstream)
  expect fish.burst is none
}

// Leaps from the first pool, and returns the greatest height and the level that the fish lands in.
fn leap_from(start: Vector, current: Vector) -> (Int, Int) {
  var fish = Fish.new(original, start), highest = start.y
  fish.start(:leap)
  while fish.burst is not none or fish.flight is not none {
    fish.tick(current, true)
    highest = max(highest, fish.position.y)
  }

  (highest, ladder.level_at(fish.position.x))
}

test "an upwelling carries a leap over a wall that the fish can't clear alone" {
  start = Vector { x: 3700, y: -450 }
  expect leap_from(start, still).1 == 0
  expect leap_from(start, Vector { y: 30 }).1 == 1
}

test "a leap needs a run-up" {
  expect leap_from(Vector { x: 1000, y: -50 }, still).0 < 150
  expect leap_from(Vector { x: 1000, y: -600 }, still).0 == 528
}

test "a fish that flies into a wall bounces back, and the splash slows her" {
  var fish = Fish {
    ladder: original,
    position: Vector { x: 4950, y: 50 },
    flight: Vector { x: 100, y: -24 },
  }

  fish.tick(still, true)
  expect fish.position == Vector { x: 4950, y: 26 } and fish.flight == Vector { x: -25, y: -40 }
  fish.tick(still, true)
  expect fish.flight is none and fish.swim == Vector { x: -12, y: -28 }
}

test "a fish skids off a wall within a second and a half, however slowly she landed" {
  (x, speed, level) = each((5000, 1, 1), (5799, -1, 0))
  var fish = Fish { ladder: original, position: Vector { x, y: 600 }, flight: Vector { x: speed } }
  fish.swim_for(30, still)
  expect fish.flight is none and ladder.level_at(fish.position.x) == level
}

test "keys do nothing in the air" {
  var fish = Fish.new(original, mid_pool)
  fish.start(:leap)
  while fish.flight is none { fish.tick(still, true) }
  var meddled = copy fish
  direction = each(Direction.all)
  while fish.flight is not none {
    meddled.steer(direction)
    meddled.start(:sprint)
    meddled.tick(still, true)
    fish.tick(still, true)
    expect meddled.position == fish.position and meddled.burst is none
  }
}
