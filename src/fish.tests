const still = Vector {}
const mid_pool = Vector { x: 3000, y: -800 }

fn Fish.swim_for(edit self, ticks: Int, current: Vector, has_strength: Bool = true) {
  for _ in 0..ticks { @tick(current, has_strength) }
}

test "a stroke moves the fish a short way, and then it stops" {
  (direction, moved) = each(
    (Direction.upstream, Vector { x: 280 }),
    (Direction.downstream, Vector { x: -280 }),
    (Direction.up, Vector { y: 200 }),
    (Direction.down, Vector { y: -200 }),
  )
  var fish = Fish.new(mid_pool)
  fish.steer(direction)
  fish.swim_for(20, still)
  expect fish.position == mid_pool.plus(moved) and fish.swim == still and not fish.is_steering()
}

test "holding still in a jet means swimming as fast as the jet" {
  var fish = Fish.new(mid_pool)
  fish.swim_for(5, Vector { x: -70 })
  settled = fish.position
  fish.swim_for(50, Vector { x: -70 })
  expect fish.position == settled and fish.swim == Vector { x: 70 }
}

test "a tired fish is swept back by a jet that a fresh one holds" {
  var fish = Fish.new(mid_pool)
  fish.swim_for(50, Vector { x: -70 }, has_strength: false)
  expect fish.swim == Vector { x: 60 } and fish.position.x < mid_pool.x - 500
}

test "riding an eddy takes less effort" {
  var fish = Fish.new(mid_pool)
  fish.steer(:upstream)
  fish.swim_for(5, Vector { x: 30 })
  expect fish.swim == Vector { x: 10 }
}

test "steering up stops at the surface" {
  var fish = Fish.new(mid_pool)
  for _ in 0..50 {
    fish.steer(:up)
    fish.tick(still, true)
  }

  expect fish.position.y == -least_depth
}
