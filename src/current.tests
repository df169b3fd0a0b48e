import ./ladders { original }
import ./pilot

// The current this far back from a pool's wall, and this far below its surface.
fn current_in(level: ladder.Level, from_wall: Int, depth: Int, flow: Flow) -> Vector {
  at(original, pilot.spot(level, from_wall, depth), flow)
}

test "a jet fills each opening, and slows across the pool" {
  level = each(0..ladder.pool_count)
  for depth in 1200..=1800 by 100 {
    expect current_in(level, -200, depth, 100) == Vector { x: -original.pools[level].jet }
  }

  expect current_in(level, 500, 1500, 100).x < current_in(level, 1800, 1500, 100).x < 0
}

test "both top corners of each pool stay slack in a full surge" {
  level = each(0..ladder.pool_count)
  from_wall = each(250, 4400, 4900)
  for depth in 0..=800 by 100 {
    expect current_in(level, from_wall, depth, 180).length() <= 2
  }
}

test "the water wells up beneath each wall, and harder in a surge" {
  level = each(0..ladder.pool_count)
  pool = original.pools[level]
  expect current_in(level, pool.upwelling_at, 0, 100).y == pool.upwelling
  expect current_in(level, pool.upwelling_at, 0, 180).y == pool.upwelling * 18 / 10
  expect current_in(level, 2500, 0, 180).y == 0
}

test "an eddy runs upstream between the surface and the jet" {
  level = each(0..ladder.pool_count)
  expect current_in(level, 2600, 0, 100).x < 0
    and current_in(level, 2600, 800, 100).x == original.pools[level].eddy
}

test "the air and the open lake are still" {
  expect current_in(0, 1000, -1, 180) == Vector {}
  expect current_in(ladder.pool_count, 2000, 1500, 180) == Vector {}
}
