import ./ladders { original }

expect original.pools.size == pool_count
expect level_at(0) == 0 and level_at(5599) == 0 and level_at(5600) == 1
expect level_at(1_000_000) == pool_count

test "each pool is a wall's height above the one before" {
  level = each(0..pool_count)
  expect original.surface(level + 1) - original.surface(level) == original.pools[level].wall_height
}

test "the floor climbs with no step to catch on" {
  for x in 0..(pool_count + 1) * pool_length {
    expect 0 <= original.floor_at(x + 1) - original.floor_at(x) <= 1
  }
}

test "a wall can be passed at its foot or over its top, and nowhere between" {
  level = each(0..pool_count)
  x = level * pool_length + wall_face + each(0, wall_thickness - 1)
  expect original.fits_fish(Vector { x, y: original.floor_at(x) + 300 })
  expect original.fits_fish(Vector { x, y: original.surface(level + 1) })
  for y in original.floor_at(x) + opening_height..original.surface(level + 1) {
    expect original.touches_wall(Vector { x, y })
  }
}

test "a fish slides along a wall and along the floor" {
  expect original.slide(Vector { x: 4990, y: -500 }, Vector { x: 50, y: 30 })
    == Vector { x: 4990, y: -470 }
  expect original.slide(Vector { x: 4000, y: -1690 }, Vector { x: 50, y: -50 })
    == Vector { x: 4050, y: -1700 }
}

test "the ladder's downstream end is closed" {
  from = Vector { x: 210, y: each(-2200, -500, 900) }
  expect original.slide(from, Vector { x: -50 }) == from
}
