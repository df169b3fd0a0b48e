// The shape of a ladder, seen from the side, in millimeters. Each pool ends upstream in a wall
// with an opening at its foot, and the lake lies beyond the last wall.
import ./vector { Vector }

pub const pool_count = 8
pub const pool_length = 5600  // This includes its wall.
pub const wall_thickness = 400
pub const wall_face = pool_length - wall_thickness
pub const depth_at_wall = 1800
pub const opening_height = 600

// The floor climbs between these distances along a pool, and is level near the openings.
const ramp_start = 800
const ramp_end = 3400

// How far the middle of the fish stays from concrete.
pub const clearance = Vector { x: 200, y: 100 }

// Within these ranges, every leap stays in the picture, and the corners stay slack.
pub type WallHeight = Int where it == 600 or it == 800 or it == 1000
pub type Jet = Int where 30 <= it <= 95
pub type Eddy = Int where 8 <= it <= 40
pub type Upwelling = Int where 18 <= it <= 36
pub type Setback = Int where 1000 <= it <= 1200

// `jet`, `eddy` and `upwelling` are top speeds with the turbines off, and `upwelling_at` is
// measured back from the wall.
pub data Pool {
  title: Text,
  wall_height: WallHeight,
  jet: Jet,
  eddy: Eddy,
  upwelling: Upwelling,
  upwelling_at: Setback,
}

pub type Pools = List<Pool> where it.size == pool_count
type Height = Int where 0 <= it <= pool_count * 1000

// `surfaces` has the height of each pool's water, and then the lake's.
pub type Ladder {
  pub readonly number: u32,
  pub readonly pools: Pools,
  surfaces: [Height; pool_count + 1],
}
  // Each wall is as high as the step up to the next pool.
  claim @surfaces[0] == 0
  claim every level in 0..pool_count {
    @surfaces[level + 1] == @surfaces[level] + @pools[level].wall_height
  }

pub fn Ladder.new(number: u32, take pools: Pools) -> Ladder {
  claim result.number == number and result.pools == pools

  var surfaces: [Height; pool_count + 1] = [0; pool_count + 1]
  for level, pool in pools { surfaces[level + 1] = surfaces[level] + pool.wall_height }
  Ladder { number, pools, surfaces }
}

// A pool's position in `pools`, or `pool_count` for the lake.
pub type Level = Int where 0 <= it <= pool_count

pub fn level_at(x: Int) -> Level { (x / pool_length).clamp(0, pool_count) }

// How far x is from the downstream end of its pool.
pub fn along_pool(x: Int) -> Int { x - level_at(x) * pool_length }

pub fn Ladder.surface(self, level: Level) -> Int { @surfaces[level] }

pub fn Ladder.surface_at(self, x: Int) -> Int { @surface(level_at(x)) }

pub fn Ladder.floor_at(self, x: Int) -> Int {
  // A pool is shallowest at its wall.
  claim @surface_at(x) - result >= depth_at_wall
  claim if along_pool(x) >= wall_face { @surface_at(x) - result == depth_at_wall }

  level = level_at(x)
  low = if level == 0 { -600 } else { @surface(level - 1) }
  climbed = along_pool(x).clamp(ramp_start, ramp_end) - ramp_start
  low + (@surface(level) - low) * climbed / (ramp_end - ramp_start) - depth_at_wall
}

// Whether a body that reaches `margin` from this point would overlap a wall. A wall is as high as
// the water behind it. The downstream end of the ladder is closed all the way up.
pub fn Ladder.touches_wall(self, point: Vector, margin: Vector = Vector {}) -> Bool {
  if point.x < margin.x { return true }
  level = level_at(point.x - margin.x)
  if level == pool_count or point.x + margin.x < level * pool_length + wall_face { return false }
  lintel = @surface(level) - depth_at_wall + opening_height
  lintel - margin.y <= point.y < @surface(level + 1)
}

// Whether a fish here would be inside the wall that ends this pool, or too near it.
spec fn Ladder.is_blocked_by_wall(self, point: Vector, level: Int) -> Bool {
  back = (level + 1) * pool_length
  lintel = @surface_at(back - 1) - depth_at_wall + opening_height
  back - wall_thickness - clearance.x <= point.x < back + clearance.x
    and lintel - clearance.y <= point.y < @surface_at(back)
}

pub fn Ladder.fits_fish(self, point: Vector) -> Bool {
  // The closed end, the floor and each of the walls keep a fish out, and nothing else does.
  claim result
    == (point.x >= clearance.x
      and point.y >= @floor_at(point.x) + clearance.y
      and every level in 0..pool_count { not @is_blocked_by_wall(point, level) })

  point.y >= @floor_at(point.x) + clearance.y and not @touches_wall(point, clearance)
}

// Where a fish ends up when she tries to move by `step`. She slides along whatever is in her way.
pub fn Ladder.slide(self, from: Vector, step: Vector) -> Vector {
  claim if @fits_fish(from) { @fits_fish(result) }
  claim if @fits_fish(from.plus(step)) { result == from.plus(step) }

  whole = @above_floor(from.plus(step))
  if not @touches_wall(whole, clearance) { return whole }
  sideways = @above_floor(Vector { x: whole.x, y: from.y })
  if not @touches_wall(sideways, clearance) { return sideways }
  up_or_down = @above_floor(Vector { x: from.x, y: whole.y })
  if not @touches_wall(up_or_down, clearance) { return up_or_down }
  from
}

fn Ladder.above_floor(self, point: Vector) -> Vector {
  Vector { x: point.x, y: max(point.y, @floor_at(point.x) + clearance.y) }
}
