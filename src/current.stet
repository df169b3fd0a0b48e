// How the water moves. A pool's current is a sum of features, laid out like this:
//
//     slack  <-- surface run <--   ^ ^   slack #
//                               upwelling      #
//           --> return flow -->    ^ ^         #
//     <-- intake      <----------- jet <-------- opening
import ./body
import ./ladder {
  Ladder, Pool, along_pool, clearance, level_at, opening_height, pool_count, wall_face,
}
import ./station { Flow }
import ./vector { Vector }

// The weight of a feature at its strongest.
const full = 1000

// Both the jet and the intake run this far above the floor.
const jet_height = opening_height / 2

// A place in a pool. `from_wall` is negative inside the opening.
data Place { along: Int, from_wall: Int, height: Int, depth: Int }

// The velocity of the water at a point, which is zero in the air.
pub fn at(ladder: Ladder, point: Vector, flow: Flow) -> Vector {
  level = level_at(point.x)
  along = along_pool(point.x)
  place = Place {
    along,
    from_wall: wall_face - along,
    height: point.y - ladder.floor_at(point.x),
    depth: ladder.surface(level) - point.y,
  }

  if place.depth < 0 { return Vector {} }

  var total = Vector {}
  if level > 0 { total = intake(ladder.pools[level - 1], place) }
  if ladder.pools.get(level) is some(pool) {
    total = total.plus(jet(pool, place)).plus(upwelling(pool, place)).plus(circulation(pool, place))
  }

  total.scaled(flow, 100)
}

// These are the top 80 cm of each end of a pool.
pub proof fn the_corners_are_slack_at_any_flow(ladder: Ladder, point: Vector, flow: Flow) {
  require 0 <= ladder.surface_at(point.x) - point.y <= 800
  require 0 <= along_pool(point.x) <= 800 or 0 <= wall_face - along_pool(point.x) <= 350
  claim at(ladder, point, flow).length() <= body.resting_speed
}

pub proof fn each_opening_is_filled_by_its_jet(ladder: Ladder, point: Vector, flow: Flow) {
  require level_at(point.x) < pool_count
  require along_pool(point.x) >= wall_face
  require 0 <= point.y - ladder.floor_at(point.x) <= opening_height
  claim at(ladder, point, flow) == Vector { x: -ladder.pools[level_at(point.x)].jet * flow / 100 }
}

// `full` where `offset` is 0, falling smoothly to nothing at `reach` on either side.
fn bump(offset: Int, reach: Int) -> Int {
  if offset.abs() >= reach { 0 } else { full - full * offset * offset / (reach * reach) }
}

fn weighted(speed: Int, first: Int, second: Int) -> Int { speed * first * second / (full * full) }

// It fills the opening, and then spreads and slows along the floor.
fn jet(pool: Pool, place: Place) -> Vector {
  if place.from_wall <= clearance.x and place.height <= opening_height {
    return Vector { x: -pool.jet }
  }

  distance = max(place.from_wall, 0)
  across = bump(place.height - jet_height, 450 + distance / 16)
  Vector { x: -weighted(pool.jet, across, full - distance * full / 6000) }
}

// The pull toward the opening that leads back down to the pool `below`.
fn intake(below: Pool, place: Place) -> Vector {
  across = bump(place.height - jet_height, 550)
  Vector { x: -weighted(below.jet * 3 / 4, across, max(full - place.along * full / 800, 0)) }
}

// Where the water that plunges over the wall boils back up.
fn upwelling(pool: Pool, place: Place) -> Vector {
  across = bump(place.from_wall - pool.upwelling_at, 650)
  Vector { y: weighted(pool.upwelling, across, bump(place.depth, 1400)) }
}

// The water runs downstream at the surface, and comes back upstream beneath that.
fn circulation(pool: Pool, place: Place) -> Vector {
  surface_run = weighted(34, bump(place.along - 2500, 1600), bump(place.depth, 500))
  return_flow = weighted(pool.eddy, bump(place.along - 2600, 1700), bump(place.depth - 800, 400))
  Vector { x: return_flow - surface_run }
}
