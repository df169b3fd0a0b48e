// The ladders that there are to play. Ladder 0 is laid out by hand, and each of the others is drawn
// from its number. Players compare scores by that number, so a change to what's drawn, or to the
// order of the draws, spoils every score.
import random
import ./ladder { Ladder, Pool, WallHeight, pool_count }

table OriginalPool | title: Str | wall_height: Int | jet: Int | eddy: Int | upwelling: Int
    | upwelling_at: Int {
  tailrace        | "Tailrace"        | 600  | 55 | 26 | 34 | 1000
  alder_pool      | "Alder Pool"      | 600  | 85 | 22 | 30 | 1000
  high_sill       | "High Sill"       | 800  | 55 | 12 | 28 | 1100
  flume           | "The Flume"       | 600  | 95 | 18 | 20 | 1000
  dam_corner      | "Dam Corner"      | 1000 | 60 | 24 | 34 | 1200
  counting_window | "Counting Window" | 600  | 90 | 8  | 18 | 1100
  cauldron        | "The Cauldron"    | 800  | 75 | 40 | 36 | 1200
  top_gate        | "Top Gate"        | 1000 | 80 | 14 | 36 | 1100
}

pub const original = Ladder.new(0, OriginalPool.all.map(row => Pool {
  title: row.title,
  wall_height: row.wall_height,
  jet: row.jet,
  eddy: row.eddy,
  upwelling: row.upwelling,
  upwelling_at: row.upwelling_at,
}))

// None is longer than "Counting Window", which the gauges have room for.
const titles: List<Text> = [
  "Otter Run", "Heron Pool", "Millrace", "The Narrows", "Willow Bend", "Gravel Bar", "The Churn",
  "Dipper Pool", "Iron Sluice", "Fern Hollow", "The Kettle", "Osprey Reach", "Moss Step",
  "Cedar Pool", "Keeper's Weir", "Eel Corner", "Slate Basin", "Mink Hole", "Birch Shade",
  "Gauge House", "The Washtub", "Lamprey Ledge", "Pebble Reach", "Old Spillway",
]

// A pool that favors going over has a low wall and a fierce jet, and one that favors going under
// has a high wall and a gentle jet. Jets are in tenths of a meter a second, as the gauge shows
// them.
table Kind     | least_jet: Int | most_jet: Int {
  favors_over  | 15             | 19
  favors_under | 6              | 9
  any_mix      | 6              | 19
}

const later_kinds: List<Kind> = [
  :favors_over,
  :favors_over,
  :favors_under,
  :favors_under,
  :favors_under,
  :any_mix,
  :any_mix,
]

// The least and the most upwelling beneath a wall. A leap then clears a low wall in calm water, and
// a high one only in a surge. With any less, the guide would show ●●● too briefly to act on.
table upwellings_for(wall_height: Int) -> (Int, Int) {
  600  => (18, 36)
  800  => (24, 29)
  else => (34, 36)
}

// A jet of 75 is 1.5 m/s, and one of 45 is 0.9 m/s.
spec fn favors_over(pool: Pool) -> Bool { pool.wall_height == 600 and pool.jet >= 75 }
spec fn favors_under(pool: Pool) -> Bool { pool.wall_height >= 800 and pool.jet <= 45 }

pub fn numbered(number: u32) -> Ladder {
  claim result.number == number

  // No two pools have the same name.
  claim if number > 0 {
    every later in 0..pool_count {
      every earlier in 0..later { result.pools[earlier].title != result.pools[later].title }
    }
  }

  // Every other ladder has its share of pools that favor each route, and starts with a low wall.
  claim if number > 0 {
    favors_over(result.pools[0])
      and result.pools.count(pool => favors_over(pool)) >= 3
      and result.pools.count(pool => favors_under(pool)) >= 3
  }

  if number == 0 { return original }

  // A stream of its own keeps the pools unrelated to the turbines of the same seed.
  var rng = random.stream(number, 1), kinds = later_kinds
  rng.shuffle(edit kinds)
  kinds.insert(0, :favors_over)
  names = rng.sample(titles, pool_count)
  prove every later in 0..pool_count {
    every earlier in 0..later { names[earlier] != names[later] }
  }

  var pools = List<Pool>()
  for at, kind in kinds {
    invariant pools.size == at and (at == 0 or favors_over(pools[0]))
    invariant every done in 0..at { pools[done].title == names[done] }
    invariant pools.count(pool => favors_over(pool)) >= kinds[..at].count(it => it is :favors_over)
    invariant pools.count(pool => favors_under(pool))
      >= kinds[..at].count(it => it is :favors_under)

    pools.push(draw_pool(edit rng, kind, names[at]))
  }

  Ladder.new(number, pools)
}

fn draw_pool(edit rng: random.Rng, kind: Kind, take title: Text) -> Pool {
  claim result.title == title
  claim if kind is :favors_over { favors_over(result) }
  claim if kind is :favors_under { favors_under(result) }

  wall_height: WallHeight = match kind {
    :favors_over => 600
    :favors_under => 200 * rng.between(4, 5)
    :any_mix => 200 * rng.between(3, 5)
  }

  (least_upwelling, most_upwelling) = upwellings_for(wall_height)
  Pool {
    title,
    wall_height,
    jet: 5 * rng.between(kind.least_jet, kind.most_jet),
    eddy: rng.between(8, 40),
    upwelling: rng.between(least_upwelling, most_upwelling),
    upwelling_at: 100 * rng.between(10, 12),
  }
}
