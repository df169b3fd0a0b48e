// The ladders that there are to play.
import ./ladder { Ladder, Pool }

table OriginalPool | title: Str | wall_height: Int | jet: Int | eddy: Int | upwelling: Int
    | upwelling_at: Int {
  tailrace        | "Tailrace"        | 600  | 55 | 26 | 34 | 1000
  alder_pool      | "Alder Pool"      | 600  | 85 | 22 | 30 | 1000
  high_sill       | "High Sill"       | 800  | 55 | 12 | 28 | 1100
  flume           | "The Flume"       | 600  | 95 | 18 | 20 | 1000
  dam_corner      | "Dam Corner"      | 1000 | 60 | 24 | 34 | 1200
  counting_window | "Counting Window" | 600  | 90 | 8  | 18 | 1100
  cauldron        | "The Cauldron"    | 800  | 75 | 40 | 36 | 1200
  top_gate        | "Top Gate"        | 1000 | 80 | 14 | 36 | 1100
}

pub const original = Ladder.new(0, OriginalPool.all.map(row => Pool {
  title: row.title,
  wall_height: row.wall_height,
  jet: row.jet,
  eddy: row.eddy,
  upwelling: row.upwelling,
  upwelling_at: row.upwelling_at,
}))
