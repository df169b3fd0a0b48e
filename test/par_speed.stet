// The closing screen waits for par, and has half a second to come up. Tests run on a simulated
// clock, so this times par on the real one.
import ../src/ladder { Ladder, Pool }
import ../src/ladders
import ../src/par

// She has to wait for a full surge at every wall, and tries the way ahead all the while.
const slowest_pool = Pool {
  title: "",
  wall_height: 1000,
  jet: 95,
  eddy: 8,
  upwelling: 34,
  upwelling_at: 1000,
}

fn main() {
  slowest = Ladder.new(1, List.filled(ladder.pool_count, slowest_pool))
  for on in [ladders.original, ladders.numbered(4_294_967_295), slowest] {
    for seed in [0, 7, 4_294_967_295] {
      started = Clock.monotonic()
      eggs = par.play(on, seed).eggs()
      taken = Clock.monotonic() - started
      if eggs == 0 or taken > 450ms { panic("par laid {eggs} eggs, and took {taken}") }
    }
  }
}
