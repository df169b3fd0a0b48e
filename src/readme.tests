// Tries README.md's example, and its advice on going over a wall.
import ./climb { placed }
import ./current
import ./ladder { Ladder, Pool }
import ./ladders { original }
import ./pilot
import ./player { Player }
import ./scene
import ./station { Flow }

const readme: [u8] = embed "../README.md"

fn says(words: Str) -> Bool { readme.utf8_lossy().replace("\n", " ").contains(words) }

// She has a full sprint, and holds still for half a second first.
fn clears_from(on: Ladder, level: ladder.Level, from_wall: Int, depth: Int, flow: Flow) -> Bool {
  var climb = placed(pilot.spot(level, from_wall, depth, on), flow, on)
  for _ in 0..10 { climb.tick() }
  pilot.leap(edit climb)
  climb.routes.get(level) == :over
}

test "the example's first leap lands in Alder Pool, even if Space comes a quarter second late" {
  expect says("tmp/main --seed 7") and says("Hold D") and says(`says "Alder Pool"`)
  var player = Player.started(0, 7), has_seen_crosses = false
  expect player.screen().lines()[0].contains("Tailrace") and player.reading().2 == "Resting"
  while not player.screen().contains("●") {
    expect player.app.climb.ticks < 100
    if player.screen().contains("×") { has_seen_crosses = true }
    player.play([:steer(:upstream)])
  }

  for _ in 0..each(0, 5) { player.play([:steer(:upstream)]) }
  player.press(" ")
  player.wait(40)
  expect has_seen_crosses and player.screen().lines()[0].contains("Alder Pool")

  player.starve()
  expect says("Par for this run is 3,737 eggs") and player.screen().contains("Par is 3,737 eggs")
}

test "from eight rows down at 128 by 44, a calm leap clears the low walls and The Cauldron's" {
  expect says("eight from 128 by 44") and says("The Cauldron's")
  depth = 15 * scene.row_height((128, 44)) / 2
  var cleared = List<Text>()
  for level, pool in original.pools {
    places = List.filled_by(40, step => 600 + 50 * step)
    if places.any(from_wall => clears_from(original, level, from_wall, depth, 100)) {
      cleared.push(pool.title)
    }
  }

  expect cleared == ["Tailrace", "Alder Pool", "The Flume", "Counting Window", "The Cauldron"]
}

// Whether a leap clears the wall from somewhere in the half meter before the surface turns green.
fn clears_from_short_of_upwelling(pool: Pool, depth: Int, flow: Flow) -> Bool {
  on = Ladder.new(1, List.filled(ladder.pool_count, pool))
  var edge = Int(pool.upwelling_at)
  loop {
    water = current.at(on, pilot.spot(0, edge, 100, on), flow)
    if water.length() <= 15 or water.y <= water.x.abs() { break }
    edge += 25
  }

  List
    .filled_by(20, step => edge + 25 * step)
    .any(from_wall => clears_from(on, 0, from_wall, depth, flow))
}

test "the advice on going over holds in every pool of every ladder, at both sizes" {
  set_time_limit(120s)
  (screen, row, words) =
    each(((80, 24), 4, "four rows down"), ((128, 44), 8, "eight from 128 by 44"))
  expect says(words) and says("just short of the green upwelling")
  expect says("Calm water is enough for every 60 cm wall, and for The Cauldron's 80 cm on ladder 0")
  expect says("Every other wall needs a surge, and one to 180% is always enough")

  height = scene.row_height(screen)
  depth = each((row - 1) * height + 1, row * height)  // the top and the bottom of that row
  for pool in original.pools + ladders.drawable_pools() {
    needs_surge = pool.wall_height > 600 and pool.title != "The Cauldron"
    expect needs_surge != ladders.is_within_calm_reach(pool)
    if not needs_surge { expect clears_from_short_of_upwelling(pool, depth, 100) }
    expect clears_from_short_of_upwelling(pool, depth, 180)
      or (says("A 100 cm wall may take one row more")
        and pool.wall_height == 1000
        and clears_from_short_of_upwelling(pool, depth + height, 180))
  }
}
