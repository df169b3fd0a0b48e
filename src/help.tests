import ./body { Body, Expense }
import ./current
import ./fish { Fish }
import ./ladder
import ./pilot
import ./station { Flow }

fn says(words: Str) -> Bool { rules.join(" ").contains(words) }

const anywhere = Expense { pool: 0, column: 0, row: 0, activity: :swimming }

// The body of a tired fish after a second here, either swimming upstream or keeping still.
fn after_a_second(level: ladder.Level, from_wall: Int, flow: Flow, swims: Bool) -> (Body, Body) {
  var fish = Fish.new(pilot.spot(level, from_wall, 800)), tired = Body.new()
  while tired.strength > 100 { tired.exert(160, anywhere) }
  var after = copy tired
  for _ in 0..station.ticks_per_second {
    if swims { fish.steer(:upstream) }
    fish.tick(current.at(fish.position, flow), has_strength: true)
    after.exert(fish.swim.length(), anywhere)
  }

  (tired, after)
}

test "what the help says of an eddy holds in every pool, at every flow" {
  (before, after) = after_a_second(each(0..ladder.pool_count), 3000, each(100, 140, 180), true)
  expect not says("ride an eddy, and her sprint comes back") or after.strength > before.strength
}
