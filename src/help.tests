import ./body { Body, Expense }
import ./current
import ./fish { Fish }
import ./ladder { Ladder }
import ./ladders { original }
import ./pilot
import ./station { Flow }
import ./vector { Vector }

fn says(words: Str) -> Bool { rules.join(" ").contains(words) }

const anywhere = Expense { pool: 0, column: 0, row: 0, activity: :swimming }

data Change { fat: Int, strength: Int }

// What a second does to a tired fish that starts here, and swims upstream or keeps still.
fn a_second_from(on: Ladder, start: Vector, flow: Flow, swims: Bool) -> Change {
  var fish = Fish.new(on, start), tired = Body.new()
  while tired.strength > 100 { tired.exert(160, anywhere) }
  (fat, strength) = (tired.fat, tired.strength)
  for _ in 0..station.ticks_per_second {
    if swims { fish.steer(:upstream) }
    fish.tick(current.at(on, fish.position, flow), has_strength: true)
    tired.exert(fish.speed, anywhere)
  }

  Change { fat: tired.fat - fat, strength: tired.strength - strength }
}

test "the help's advice on saving fat and strength holds in every pool, at every flow" {
  (level, flow) = (each(0..ladder.pool_count), each(100, 140, 180))
  corner = pilot.spot(level, each(250, 4800), 500)
  resting = a_second_from(original, corner, flow, swims: false)
  in_jet = a_second_from(original, pilot.spot(level, 300, 1500), flow, swims: false)
  in_eddy = a_second_from(original, pilot.spot(level, 3000, 800), flow, swims: true)
  in_lake = a_second_from(original, pilot.spot(ladder.pool_count, 3000, 800), flow, swims: true)

  expect says("holding still in a jet is costly") and in_jet.fat < 3 * resting.fat
  expect says("Rest in slack water, and her sprint comes back") and resting.strength > 0
  expect says("riding an eddy is cheap") and in_eddy.fat > in_lake.fat
}

// The gentlest jet here is 0.6 m/s, against 1.1 m/s on the original ladder, so it costs less.
test "the help's advice holds on every other ladder too" (number: u32) {
  on = ladders.numbered(number)
  for level in 0..ladder.pool_count {
    for flow in [100, 140, 180] {
      resting = a_second_from(on, pilot.spot(level, 250, 500, on), flow, swims: false)
      in_jet = a_second_from(on, pilot.spot(level, 300, 1500, on), flow, swims: false)
      in_eddy = a_second_from(on, pilot.spot(level, 3000, 800, on), flow, swims: true)
      in_lake = a_second_from(on, pilot.spot(ladder.pool_count, 3000, 800, on), flow, swims: true)

      expect 2 * in_jet.fat < 3 * resting.fat and in_jet.strength <= 0
      expect resting.strength > 0 and in_eddy.fat > in_lake.fat
    }
  }
}
