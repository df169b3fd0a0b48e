import random
import ./helpers { recorded }
import ./ladders { original }
import ./par
import ./pilot

test "eight pools of 4,510 fat cost 1,443 eggs, and leave 3,557" {
  expect in_eggs(List.filled(8, 4510)) == [181, 181, 181, 180, 180, 180, 180, 180]
  expect body.eggs_from(body.full_fat - 8 * 4510) == 3557
}

test in_eggs {
  [0, 125_000, 0] => [0, 5000, 0]
  [10, 24, 25]    => [0, 1, 1]
  [12, 12]        => [0, 0]
  [38, 0, 12]     => [2, 0, 0]
}

test percentages {
  [41_666, 41_667, 41_667] => [33, 34, 33]
  [625, 124_375]           => [0, 100]
  [626, 124_374]           => [1, 99]
  [625, 625, 123_750]      => [1, 0, 99]
}

test worst_pool {
  [3, 9, -20, 9] => 1
  [none, 1]      => 1
  [0, -4, none]  => none
  [none, none]   => none
}

test loss {
  Leg { route: :over, cost: 180 }, Leg { route: :under, cost: 150 } => 30
  Leg { route: :over, cost: 100 }, Leg { route: :over, cost: 150 }  => -50
  Leg { route: none, cost: 5000 }, Leg { route: :over, cost: 150 }  => none
}

fn expect_every_egg(climb: Climb) {
  card = legs(climb)
  expect card.map(leg => leg.cost else 0).sum() == 5000 - climb.eggs()
  for pool, leg in card {
    fat = recorded(climb, it => it.pool == pool)
    expect [fat / 25, fat.ceil_div(25)].has(leg.cost else 0)
    expect (leg.route is not none) == (pool < climb.level())
  }
}

test "the costs account for every egg, however the run went" (number: u32, seed: u32) {
  on = ladders.numbered(number)
  expect_every_egg(par.play(on, seed))
  expect_every_egg(pilot.play(seed, :under, on))

  var climb = Climb.new(on, seed), rng = random.new(seed), furthest = 0
  while climb.ending() is none {
    pilot.flail(edit climb, edit rng)
    climb.tick()
    furthest = max(furthest, climb.level())
  }

  expect_every_egg(climb)
  for pool, leg in legs(climb) { expect (leg.cost is not none) == (pool <= furthest) }
}

test "a pool that she went back down from has a cost, and the wall below it has no route" {
  var climb = Climb.new(original, 7)
  pilot.go_under(edit climb)
  pilot.swim_to(edit climb, pilot.spot(1, 4900, 2100))
  pilot.swim_to(edit climb, pilot.spot(0, 1000, 1500))
  pilot.wait_until(edit climb, _ => false)
  card = legs(climb)
  expect card.all(leg => leg.route is none)
  expect card.map(leg => leg.cost is not none) == [true, true] + List.filled(6, false)
  expect_every_egg(climb)
}

test "a fish that starves in the lake has every route, and has lost every egg" {
  var climb = Climb.new(original, 7)
  for key in par.keys(original, 7) {
    if climb.level() == pool_count and climb.fish.flight is none { break }
    if key is some(command) { climb.obey(command) }
    climb.tick()
  }

  pilot.wait_until(edit climb, _ => false)
  expect climb.ending() == :starved and legs(climb).all(leg => leg.route is not none)
  expect total_cost(legs(climb)) == 5000
}
