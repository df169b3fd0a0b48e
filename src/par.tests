import random
import ./helpers { recorded }
import ./ladder { Pool }
import ./ladders { original }
import ./pilot

expect play(original, 7).eggs() == 3737 and play(ladders.numbered(12), 7).eggs() == 3698

test "over seeds 1 to 100, she averages at least 3,450 eggs on the original ladder" {
  set_time_limit(120s)
  eggs = List.filled_by(100, at => play(original, at + 1).eggs())
  expect eggs.all(laid => laid > 0) and eggs.sum() >= 345_000
}

test "over ladders 1 to 100, she goes under one wall in eight, and is the better for it" {
  set_time_limit(120s)
  var dives = 0, eggs = 0, eggs_by_leaps = 0
  for number in 1..=100 {
    on = ladders.numbered(u32(number))
    (climb, leaper) = (play(on, 7), replay(on, 7, keys(on, 7, may_go_under: false)))
    expect climb.eggs() > 0 and leaper.eggs() > 0 and not leaper.routes.has(:under)
    dives += climb.routes.count(route => route is :under)
    eggs += climb.eggs()
    eggs_by_leaps += leaper.eggs()
  }

  expect dives >= 100 and eggs > eggs_by_leaps
}

// Even eight of her dearest pool wouldn't starve her.
fn expect_easy_finish(climb: Climb) {
  expect climb.ending() == :reached_lake
  for pool in 0..ladder.pool_count {
    expect recorded(climb, it => it.pool == pool) < body.full_fat / ladder.pool_count
  }
}

test "she reaches the lake on any ladder, with any seed" (number: u32, seed: u32) {
  climb = play(ladders.numbered(number), seed)
  expect_easy_finish(climb)
  expect climb.ticks == keys(ladders.numbered(number), seed).size
}

test "she climbs a ladder that has eight of any of the hardest pools" (seed: u32) {
  (wall_height, upwelling) = each((600, 18), (800, 24), (1000, 34))
  var rng = random.new(seed)
  pool = Pool {
    title: "",
    wall_height,
    jet: 95,
    eddy: [8, 40][rng.below(2)],
    upwelling,
    upwelling_at: 100 * rng.between(10, 12),
  }

  expect_easy_finish(play(Ladder.new(1, List.filled(8, pool)), seed))
}

fn take_over_from_flailing(number: u32, seed: u32) -> Climb {
  var climb = Climb.new(ladders.numbered(number), seed), rng = random.new(seed)
  for _ in 0..rng.below(400) {
    pilot.flail(edit climb, edit rng)
    climb.tick()
  }

  while climb.ending() is none {
    for key in next_keys(climb, may_go_under: true) { press(edit climb, key) }
  }

  climb
}

test "she finds her way on from wherever a flailing fish has got to" (number: u32, seed: u32) {
  expect take_over_from_flailing(number, seed).ending() == :reached_lake
}

// This leaves her in slack water just short of the upwelling, where she once waited until she
// starved.
test "she doesn't wait where there's no room to line up a leap" {
  expect take_over_from_flailing(16, 1282).ending() == :reached_lake
}

// The first tick before which a player could tell these seeds apart.
fn first_difference(one_seed: Int, other_seed: Int) -> Int {
  var one = station.Station.new(one_seed), other = station.Station.new(other_seed), ticks = 0
  while one.notice() == other.notice() {
    one.tick()
    other.tick()
    ticks += 1
  }

  ticks
}

// The first wall is high, so her very first decision hangs on the turbines.
test "she presses the same keys with two seeds, until a notice tells them apart" (seed: u32) {
  pool = Pool { title: "", wall_height: 1000, jet: 45, eddy: 8, upwelling: 34, upwelling_at: 1000 }
  on = Ladder.new(1, List.filled(8, pool))
  (one, other) = (Int(seed), Int(seed) + 1)
  same_for = first_difference(one, other)
  expect keys(on, one).first_items(same_for) == keys(on, other).first_items(same_for)
}

test "wherever she waits at the foot of a pool, a surge takes her over the hardest walls" {
  set_time_limit(120s)
  (wall_height, upwelling) = each((600, 18), (800, 24), (1000, 34))
  (eddy, upwelling_at) = (each(8, 24, 40), each(1000, 1100, 1200))
  pool = Pool { title: "", wall_height, jet: 95, eddy, upwelling, upwelling_at }
  var surge = Climb.new(Ladder.new(1, List.filled(8, pool)), 7)
  pilot.wait_until(edit surge, now => now.station.flow == 180)
  for along in 300..foot_of_pool by 170 {
    for depth in 60..2000 by 70 {
      var climb = surge.as_announced()
      pilot.swim_to(edit climb, pilot.spot(0, ladder.wall_face - along, depth))
      expect go_over(climb) is not none
    }
  }
}
