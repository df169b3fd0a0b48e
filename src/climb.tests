import random
import ./gauges
import ./helpers { recorded }
import ./ladders { original }
import ./pilot

// A run in which she's put at `position` as soon as the flow is `flow`. She came over each wall
// behind her, unless `routes` says otherwise.
pub fn placed(
  position: Vector,
  flow: station.Flow = 100,
  on: Ladder = original,
  seed: Int = 1,
  routes: List<Route>? = none,
) -> Climb {
  var climb = Climb.new(on, seed)
  pilot.wait_until(edit climb, now => now.station.flow == flow)
  Climb {
    ..climb,
    fish: Fish.new(on, position),
    routes: routes else List.filled(ladder.level_at(position.x), Route.over),
  }
}

// The same run, but with all of her fat burned where she is, apart from `fat`.
pub fn with_fat(climb: Climb, fat: Size) -> Climb {
  var lean = copy climb
  expense = expense_at(climb.ladder(), climb.fish.position, :holding)
  while lean.body.fat > fat {
    lean.body.exert(if (lean.body.fat - fat) % 10 == 0 { none } else { 16 }, expense)
  }

  lean
}

fn Climb.wait(edit self, seconds: Int) {
  for _ in 0..seconds * station.ticks_per_second { @tick() }
}

// What the gauge says that she's doing, and how fast.
fn Climb.gauge(self) -> Text {
  row = gauges.body_row(self)
  row[row.size - 1].text.trim()
}

test "the ladder can be climbed by leaps alone, or by the openings alone" (
  seed: Int,
  route: Route,
) {
  done = pilot.play(seed, route)
  expect done.ending() == :reached_lake and done.eggs() > 0
  expect done.routes == List.filled(ladder.pool_count, route)
}

test "the ladder can be climbed by any mix of the two" (seed: Int, routes: [Route; 8]) {
  done = pilot.play_by(seed, routes)
  expect done.ending() == :reached_lake and done.routes == routes
}

// The fat that two seconds of holding still cost at this spot in the first pool.
fn cost_of_holding(from_wall: Int, depth: Int) -> Int {
  var climb = placed(pilot.spot(0, from_wall, depth))
  climb.wait(1)
  (position, fat) = (climb.fish.position, climb.body.fat)
  climb.wait(2)
  expect climb.fish.position == position
  fat - climb.body.fat
}

test "holding still costs far more in the jet than in a corner" {
  expect cost_of_holding(300, 500) == 400 and cost_of_holding(4600, 500) == 400
  expect cost_of_holding(300, 1500) > 3 * 400
}

// The second pool's jet is 85 with the turbines off, and 153 with both running.
test "a sprint that gets through an opening in calm water fails in a surge" {
  (flow, level) = each((100, 2), (180, 1))
  var climb = placed(pilot.spot(1, 300, 1500), flow)
  for _ in 0..40 {
    climb.obey(:burst(:sprint))
    climb.tick()
  }

  expect climb.level() == level
}

test "a sprint that's kept up lasts just until the strength is gone" {
  var climb = Climb.new(original, 1)
  for _ in 0..30 {
    had_strength = climb.body.strength > 0
    climb.obey(:burst(:sprint))
    climb.tick()
    expect climb.gauge().starts_with("Sprinting") == had_strength
  }

  // She ran out after 24 ticks, and has slowed enough for the last one to be rest.
  expect climb.body.strength == 4
}

test "a fish that dawdles behind an opening in a surge is swept back down" {
  var climb = placed(pilot.spot(1, -450, 1500), flow: 180, routes: [:over, :under])
  climb.wait(2)
  expect climb.level() == 1 and climb.routes == [:over]
}

test "fat is put on the map where it's burned" {
  var climb = placed(pilot.spot(2, 300, 500))
  climb.wait(1)
  expect climb.body.burned
    == Map.of_pairs([(Expense { pool: 2, column: 7, row: 1, activity: :resting }, 200)])
}

test "a pool's map has eight equal columns, and four equal rows from the surface to the floor" {
  pool = each(0..ladder.pool_count)
  for along in 0..5600 by 50 {
    x = pool * 5600 + along
    surface = original.surface(pool)
    depth = surface - original.floor_at(x)
    for (percent, row) in [
      (-50, 0),
      (24, 0),
      (26, 1),
      (49, 1),
      (51, 2),
      (74, 2),
      (76, 3),
      (100, 3),
    ] {
      expect expense_at(original, Vector { x, y: surface - depth * percent / 100 }, :holding)
        == Expense { pool, column: along / 700, row, activity: :holding }
    }
  }
}

// The lake's surface is a meter above the last pool's.
test "the lake counts toward the last pool's last column, at the same height" {
  (depth, row) = each((100, 0), (1000, 0), (2000, 2), (2500, 3))
  expect expense_at(original, pilot.spot(ladder.pool_count, 4300, depth), :swimming)
    == Expense { pool: 7, column: 7, row, activity: :swimming }
}

// At a depth of 500 she's in the slack corner, and at 1500 in the jet, which she can ride back.
table activity_after(depth: Int, command: Command?) -> Activity {
  500  | none                      => :resting
  _    | none                      => :holding
  1500 | some(:steer(:downstream)) => :resting
  _    | some(:steer(_))           => :swimming
  _    | some(:burst(:sprint))     => :sprinting
  _    | some(:burst(:leap))       => :leaping
}

test "fat is put down to what the player is doing" (command: Command?) {
  depth = each(500, 1500)
  var climb = placed(pilot.spot(0, 300, depth))
  if command is some(given) { climb.obey(given) }
  for _ in 0..4 { climb.tick() }
  expect climb.activity() == activity_after(depth, command)
  expect climb.body.burned.all((expense, _) => expense.activity == climb.activity())
}

test "each tick in the air, up to the splash, costs the least and counts as leaping" {
  var climb = Climb.new(original, 1), airborne = 0
  climb.obey(:burst(:leap))
  pilot.wait_until(edit climb, now => now.fish.flight is not none)
  (fat, strength) = (climb.body.fat, climb.body.strength)
  while climb.fish.flight is not none {
    climb.tick()
    airborne += 1
  }

  expect airborne > 10 and climb.body.fat == fat - 10 * airborne and climb.body.strength == strength
  expect climb.body.burned.all((expense, _) => expense.activity is :leaping)
}

test "a fish that never sets off starves, and lays nothing" {
  var climb = Climb.new(original, 1)
  climb.wait(624)
  expect climb.ending() is none
  climb.wait(1)
  expect climb.ending() == :starved and climb.eggs() == 0
}

// The prover covers single ticks, so this looks at what takes many.
test "no flailing strands the fish in the air, or loses track of her route" (seed: Int) {
  on = each(original, ladders.numbered(u32.wrap(seed)))
  var climb = Climb.new(on, seed), rng = random.new(seed), airborne = 0
  while climb.ending() is none {
    pilot.flail(edit climb, edit rng)
    if rng.chance(0.002) { climb.wait(5) }
    climb.tick()
    airborne = if climb.fish.flight is none { 0 } else { airborne + 1 }
    expect airborne < 3 * station.ticks_per_second and climb.routes.size == climb.level()
    expect climb.fish.flight is not none
      or climb.fish.position.y < on.surface_at(climb.fish.position.x)
  }
}

// The prover only shows that no tick ends inside a wall, which a long enough step would satisfy.
test "she never moves far enough in a tick to pass through a wall" (seed: Int) {
  on = each(original, ladders.numbered(u32.wrap(seed)))
  var rng = random.new(seed)
  level = rng.below(ladder.pool_count)
  position = pilot.spot(level, rng.between(300, 4900), rng.between(100, 1600), on)
  var climb = placed(position, 100, on, seed)
  while climb.ending() is none {
    from = climb.fish.position
    pilot.flail(edit climb, edit rng)
    climb.tick()
    expect climb.fish.position.minus(from).length() < ladder.wall_thickness
  }
}

// With a delay of five ticks she lands on the wall at 2 mm a tick, and once took 20 seconds to
// cross it.
test "a hop that falls back onto a wall doesn't leave the fish lying there" {
  delay = each(0..10)
  var climb = placed(pilot.spot(1, 4700, 50))
  for _ in 0..20 {
    climb.obey(:steer(:downstream))
    climb.obey(:steer(:up))
    climb.tick()
  }

  for _ in 0..delay { climb.tick() }
  climb.obey(:burst(:leap))
  climb.wait(2)
  expect climb.fish.flight is none and climb.level() == if delay <= 5 { 0 } else { 1 }
}

test "a leap goes just where its forecast said, unless the fish turns back" {
  var climb = Climb.new(original, 1)
  (from_wall, clears_wall) = each((1600, true), (3000, false), (400, false))
  pilot.swim_to(edit climb, pilot.spot(0, from_wall, 750))
  forecast = climb.forecast_leap()
  climb.obey(:burst(:leap))
  held_key = each(Direction.up, Direction.down, Direction.upstream)
  for point in forecast.path {
    climb.obey(:steer(held_key))
    climb.tick()
    expect climb.fish.position == point
  }

  expect climb.fish.flight is none and forecast.path.any(point => point.y > 0)
  expect forecast.path[forecast.path.size - 2].y >= 0  // It ends at the splash.
  expect forecast.clears_wall == clears_wall and (climb.level() == 1) == clears_wall
}

fn Climb.hold(edit self, key: Direction?, ticks: Int) {
  for _ in 0..ticks {
    if key is some(direction) { @obey(:steer(direction)) }
    @tick()
  }
}

// Tires her a little and lets her settle, and then holds a key for two seconds, in which she
// mustn't move. Returns the fat that they cost, and the strength that they brought back.
fn Climb.lean(edit self, key: Direction?) -> (Int, Int) {
  for _ in 0..5 {
    @body.exert(160, expense_at(original, @fish.position, :sprinting))
  }

  @hold(key, 5)
  (position, fat, strength) = (@fish.position, @body.fat, @body.strength)
  @hold(key, 40)
  expect @fish.position == position
  (fat - @body.fat, @body.strength - strength)
}

test "holding Up at the top of an upwelling costs as much as holding still there" {
  (key, gauge) = each((some(Direction.up), "Swimming 0.7 m/s"), (none, "Holding still 0.7 m/s"))
  var climb = placed(pilot.spot(0, 1000, 50))
  expect climb.lean(key) == (800, 0) and climb.gauge() == gauge
}

// Against the back of the wall that leads into High Sill, 52 cm above the floor.
const behind_wall = Vector { x: 11_400, y: original.floor_at(11_400) + 520 }

test "holding Left against the back of a wall costs what the current there does" {
  var climb = placed(behind_wall)
  expect climb.lean(:downstream) == (1280, 0) and climb.gauge() == "Swimming 0.9 m/s"
}

test "a surge tires her even if a wall holds her up" {
  var climb = placed(behind_wall, flow: 180)
  expect climb.lean(:downstream).1 < 0 and climb.gauge() == "Swimming 1.7 m/s"
}

test "pushing against concrete in still water costs, and keeping still there is rest" {
  var pushing = placed(pilot.spot(0, 201, 500)), resting = copy pushing
  expect pushing.lean(:upstream) == (1040, 0) and pushing.gauge() == "Swimming 0.8 m/s"
  expect resting.lean(none) == (400, 160) and resting.gauge() == "Resting 0.0 m/s"
}

// What the gauge says after each of the next ticks.
fn Climb.watch(edit self, ticks: Int) -> List<Text> {
  var seen = List<Text>()
  for _ in 0..ticks {
    @tick()
    seen.push(@gauge())
  }

  seen
}

test "slowing down from a sprint is called that, and is part of the sprint's cost" {
  var climb = Climb.new(original, 7)
  climb.obey(:burst(:sprint))
  expect climb.watch(14).all(gauge => gauge.starts_with("Sprinting"))
  expect climb.watch(5) == ["2.7", "2.2", "1.7", "1.2", "0.7"].map(speed => "Slowing {speed} m/s")
  expect recorded(climb, it => it.activity is :sprinting) == 3229
    and climb.body.fat == 125_000 - 3229
  expect climb.watch(1) == ["Resting 0.2 m/s"]
    and recorded(climb, it => it.activity is :sprinting) == 3229
}

test "slowing down from a splash is called that, and is part of the leap's cost" {
  var climb = Climb.new(original, 7)
  pilot.leap(edit climb)
  expect climb.gauge() == "Slowing 1.7 m/s"
  expect climb.watch(2) == ["Slowing 1.3 m/s", "Slowing 0.9 m/s"]
  leap = recorded(climb, it => it.activity is :leaping)
  expect climb.body.fat == 125_000 - leap
  expect climb.watch(1) == ["Holding still 0.6 m/s"]
    and recorded(climb, it => it.activity is :leaping) == leap
}

test "a splash says Slowing even if it leaves her slow enough to rest" {
  var climb = Climb.new(original, 7)
  for _ in 0..117 {
    climb.obey(:burst(:leap))
    climb.tick()
  }

  expect climb.gauge() == "In the air"
  (strength, leaping) = (climb.body.strength, recorded(climb, it => it.activity is :leaping))
  climb.obey(:burst(:leap))
  expect climb.watch(1) == ["Slowing 0.3 m/s"] and body.eggs_from(climb.body.fat) == 4868
  expect climb.body.strength == strength
    and recorded(climb, it => it.activity is :leaping) == leaping + 10
}

test "she slows when her strength is gone, and no key changes that" {
  var climb = Climb.new(original, 7)
  while climb.body.strength > 0 {
    climb.obey(:burst(:sprint))
    climb.tick()
  }

  burst = each(Burst.all)
  for speed in ["2.7", "2.2", "1.7", "1.2", "0.7"] {
    expect climb.watch(1) == ["Slowing {speed} m/s"]
    climb.obey(:burst(burst))
    expect climb.body.strength == 0 and climb.gauge() == "Slowing {speed} m/s"
  }

  expect climb.body.fat == 125_000 - recorded(climb, it => it.activity is :sprinting)
}

// Works out what she's doing from the player's keys and from how she moves, by the rules in
// NOTES.md. `across` and `upward` are each stroke's velocity, and the ticks that it has left.
type Witness { across: (Int, Int) = (0, 0), upward: (Int, Int) = (0, 0), slowing: Activity? = none }

table activity_of(burst: Burst) -> Activity {
  :sprint => :sprinting
  :leap   => :leaping
}

fn Witness.see_key(edit self, command: Command, before: Climb, after: Climb) {
  match command {
    :steer(:upstream) => @across = (40, 7)
    :steer(:downstream) => @across = (-40, 7)
    :steer(:up) => @upward = (40, 5)
    :steer(:down) => @upward = (-40, 5)
    :burst(_) => {}
  }

  @see_burst(before.fish, after.fish)
}

fn Witness.see_burst(edit self, before: Fish, after: Fish) {
  if after.burst is not none or after.flight is not none {
    @slowing = none
  } else if before.flight is not none {
    @slowing = :leaping
  } else if before.burst is some(burst) {
    @slowing = activity_of(burst)
  }
}

fn Witness.see_tick(edit self, before: Climb, after: Climb) {
  @see_burst(before.fish, after.fish)
  stroke = Vector {
    x: if @across.1 > 0 { @across.0 } else { 0 },
    y: if @upward.1 > 0 { @upward.0 } else { 0 },
  }

  hardest = if before.body.strength > 0 { 80 } else { 60 }
  has_settled =
    stroke.minus(before.current()).limited_to(hardest).minus(after.fish.swim).length() <= 2
  if before.fish.flight is none and (has_settled or after.fish.speed <= 15) { @slowing = none }
  @across.1 -= 1
  @upward.1 -= 1
}

fn Witness.activity(self, fish: Fish) -> Activity {
  if fish.flight is not none { return :leaping }
  if fish.burst is some(burst) { return activity_of(burst) }
  if @slowing is some(activity) { return activity }
  if fish.speed <= 15 { return :resting }
  if @across.1 > 0 or @upward.1 > 0 { :swimming } else { :holding }
}

fn Witness.expect_true_gauge(self, climb: Climb) {
  word = if @slowing is none { @activity(climb.fish).label } else { "Slowing" }
  expect climb.gauge().starts_with(if climb.fish.flight is none { word } else { "In the air" })
}

test "the gauge and the account say what she's really doing, at every key and tick" (seed: Int) {
  var rng = random.new(seed), witness = Witness {}
  var climb = placed(
    pilot.spot(rng.below(ladder.pool_count), rng.between(300, 4900), rng.between(100, 1600)),
    flow: station.flow_with(rng.below(3)),
  )
  (strokes, bursts) = (rng.float() * 0.5, rng.float() * 0.1)
  for _ in 0..400 {
    if climb.ending() is not none { break }
    var keys = List<Command>()
    if rng.chance(strokes) { keys.push(:steer(Direction.all[rng.below(4)])) }
    if rng.chance(bursts) { keys.push(:burst(Burst.all[rng.below(2)])) }
    rng.shuffle(edit keys)
    for key in keys {
      before = climb
      climb.obey(key)
      witness.see_key(key, before, climb)
      witness.expect_true_gauge(climb)
    }

    before = climb
    climb.tick()
    witness.see_tick(before, climb)
    witness.expect_true_gauge(climb)
    activity = if before.fish.flight is none { witness.activity(climb.fish) } else { :leaping }
    expect recorded(climb, it => it.activity == activity)
        - recorded(before, it => it.activity == activity)
      == before.body.fat - climb.body.fat
  }
}

// These were recorded when there was only one ladder.
test "the same keys go just as far as they always have on the original ladder" {
  (seed, by_leaps, by_openings, by_flailing) = each(
    (1, (1808, 76_722), (3864, 29_518), (3692, Vector { x: 4981, y: -458 })),
    (7, (2177, 73_068), (4433, 23_876), (4032, Vector { x: 4974, y: -50 })),
    (8, (1838, 78_240), (3489, 33_138), (4039, Vector { x: 4996, y: -135 })),
  )
  (over, under) = (pilot.play(seed, :over), pilot.play(seed, :under))
  expect (over.ticks, over.body.fat) == by_leaps and (under.ticks, under.body.fat) == by_openings

  var climb = Climb.new(original, seed), rng = random.new(seed)
  while climb.ending() is none {
    pilot.flail(edit climb, edit rng)
    climb.tick()
  }

  expect (climb.ticks, climb.fish.position) == by_flailing
}
