// One run up a ladder: the fish, her body and the power station, a tick at a time.
import ./body { Activity, Body, Expense }
import ./current
import ./fish { Burst, Direction, Fish }
import ./ladder { Ladder }
import ./station { Station }
import ./vector { Vector }

// Each pool is divided into this many squares on the map of where the fat went. The last pool's
// also cover the few strokes into the lake.
pub const map_columns = 8
pub const map_rows = 4

const start = Vector { x: 700, y: -700 }

// Past this, the last opening can't pull the fish back.
const finish_line = ladder.pool_count * ladder.pool_length + 1000

pub type Command = steer(Direction) | burst(Burst)
pub type Ending = reached_lake | starved
pub type Route = over | under

// `routes` says how each wall behind the fish was last passed.
pub type Climb {
  pub readonly fish: Fish,
  pub readonly body: Body,
  pub readonly station: Station,
  pub readonly ticks: Size = 0,
  pub readonly routes: List<Route> = [],
}
  claim every method { @body.fat <= old @body.fat }
  claim every method { identical(@fish.ladder, old @fish.ladder) }

  // Nothing starts a sprint or a leap without strength, even for the moment between two ticks.
  claim every method {
    if old @body.strength == 0 { @fish.burst is none or @fish.burst == old @fish.burst }
  }

  // No key makes a tick that she has paid for pass for rest.
  claim every method except [tick] {
    if @activity() is :resting { (old self).activity() is :resting }
  }

  // This makes the claims about a tick cover all that happens in a run.
  claim every method except [tick] { is_same_moment(old self, self) }

// Nothing differs but what the fish means to do.
pub spec fn is_same_moment(before: Climb, after: Climb) -> Bool {
  fish.has_same_motion(before.fish, after.fish)
    and identical(after.fish.ladder, before.fish.ladder)
    and identical(after.body, before.body)
    and identical(after.station, before.station)
    and after.ticks == before.ticks
    and after.routes == before.routes
}

pub fn Climb.new(take ladder: Ladder, seed: Int) -> Climb {
  claim identical(result.ladder(), ladder) and identical(result.station, Station.new(seed))

  Climb { fish: Fish.new(ladder, start), body: Body.new(), station: Station.new(seed) }
}

pub fn Climb.ladder(self) -> read Ladder { @fish.ladder }

pub fn Climb.level(self) -> ladder.Level { ladder.level_at(@fish.position.x) }

// The water's velocity where the fish is.
pub fn Climb.current(self) -> Vector { current.at(@ladder(), @fish.position, @station.flow) }

pub fn Climb.ending(self) -> Ending? {
  claim (result == :starved) == (@body.fat == 0)

  // The lake counts once the fish is in its water, a meter past the last wall.
  claim (result == :reached_lake)
    == (@body.fat > 0
      and @fish.flight is none
      and @level() == ladder.pool_count
      and ladder.along_pool(@fish.position.x) >= 1000)

  if @body.fat == 0 { return :starved }
  if @fish.position.x >= finish_line and @fish.flight is none { :reached_lake } else { none }
}

pub fn Climb.obey(edit self, command: Command) {
  // In the water, any strength is enough to start one.
  claim if command is :burst(burst) and @body.strength > 0 and @fish.flight is none {
    @fish.burst == burst
  }

  match command {
    :steer(direction) => @fish.steer(direction)
    :burst(burst) => if @body.strength > 0 { @fish.start(burst) }
  }
}

pub fn Climb.tick(edit self) {
  spec is_over = (old self).ending() is not none
  spec water = current.at(old @fish.ladder, old @fish.position, old @station.flow)

  // A run that's over stays as it is. Any other keeps each of the rules that are defined below.
  claim if is_over { identical(self, old self) }
  claim is_over or pays_by_her_speed(old self, self, water)
  claim is_over or gains_nothing_by_leaning(old self, self, water)
  claim is_over or moves_with_the_water(old self, self, water)
  claim is_over or leaps_with_the_water(old self, self, water)
  claim is_over or recovers_only_by_rest(old self, self)
  claim is_over or is_resting_only_after_rest(old self, self)
  claim is_over or tires_only_by_speed(old self, self)
  claim is_over or records_what_she_burns(old self, self)
  claim is_over or moves_on_once(old self, self)

  if @ending() is not none { return }
  was_in_water = @fish.flight is none
  @fish.tick(@current(), @body.strength > 0)
  if was_in_water {
    @body.exert(@fish.speed, expense_at(@fish.ladder, @fish.position, @activity()))
  } else {
    @body.exert(none, expense_at(@fish.ladder, @fish.position, :leaping))
  }

  @station.tick()
  @ticks += 1

  if @level() > @routes.size {
    @routes.push(if was_in_water { :under } else { :over })
  }

  @routes.truncate(@level())
}

// She pays for one speed: the faster of how hard she swims and how fast the water goes past her.
// The air costs no more than keeping still, and neither tires nor rests her.
spec fn pays_by_her_speed(before: Climb, after: Climb, water: Vector) -> Bool {
  if before.fish.flight is none {
    after.fish.speed == max(after.fish.swim.length(), passing_speed(before, after, water))
      and after.body.fat == max(before.body.fat - body.cost(after.fish.speed), 0)
  } else {
    after.body.fat == max(before.body.fat - body.cost(0), 0)
      and after.body.strength == before.body.strength
  }
}

// Whatever she leans on, she never pays for less than the water that goes past her, and can't rest
// while that's faster than 0.3 m/s.
spec fn gains_nothing_by_leaning(before: Climb, after: Climb, water: Vector) -> Bool {
  if before.fish.flight is none {
    passing = passing_speed(before, after, water)
    after.body.fat <= max(before.body.fat - body.cost(passing), 0)
      and (passing <= 15 or after.body.strength <= before.body.strength)
  }
}

// In open water, she moves by the velocity that she pays for, plus the current. So to hold still,
// she has to match the current.
spec fn moves_with_the_water(before: Climb, after: Climb, water: Vector) -> Bool {
  (from, step) = (before.fish.position, after.fish.swim.plus(water))
  if before.fish.flight is none and fish.is_open_water(after.fish.ladder, from, from.plus(step)) {
    after.fish.position == from.plus(step)
      and after.fish.speed == after.fish.swim.length()
      and if after.fish.position == from { step == Vector {} }
  }
}

// The current that helps a leap is the one at the place and the moment of takeoff.
spec fn leaps_with_the_water(before: Climb, after: Climb, water: Vector) -> Bool {
  fish.flies_freely(before.fish, after.fish)
    and if before.fish.flight is none and after.fish.flight is some(velocity) {
      velocity == after.fish.swim.plus(water)
    }
}

// Strength that's missing comes back exactly when she rests in the water.
spec fn recovers_only_by_rest(before: Climb, after: Climb) -> Bool {
  if before.body.strength < body.full_strength {
    (after.body.strength > before.body.strength)
      == (before.fish.flight is none and after.fish.speed <= body.resting_speed)
  }
}

// She's only said to be resting after a tick in the water that brought back any missing strength.
spec fn is_resting_only_after_rest(before: Climb, after: Climb) -> Bool {
  if after.activity() is :resting {
    before.fish.flight is none
      and (after.body.strength > before.body.strength or after.body.strength == body.full_strength)
  }
}

// Strength is used up exactly when she swims faster than she can keep up. With none left, a sprint
// or a run-up ends.
spec fn tires_only_by_speed(before: Climb, after: Climb) -> Bool {
  was_in_water = before.fish.flight is none
  if before.body.strength > 0 {
    (after.body.strength < before.body.strength)
      == (was_in_water and after.fish.speed > body.sustained_speed)
  } else if was_in_water {
    after.fish.burst is none
  }
}

// What she burns is recorded in the square where she is, and no other record changes.
spec fn records_what_she_burns(before: Climb, after: Climb) -> Bool {
  activity: Activity = if before.fish.flight is none { after.activity() } else { :leaping }
  here = expense_at(after.fish.ladder, after.fish.position, activity)
  every expense: Expense {
    added = if expense == here { before.body.fat - after.body.fat } else { 0 }
    (after.body.burned.get(expense) else 0) == (before.body.burned.get(expense) else 0) + added
  }
}

// The clock and the station move on by just one tick.
spec fn moves_on_once(before: Climb, after: Climb) -> Bool {
  after.ticks == before.ticks + 1
    and station.keeps_its_word(before.station, after.station)
    and station.flow_follows_turbines(before.station, after.station)
}

// How fast the water went past her, given how she really moved.
spec fn passing_speed(before: Climb, after: Climb, water: Vector) -> Size {
  after.fish.position.minus(before.fish.position).minus(water).length()
}

// The row of the account that her fat goes under. Slowing down counts as the burst before it.
pub fn Climb.activity(self) -> Activity {
  spec burst = @fish.burst else @fish.slowing_from
  claim (result is :sprinting) == (burst == :sprint)
  claim (result is :leaping) == (burst == :leap or @fish.flight is not none)
  claim (result is :resting) == (burst is none and @fish.flight is none and @fish.speed <= 15)

  if @fish.is_leaping() or @fish.slowing_from == :leap { return :leaping }
  if @fish.burst == :sprint or @fish.slowing_from == :sprint { return :sprinting }
  if @fish.speed <= body.resting_speed { return :resting }
  if @fish.is_steering() { :swimming } else { :holding }
}

// The top row of a pool's map includes the air above it.
fn expense_at(on: Ladder, position: Vector, activity: Activity) -> Expense {
  claim 0 <= result.pool < ladder.pool_count
  claim 0 <= result.column < map_columns and 0 <= result.row < map_rows
  claim result.pool == min(ladder.level_at(position.x), ladder.pool_count - 1)
  claim result.activity == activity

  x = position.x.clamp(0, ladder.pool_count * ladder.pool_length - 1)
  depth = on.surface_at(x) - position.y
  row = depth * map_rows / (on.surface_at(x) - on.floor_at(x))
  Expense {
    pool: ladder.level_at(x),
    column: ladder.along_pool(x) * map_columns / ladder.pool_length,
    row: row.clamp(0, map_rows - 1),
    activity,
  }
}

// The run as a player knows it, in which to try things out without seeing the future.
pub fn Climb.as_announced(self) -> Climb { Climb { ..self, station: @station.as_announced() } }

pub data Forecast { path: List<Vector>, clears_wall: Bool }

// Where a leap that began now would go. It's played out on a copy of the run, so it allows for the
// fish's strength and for any change in the flow.
pub fn Climb.forecast_leap(self) -> Forecast {
  var trial = copy self, path = List<Vector>()
  trial.obey(:burst(:leap))
  while trial.fish.is_leaping() and trial.ending() is none {
    trial.tick()
    path.push(trial.fish.position)
  }

  Forecast { path, clears_wall: trial.routes.get(@level()) == :over }
}

// Only a fish that reaches the lake lays any.
pub fn Climb.eggs(self) -> Size {
  claim (result > 0) == (@ending() == :reached_lake)
  claim if result > 0 {
    (result - 1) * body.full_fat < @body.fat * 5000 <= result * body.full_fat
  }

  if @ending() == :reached_lake { body.eggs_from(@body.fat) } else { 0 }
}

pub proof fn a_fatter_finish_never_lays_fewer_eggs(leaner: Climb, fatter: Climb) {
  require leaner.body.fat <= fatter.body.fat
  claim if fatter.ending() is not none { leaner.eggs() <= fatter.eggs() }
}
