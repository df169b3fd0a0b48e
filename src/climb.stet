// One run up a ladder: the fish, its body and the power station, a tick at a time.
import ./body { Activity, Body, Expense }
import ./current
import ./fish { Burst, Direction, Fish }
import ./ladder { Ladder }
import ./station { Station }
import ./vector { Vector }

// Each pool is divided into this many squares on the map of where the fat went. The last pool's
// also cover the few strokes into the lake.
pub const map_columns = 8
pub const map_rows = 4

const start = Vector { x: 700, y: -700 }

// Past this, the last opening can't pull the fish back.
const finish_line = ladder.pool_count * ladder.pool_length + 1000

pub type Command = steer(Direction) | burst(Burst)
pub type Ending = reached_lake | starved
pub type Route = over | under

// `routes` says how each wall behind the fish was last passed.
pub type Climb {
  pub readonly fish: Fish,
  pub readonly body: Body,
  pub readonly station: Station,
  pub readonly ticks: Size = 0,
  pub readonly routes: List<Route> = [],
}
  claim every method { @body.fat <= old @body.fat }
  claim every method { identical(@fish.ladder, old @fish.ladder) }

  // Nothing starts a sprint or a leap without strength, even for the moment between two ticks.
  claim every method {
    if old @body.strength == 0 { @fish.burst is none or @fish.burst == old @fish.burst }
  }

  // No key makes a tick that she has paid for pass for rest.
  claim every method except [tick] {
    if @activity() is :resting { (old self).activity() is :resting }
  }

  // This makes the claims about a tick cover all that happens in a run.
  claim every method except [tick] { is_same_moment(old self, self) }

// Nothing differs but what the fish means to do.
pub spec fn is_same_moment(before: Climb, after: Climb) -> Bool {
  fish.has_same_motion(before.fish, after.fish)
    and identical(after.fish.ladder, before.fish.ladder)
    and identical(after.body, before.body)
    and identical(after.station, before.station)
    and after.ticks == before.ticks
    and after.routes == before.routes
}

pub fn Climb.new(take ladder: Ladder, seed: Int) -> Climb {
  claim identical(result.ladder(), ladder) and identical(result.station, Station.new(seed))

  Climb { fish: Fish.new(ladder, start), body: Body.new(), station: Station.new(seed) }
}

pub fn Climb.ladder(self) -> read Ladder { @fish.ladder }

pub fn Climb.level(self) -> ladder.Level { ladder.level_at(@fish.position.x) }

// The water's velocity where the fish is.
pub fn Climb.current(self) -> Vector { current.at(@ladder(), @fish.position, @station.flow) }

pub fn Climb.ending(self) -> Ending? {
  claim (result == :starved) == (@body.fat == 0)

  // The lake counts once the fish is in its water, a meter past the last wall.
  claim (result == :reached_lake)
    == (@body.fat > 0
      and @fish.flight is none
      and @level() == ladder.pool_count
      and ladder.along_pool(@fish.position.x) >= 1000)

  if @body.fat == 0 { return :starved }
  if @fish.position.x >= finish_line and @fish.flight is none { :reached_lake } else { none }
}

pub fn Climb.obey(edit self, command: Command) {
  // In the water, any strength is enough to start one.
  claim if command is :burst(burst) and @body.strength > 0 and @fish.flight is none {
    @fish.burst == burst
  }

  match command {
    :steer(direction) => @fish.steer(direction)
    :burst(burst) => if @body.strength > 0 { @fish.start(burst) }
  }
}

pub fn Climb.tick(edit self) {
  spec water = current.at(old @fish.ladder, old @fish.position, old @station.flow)

  // Whatever it leans on, it never pays for less than the water that goes past it, and can't rest
  // while that's faster than 0.3 m/s.
  claim if (old self).ending() is none and old @fish.flight is none {
    passing = @fish.position.minus(old @fish.position).minus(water).length()
    @body.fat <= max(old @body.fat - body.cost(passing), 0)
      and (passing <= 15 or @body.strength <= old @body.strength)
  }

  // It pays for one speed: the faster of how hard it swims and how fast the water goes past it.
  claim if (old self).ending() is none and old @fish.flight is none {
    passing = @fish.position.minus(old @fish.position).minus(water).length()
    @fish.speed == max(@fish.swim.length(), passing)
      and @body.fat == max(old @body.fat - body.cost(@fish.speed), 0)
  }

  // The air costs no more than keeping still, and neither tires nor rests it.
  claim if (old self).ending() is none and old @fish.flight is not none {
    @body.fat == max(old @body.fat - body.cost(0), 0) and @body.strength == old @body.strength
  }

  // In open water, it moves by the velocity that it pays for, plus the current.
  claim if (old self).ending() is none
      and old @fish.flight is none
      and fish.is_open_water(
        @fish.ladder,
        old @fish.position,
        (old @fish.position).plus(@fish.swim.plus(water)),
      ) {
    @fish.position == (old @fish.position).plus(@fish.swim.plus(water))
      and @fish.speed == @fish.swim.length()
  }

  // To hold still in open water, it has to match the current.
  claim if (old self).ending() is none
      and old @fish.flight is none
      and fish.is_open_water(
        @fish.ladder,
        old @fish.position,
        (old @fish.position).plus(@fish.swim.plus(water)),
      )
      and @fish.position == old @fish.position {
    @fish.swim.plus(water) == Vector {}
  }

  // The current that helps a leap is the one at the place and the moment of takeoff.
  claim if old @fish.flight is none and @fish.flight is some(velocity) {
    velocity == @fish.swim.plus(water)
  }

  claim if (old self).ending() is none { fish.flies_freely(old @fish, @fish) }

  // Strength comes back exactly when it rests in the water.
  claim if (old self).ending() is none and old @body.strength < body.full_strength {
    (@body.strength > old @body.strength)
      == (old @fish.flight is none and @fish.speed <= body.resting_speed)
  }

  // It's only said to be resting after a tick that was rest: one that was spent in the water, at a
  // speed that brings back any strength that's missing.
  claim if (old self).ending() is none and @activity() is :resting {
    old @fish.flight is none
      and (@body.strength > old @body.strength or @body.strength == body.full_strength)
  }

  // It's used up exactly when the fish swims faster than it can keep up.
  claim if (old self).ending() is none and old @body.strength > 0 {
    (@body.strength < old @body.strength)
      == (old @fish.flight is none and @fish.speed > body.sustained_speed)
  }

  claim if (old self).ending() is none and old @fish.flight is none and old @body.strength == 0 {
    @fish.burst is none
  }

  // What it burns is recorded in the square where it is, and no other record changes.
  claim every expense: Expense {
    activity: Activity = if old @fish.flight is none { @activity() } else { :leaping }
    added = if expense == expense_at(@fish.ladder, @fish.position, activity) {
      old @body.fat - @body.fat
    } else {
      0
    }

    (@body.burned.get(expense) else 0) == ((old @body.burned).get(expense) else 0) + added
  }

  // The clock and the station move on just once.
  claim if (old self).ending() is none {
    @ticks == old @ticks + 1
      and station.keeps_its_word(old @station, @station)
      and station.flow_follows_turbines(old @station, @station)
  }

  claim if (old self).ending() is not none { identical(self, old self) }

  if @ending() is not none { return }
  was_in_water = @fish.flight is none
  @fish.tick(@current(), @body.strength > 0)
  if was_in_water {
    @body.exert(@fish.speed, expense_at(@fish.ladder, @fish.position, @activity()))
  } else {
    @body.exert(none, expense_at(@fish.ladder, @fish.position, :leaping))
  }

  @station.tick()
  @ticks += 1

  if @level() > @routes.size {
    @routes.push(if was_in_water { :under } else { :over })
  }

  @routes.truncate(@level())
}

// The row of the account that its fat goes under. Slowing down counts as the burst before it.
pub fn Climb.activity(self) -> Activity {
  spec burst = @fish.burst else @fish.slowing_from
  claim (result is :sprinting) == (burst == :sprint)
  claim (result is :leaping) == (burst == :leap or @fish.flight is not none)
  claim (result is :resting) == (burst is none and @fish.flight is none and @fish.speed <= 15)

  if @fish.is_leaping() or @fish.slowing_from == :leap { return :leaping }
  if @fish.burst == :sprint or @fish.slowing_from == :sprint { return :sprinting }
  if @fish.speed <= body.resting_speed { return :resting }
  if @fish.is_steering() { :swimming } else { :holding }
}

// The top row of a pool's map includes the air above it.
fn expense_at(on: Ladder, position: Vector, activity: Activity) -> Expense {
  claim 0 <= result.pool < ladder.pool_count
  claim 0 <= result.column < map_columns and 0 <= result.row < map_rows
  claim result.pool == min(ladder.level_at(position.x), ladder.pool_count - 1)
  claim result.activity == activity

  x = position.x.clamp(0, ladder.pool_count * ladder.pool_length - 1)
  depth = on.surface_at(x) - position.y
  row = depth * map_rows / (on.surface_at(x) - on.floor_at(x))
  Expense {
    pool: ladder.level_at(x),
    column: ladder.along_pool(x) * map_columns / ladder.pool_length,
    row: row.clamp(0, map_rows - 1),
    activity,
  }
}

// The run as a player knows it, in which to try things out without seeing the future.
pub fn Climb.as_announced(self) -> Climb { Climb { ..self, station: @station.as_announced() } }

pub data Forecast { path: List<Vector>, clears_wall: Bool }

// Where a leap that began now would go. It's played out on a copy of the run, so it allows for the
// fish's strength and for any change in the flow.
pub fn Climb.forecast_leap(self) -> Forecast {
  var trial = copy self, path = List<Vector>()
  trial.obey(:burst(:leap))
  while trial.fish.is_leaping() and trial.ending() is none {
    trial.tick()
    path.push(trial.fish.position)
  }

  Forecast { path, clears_wall: trial.routes.get(@level()) == :over }
}

// Only a fish that reaches the lake lays any.
pub fn Climb.eggs(self) -> Size {
  claim (result > 0) == (@ending() == :reached_lake)
  claim if result > 0 {
    (result - 1) * body.full_fat < @body.fat * 5000 <= result * body.full_fat
  }

  if @ending() == :reached_lake { body.eggs_from(@body.fat) } else { 0 }
}

pub proof fn a_fatter_finish_never_lays_fewer_eggs(leaner: Climb, fatter: Climb) {
  require leaner.body.fat <= fatter.body.fat
  claim if fatter.ending() is not none { leaner.eggs() <= fatter.eggs() }
}
