// Par: the run of a careful fish. She rests at the foot of each pool until her sprint is full,
// tries the way ahead on a copy of the run that knows only what's been announced, and sets off if
// it works.
import ./body
import ./climb { Climb, Command }
import ./ladder { Ladder }
import ./station { warning_ticks }
import ./vector { Vector }

// What's pressed before each tick, if anything.
pub type Keys = List<Command?>

// She rests if she's no further up a pool than this, which is about where a leap comes down.
const foot_of_pool = 1500

// The eddy runs at about this depth, which also leaves room for the run-up to a leap.
const cruising_depth = 750

// The most fat that she'll pay to go under a wall that she can't leap yet. That's about what a leap
// and the usual wait for a surge come to.
const dearest_dive = 3800

// While she waits, she looks at the water this often.
const glance_ticks = 10

// She gives up on a way ahead that takes longer than this.
const longest_plan = 15 * station.ticks_per_second

// Par's run is just what her keys do, so nothing in how she chooses them can bend the rules.
pub fn play(on: Ladder, seed: Int) -> Climb { replay(on, seed, keys(on, seed)) }

pub fn replay(on: Ladder, seed: Int, pressed: Keys) -> Climb {
  var climb = Climb.new(on, seed)
  for key in pressed { press(edit climb, key) }
  climb
}

fn press(edit climb: Climb, key: Command?) {
  if key is some(command) { climb.obey(command) }
  climb.tick()
}

// Leaps alone are only for comparison.
pub fn keys(on: Ladder, seed: Int, may_go_under: Bool = true) -> Keys {
  var attempt = Attempt { climb: Climb.new(on, seed) }
  while attempt.climb.ending() is none {
    for key in next_keys(attempt.climb, may_go_under) { attempt.press(key) }
  }

  attempt.keys
}

// Only the next five seconds are certain. So she stops a longer plan to look again, and does that
// for the last time when just five seconds of it are left.
fn next_keys(climb: Climb, may_go_under: Bool) -> Keys {
  planned = plan(climb.as_announced(), may_go_under)
  if planned.size <= warning_ticks { return planned }
  copy planned[..min(planned.size - warning_ticks, warning_ticks)]
}

// Two runs that differ only in what the station hasn't announced get the same keys from her.
pub proof fn she_knows_of_no_change_before_its_notice(
  one: Climb,
  other: Climb,
  may_go_under: Bool,
) {
  require identical(one.fish, other.fish), identical(one.body, other.body)
  require one.ticks == other.ticks, one.routes == other.routes
  require station.looks_the_same(one.station, other.station)
  claim next_keys(one, may_go_under) == next_keys(other, may_go_under)
}

fn plan(known: Climb, may_go_under: Bool) -> Keys {
  if known.level() == ladder.pool_count { return [:steer(:upstream)] }
  if is_at_foot(known) and known.body.strength < body.full_strength { return rest(known) }
  if go_over(known) is some(leap) { return leap }
  is_surge_coming = known.station.notice()?.turbines == 2
  if may_go_under and not is_surge_coming and go_under(known) is some(dive) { return dive }
  rest(known)
}

fn is_at_foot(climb: Climb) -> Bool { ladder.along_pool(climb.fish.position.x) < foot_of_pool }

// She waits only at the foot of a pool, since slack water further up may leave no room to line up
// a leap. The surface run carries her back there.
fn rest(known: Climb) -> Keys {
  if is_at_foot(known) and known.current().length() <= body.resting_speed {
    return List.filled(glance_ticks, none)
  }

  corner = spot(known, ladder.wall_face - 600, 300)
  var attempt = Attempt { climb: known }
  for _ in 0..glance_ticks / 2 { attempt.press(stroke_toward(attempt.climb, corner)) }
  attempt.keys
}

// She rides the eddy toward the upwelling, and leaps as soon as that would clear the wall.
fn go_over(known: Climb) -> Keys? {
  upwelling_at = known.ladder().pools[known.level()].upwelling_at
  var approach = Attempt { climb: known }
  approach.swim_to(spot(known, upwelling_at + 800, cruising_depth))
  while approach.is_short_of(spot(known, upwelling_at + 300, cruising_depth)) {
    for _ in 0..2 { approach.press(:steer(:upstream)) }
    var leap = copy approach
    leap.press(:burst(:leap))
    while leap.can_go_on() and leap.climb.fish.is_leaping() { leap.press(none) }
    if leap.climb.level() > known.level() { return leap.keys }
  }

  none
}

// She leaves the eddy late, swims through the opening without a sprint, and rises out of its pull.
// It's none if the jet makes that too dear.
fn go_under(known: Climb) -> Keys? {
  var dive = Attempt { climb: known }
  dive.head_for(spot(known, 1600, cruising_depth))  // Up to here, a leap would cost the same.
  fat_at_fork = dive.climb.body.fat
  dive.head_for(spot(known, 900, cruising_depth))
  dive.head_for(spot(known, -600, 1400))
  dive.head_for(spot(known, -1000, 0))
  is_cheap = fat_at_fork - dive.climb.body.fat <= dearest_dive
  if dive.climb.level() > known.level() and is_cheap { dive.keys } else { none }
}

// A point this far back from the wall of the pool that she's in, and this far below its surface.
fn spot(climb: Climb, from_wall: Int, depth: Int) -> Vector {
  Vector {
    x: climb.level() * ladder.pool_length + ladder.wall_face - from_wall,
    y: climb.ladder().surface(climb.level()) - depth,
  }
}

// It's none once she's within a stroke of the goal. A stroke outlasts its tick, so taking turns
// between two keys makes a diagonal.
fn stroke_toward(climb: Climb, goal: Vector) -> Command? {
  gap = goal.minus(climb.fish.position)
  across: Command? = if gap.x > 0 {
    :steer(:upstream)
  } else if gap.x < -280 {
    :steer(:downstream)
  } else {
    none
  }

  upward: Command? = if gap.y > 130 {
    :steer(:up)
  } else if gap.y < -130 {
    :steer(:down)
  } else {
    none
  }

  if climb.ticks % 2 == 0 { across else upward } else { upward else across }
}

// A run, and the keys that have been pressed in it since some moment.
type Attempt { climb: Climb, keys: Keys = [] }

fn Attempt.press(edit self, key: Command?) {
  @keys.push(key)
  press(edit @climb, key)
}

fn Attempt.can_go_on(self) -> Bool { @keys.size < longest_plan and @climb.ending() is none }

fn Attempt.is_short_of(self, goal: Vector) -> Bool {
  @can_go_on() and @climb.fish.position.x < goal.x
}

fn Attempt.swim_to(edit self, goal: Vector) {
  while @can_go_on() and stroke_toward(@climb, goal) is some(key) { @press(key) }
}

// This stops as soon as she's level with the goal, however far above or below it.
fn Attempt.head_for(edit self, goal: Vector) {
  while @is_short_of(goal) { @press(stroke_toward(@climb, goal)) }
}
