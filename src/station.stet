// The power station. It starts and stops its turbines at times that a seed decides, and announces
// each change first.
import random

pub const ticks_per_second = 20
pub const warning_ticks = 5 * ticks_per_second

// How many are running.
pub type Turbines = Int where 0 <= it <= 2

// A percentage of the flow with the turbines off.
pub type Flow = Int where 100 <= it <= 180

// The most that the flow changes in a tick.
const flow_step = 2

// An hour, which is longer than any fish lives.
const far_off = 3600 * ticks_per_second

pub fn flow_with(turbines: Turbines) -> Flow { 100 + 40 * turbines }

pub data Notice { turbines: Turbines, ticks_left: Int }

pub type Station {
  pub readonly turbines: Turbines,
  pub readonly flow: Flow,
  next: Turbines,
  ticks_to_change: Int,
  rng: random.Rng,
}
  claim @ticks_to_change >= 1 and @next != @turbines

  // The flow has settled by the time that the next change is announced.
  claim (@flow - flow_with(@turbines)).abs() <= flow_step * max(@ticks_to_change - warning_ticks, 0)

pub fn Station.new(seed: Int) -> Station {
  claim result.flow == 100 and result.turbines == 0 and result.notice() is none

  var rng = random.new(seed)
  next = choose_next(edit rng, 1, 0)
  ticks_to_change = choose_wait(edit rng)
  Station { turbines: 0, flow: flow_with(0), next, ticks_to_change, rng }
}

pub fn Station.notice(self) -> Notice? {
  // There are no false alarms, and no notice overlaps the change before it.
  claim if result is some(notice) {
    flow_with(notice.turbines) != @flow and @flow == flow_with(@turbines)
  }

  if @ticks_to_change > warning_ticks { return none }
  Notice { turbines: @next, ticks_left: @ticks_to_change }
}

// The station as a player knows it. It keeps any notice that's up, and forgets the real schedule.
pub fn Station.as_announced(self) -> Station {
  claim looks_the_same(result, self)

  unannounced = Notice { turbines: if @turbines == 0 { 2 } else { 0 }, ticks_left: far_off }
  change = @notice() else unannounced
  Station { ..self, next: change.turbines, ticks_to_change: change.ticks_left, rng: random.new(0) }
}

pub spec fn looks_the_same(one: Station, other: Station) -> Bool {
  one.turbines == other.turbines and one.flow == other.flow and one.notice() == other.notice()
}

pub proof fn nothing_unannounced_is_known(one: Station, other: Station) {
  require looks_the_same(one, other)
  claim identical(one.as_announced(), other.as_announced())
}

// What may happen in one tick. A notice goes up a full five seconds ahead, counts down, and comes
// true when it runs out. The turbines change at no other time.
pub spec fn keeps_its_word(before: Station, after: Station) -> Bool {
  match before.notice() {
    none => after.turbines == before.turbines
      and (after.notice() is none or after.notice()?.ticks_left == 100)
    some(notice) if notice.ticks_left == 1 =>
      after.turbines == notice.turbines and after.notice() is none
    some(notice) => after.turbines == before.turbines
      and after.notice() == Notice { ..notice, ticks_left: notice.ticks_left - 1 }
  }
}

// In one tick, the flow only moves toward what the running turbines call for.
pub spec fn flow_follows_turbines(before: Station, after: Station) -> Bool {
  goal = flow_with(before.turbines)
  min(before.flow, goal) <= after.flow <= max(before.flow, goal)
}

pub fn Station.tick(edit self) {
  claim keeps_its_word(old self, self) and flow_follows_turbines(old self, self)

  @flow += (flow_with(@turbines) - @flow).clamp(-flow_step, flow_step)
  @ticks_to_change -= 1
  if @ticks_to_change == 0 {
    (@turbines, @next) = (@next, choose_next(edit @rng, @turbines, @next))
    @ticks_to_change = choose_wait(edit @rng)
  }
}

// The station swings between no turbines and both, and sometimes stops at one on the way. So a
// fish that needs calm water, or a full surge, never waits long for it.
fn choose_next(edit rng: random.Rng, previous: Turbines, running: Turbines) -> Turbines {
  if running == 1 {
    return if previous == 0 { 2 } else { 0 }
  }

  if rng.chance(0.5) { 1 } else { 2 - running }
}

fn choose_wait(edit rng: random.Rng) -> Int {
  warning_ticks + rng.between(3 * ticks_per_second, 7 * ticks_per_second)
}
