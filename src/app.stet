// What the program holds besides the run itself. This module knows nothing about keys.
import ./body
import ./climb { Climb, Command }
import ./closing { Page }
import ./ladder { Ladder }
import ./par
import ./scene
import ./vector { Vector }

pub type Screen = title | playing | paused | closing(par_climb: Climb, page: Page)

pub type App {
  pub readonly seed: u32,
  pub readonly climb: Climb,
  pub readonly camera: Vector,
  pub readonly screen: Screen = :title,
  pub readonly shows_guide: Bool = true,

  // The tick at which the last skip ended. Its only use is that pace.stet restarts its timer when
  // this changes.
  pub readonly skipped_to: Size = 0,
}
  claim (@screen is :closing(_, _)) == (@climb.ending() is not none)

  // Par follows from the ladder and the seed alone.
  claim if @screen is :closing(par_climb, _) {
    identical(par_climb, par.play(@climb.ladder(), @seed))
  }

  // Short of starting over, only the clock or a skip moves a run on.
  claim every method except [tick, skip_rest, move_on, restart, offer] {
    climb.is_same_moment(old @climb, @climb)
  }

pub fn App.new(ladder: Ladder, seed: u32) -> App {
  claim result.seed == seed and identical(result.climb, Climb.new(ladder, seed))

  App { seed, climb: Climb.new(ladder, seed), camera: scene.center_of(ladder, 0) }
}

pub fn App.restart(edit self, ladder: Ladder, seed: u32) {
  claim @seed == seed and identical(@climb, Climb.new(ladder, seed))

  self = App { ..App.new(ladder, seed), screen: :playing, shows_guide: @shows_guide }
}

// Puts another ladder on the title screen, where no run has begun.
pub fn App.offer(edit self, ladder: Ladder) {
  proved require @screen is :title
  claim @screen is :title and @seed == old @seed and identical(@climb, Climb.new(ladder, @seed))

  self = App.new(ladder, @seed)
}

pub fn App.resume(edit self) {
  if @screen is :title | :paused { @screen = :playing }
}

pub fn App.pause(edit self) {
  if @screen is :playing { @screen = :paused }
}

pub fn App.toggle_guide(edit self) { @shows_guide = not @shows_guide }

pub fn App.turn_page(edit self) {
  if edit @screen is :closing(_, page) {
    page = if page is :map { :scorecard } else { :map }
  }
}

pub fn App.obey(edit self, command: Command) { @climb.obey(command) }

// A claim can't call a method that edits, so it calls this.
fn a_tick_later(now: Climb) -> Climb {
  var later = copy now
  later.tick()
  later
}

pub fn App.tick(edit self) {
  // It turns no page, so a run that it ends opens on the map.
  claim (@screen is :closing(_, :scorecard)) == (old @screen is :closing(_, :scorecard))

  claim identical(
    @climb,
    if old @screen is :playing { a_tick_later(old @climb) } else { old @climb },
  )

  if @screen is :playing { @move_on() }
}

// A notice is never skipped, since the player is owed all five seconds of it.
fn App.can_skip(self) -> Bool {
  @screen is :playing
    and @climb.activity() is :resting
    and @climb.body.strength < body.full_strength
    and @climb.station.notice() is none
}

// The run after this many ticks in which nothing is pressed.
spec fn after_waiting(start: Climb, ticks: Int) -> Climb {
  if ticks <= 0 { start } else { a_tick_later(after_waiting(start, ticks - 1)) }
}

pub spec fn is_reached_by_waiting(before: Climb, after: Climb) -> Bool {
  after.ticks >= before.ticks
    and identical(after, after_waiting(before, after.ticks - before.ticks))
}

spec fn is_quiet_rest(climb: Climb) -> Bool {
  climb.ending() is none
    and climb.activity() is :resting
    and climb.body.strength < 1000
    and climb.station.notice() is none
}

// Runs the ticks that the player would otherwise wait for.
pub fn App.skip_rest(edit self) {
  // It never gains or loses an egg, since waiting would have led to the very same run.
  claim is_reached_by_waiting(old @climb, @climb)

  // It stops on the first tick that isn't a quiet rest, and does nothing except during play.
  claim if old @screen is :playing { not is_quiet_rest(@climb) } else { identical(self, old self) }
  claim every waited in 0..@climb.ticks - old @climb.ticks {
    is_quiet_rest(after_waiting(old @climb, waited))
  }

  // The player misses no change of the turbines, and no part of a notice.
  claim @climb.station.turbines == old @climb.station.turbines
  claim if (old @climb.station).notice() is none {
    @climb.station.notice() is none or @climb.station.notice()?.ticks_left == 100
  } else {
    identical(self, old self)
  }

  while @can_skip() {
    invariant is_reached_by_waiting(old @climb, @climb)

    @move_on()
    @skipped_to = @climb.ticks
  }
}

fn App.move_on(edit self) {
  proved require @screen is :playing

  @climb.tick()
  if @climb.ending() is not none { @screen = :closing(par.play(@climb.ladder(), @seed), :map) }

  // The camera stays still within a pool, and glides to the next.
  gap = scene.center_of(@climb.ladder(), @climb.level()).minus(@camera)
  @camera = @camera.plus(gap.limited_to(gap.length() / 8 + 40))
}
