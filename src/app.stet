// What the program holds besides the run itself. This module knows nothing about keys.
import ./climb { Climb, Command }
import ./scene
import ./vector { Vector }

pub type Screen = title | playing | paused | report

pub type App {
  pub readonly seed: u32,
  pub readonly climb: Climb,
  pub readonly camera: Vector,
  pub readonly screen: Screen = :title,
  pub readonly shows_guide: Bool = true,
}
  claim (@screen is :report) == (@climb.ending() is not none)

pub fn App.new(seed: u32) -> App {
  App { seed, climb: Climb.new(seed), camera: scene.center_of(0) }
}

pub fn App.restart(edit self, seed: u32) {
  self = App { ..App.new(seed), screen: :playing, shows_guide: @shows_guide }
}

pub fn App.resume(edit self) {
  if @screen is :title | :paused { @screen = :playing }
}

pub fn App.pause(edit self) {
  if @screen is :playing { @screen = :paused }
}

pub fn App.toggle_guide(edit self) { @shows_guide = not @shows_guide }

pub fn App.obey(edit self, command: Command) { @climb.obey(command) }

pub fn App.tick(edit self) {
  if @screen is not :playing { return }
  @climb.tick()
  if @climb.ending() is not none { @screen = :report }

  // The camera stays still within a pool, and glides to the next.
  gap = scene.center_of(@climb.level()).minus(@camera)
  @camera = @camera.plus(gap.limited_to(gap.length() / 8 + 40))
}
