// What the program holds besides the run itself. This module knows nothing about keys.
import ./climb { Climb, Command }
import ./scene
import ./vector { Vector }

pub type App { pub readonly climb: Climb, pub readonly camera: Vector }

pub fn App.new(seed: Int) -> App { App { climb: Climb.new(seed), camera: scene.center_of(0) } }

pub fn App.obey(edit self, command: Command) { @climb.obey(command) }

pub fn App.tick(edit self) {
  @climb.tick()

  // The camera stays still within a pool, and glides to the next.
  gap = scene.center_of(@climb.level()).minus(@camera)
  @camera = @camera.plus(gap.limited_to(gap.length() / 8 + 40))
}
