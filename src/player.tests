// A player for the tests, who presses keys and reads the screen. A Session runs the view with no
// terminal, and its time passes only when a test says so.
import extra/term_ui as ui
import extra/tui { Frame }
import ./app { App }
import ./climb { Climb, Command }
import ./ladder
import ./ladders
import ./par
import ./view

pub const tick_time = 50ms

pub const arrows: List<Text> = ["\x1b[A", "\x1b[B", "\x1b[C", "\x1b[D", "\x1bOA", "\x1bOC"]

// Which screen is up. The app's own Screen holds a run, so it can't be listed or compared.
pub type ScreenName = title | playing | paused | closing

pub fn screen_name(app: App) -> ScreenName {
  match app.screen {
    :title => :title
    :playing => :playing
    :paused => :paused
    :closing(_, _) => :closing
  }
}

pub data Player { app: App, session: ui.Session }

// The game has been launched at 80 by 24, and has yet to draw anything.
pub fn Player.new(number: u32 = 0, seed: u32 = 1) -> Player {
  Player { app: App.new(ladders.numbered(number), seed), session: ui.Session.new((80, 24)) }
}

pub fn Player.on_title(number: u32 = 0, seed: u32 = 1) -> Player {
  var player = Player.new(number, seed)
  _ = player.screen()
  player
}

// The run has begun, and no tick has gone by.
pub fn Player.started(number: u32 = 0, seed: u32 = 1) -> Player {
  var player = Player.on_title(number, seed)
  player.press("\r")
  player
}

pub fn Player.at(screen: ScreenName) -> Player {
  var player = if screen is :title { Player.on_title() } else { Player.started() }
  player.wait(2)
  if screen is :paused { player.press("p") }
  if screen is :closing { player.starve() }
  expect screen_name(player.app) == screen and not player.session.has_quit()
  player
}

pub fn Player.press(edit self, keys: Str) {
  @session.send_keys(keys)
  _ = @screen()
}

pub fn Player.wait(edit self, ticks: Int) {
  for _ in 0..ticks {
    @session.advance(tick_time)
    _ = @screen()
  }
}

pub fn Player.resize(edit self, size: (Int, Int)) {
  @session.resize(size)
  _ = @screen()
}

table key_for(command: Command) -> Str {
  :steer(:upstream)   => "d"
  :steer(:downstream) => "a"
  :steer(:up)         => "w"
  :steer(:down)       => "s"
  :burst(:sprint)     => "f"
  :burst(:leap)       => " "
}

// Presses each key on the keyboard, and lets the timer bring the tick that follows it.
pub fn Player.play(edit self, keys: par.Keys) {
  for key in keys {
    if key is some(command) { @press(key_for(command)) }
    @wait(1)
  }
}

pub fn Player.starve(edit self) {
  while @app.screen is :playing { @app.tick() }
}

// She rides the eddy toward the upwelling and leaps when the guide says so. If it doesn't, she
// waits in the corner by the wall until she's rested and the surge is on, and goes back to try
// again.
pub fn key_to_press(climb: Climb, screen: Str, edit is_backing_off: Bool) -> Str {
  from constants

  if screen.contains("●") { return " " }
  position = climb.fish.position
  (along, depth) =
    (ladder.along_pool(position.x), climb.ladder().surface_at(position.x) - position.y)
  if along < 3200 { is_backing_off = false }
  if along > 4800 and climb.body.strength > 600 and climb.station.flow == 180 {
    is_backing_off = true
  }

  if climb.fish.is_leaping() { return "" }
  if depth < 600 { return "s" }
  if depth > 900 { return "w" }
  if is_backing_off { "a" } else if along > 4800 { "" } else { "d" }
}

// Plays the rest of a run as a player who follows the guide, and looks at every few ticks.
pub fn Player.follow_guide(edit self, ticks_between: Int) {
  var is_backing_off = false
  while @app.screen is :playing {
    screen = @screen()
    @press(key_to_press(@app.climb, screen, edit is_backing_off))
    for _ in 0..ticks_between { @app.tick() }
  }
}

pub fn Player.frame(edit self) -> Frame {
  @session.render((edit provider) => with ui.View = edit provider {
    view.show(edit @app, :ansi256)
  })
}

pub fn Player.screen(edit self) -> Text { @frame().text() }

// The ladder's number and the seed, if they're on the screen as they are in the game.
pub fn Player.numbers(edit self) -> (Int, Int) {
  (number, seed) = (@app.climb.ladder().number, @app.seed)
  expect @screen().lines().any(row => row.trim() == "Ladder {number}, seed {seed}")
  expect not @screen().contains("…") and @app.climb.ladder() == ladders.numbered(number)
  (number, seed)
}

// The tick, her eggs, and the word on the gauge with her speed.
pub fn Player.reading(edit self) -> (Int, Text, Text) {
  screen = @screen()
  words = screen.lines()[22].words().list()
  (@app.climb.ticks, "{words[2]}", words[6..words.size - 2].join(" "))
}

// For each pool on the screen: my route and cost, par's route and cost, and the difference.
pub fn Player.scorecard(edit self) -> List<List<Text>> {
  screen = @screen()
  rows = screen.lines().filter_map(row => row.cut_text(" m/s").1)
  expect rows.size == 8 and not screen.contains("…")
  rows.map(row => row.words().map(word => "{word}"))
}
