// What the screen shows, and what each key does.
import colors { ColorSupport }
import extra/term_ui as ui
import extra/tui { Event, Frame, Key, Run }
import ./app { App, is_reached_by_waiting }
import ./climb { Climb, Command }
import ./closing
import ./gauges
import ./help
import ./ladder { Ladder }
import ./ladders
import ./output { Output }
import ./pace
import ./scene
import ./theme { faint, styled }

const min_columns = 80
const min_rows = 24

table command_for(key: Key) -> Command? {
  :right or :char('d') => :steer(:upstream)
  :left or :char('a')  => :steer(:downstream)
  :up or :char('w')    => :steer(:up)
  :down or :char('s')  => :steer(:down)
  :char('f')           => :burst(:sprint)
  :char(' ')           => :burst(:leap)
  else                 => none
}

pub fn fresh_seed() -> u32 { u32(Random.below(1_000_000)) }

const last_random_ladder = 999_999

// Each ladder from 1 up is equally likely, apart from the one that's being left.
fn another_ladder(leaving: Ladder) -> Ladder {
  claim 1 <= result.number <= 999_999 and result.number != leaving.number

  is_in_draw = 1 <= leaving.number <= last_random_ladder
  drawn = 1 + Random.below(if is_in_draw { last_random_ladder - 1 } else { last_random_ladder })
  ladders.numbered(u32(if is_in_draw and drawn >= leaving.number { drawn + 1 } else { drawn }))
}

// This runs again after every key or timer, so change the state only inside a handler, such as
// `if ui.every(…)`.
pub fn show(edit app: App, palette: ColorSupport) {
  // Each beat of the timer is one tick at most, so a notice is never cut short.
  claim App.tick.calls.size <= 1
  claim before App.tick(_) { ui.every(_, 50ms) returned true }

  // The clock stands still until the terminal has taken the last picture.
  claim before App.tick(_) { last Output.is_waiting returned false }

  // Only the player skips.
  claim before App.skip_rest(_) { last key_in(_) returned some(:char('z')) }

  ui.with_size((columns, rows) => show_at_size(edit app, columns, rows, palette))
}

fn show_at_size(edit app: App, columns: Int, rows: Int, palette: ColorSupport) {
  // Whatever is pressed, a screen that's too small does nothing to the game but pause it.
  claim if columns < 80 or rows < 24 {
    identical(app.climb, old app.climb)
      and app.seed == old app.seed
      and app.shows_guide == old app.shows_guide
      and if old app.screen is :playing {
        app.screen is :paused
      } else {
        identical(app.screen, old app.screen)
      }
  }

  if columns < min_columns or rows < min_rows {
    // Time stands still on a screen that could hide an announcement.
    app.pause()
    show_too_small()
    return
  }

  if app.screen is :playing { pace.keep(edit app) }
  show_screen(app, palette)
  ui.intercept_keys(event => {
    key = key_in(event) else return false
    handle_key(edit app, key)
    true
  })
}

// It takes every key but Ctrl-C, which it leaves for the event loop to quit on.
fn show_too_small() {
  ui.text("This game needs {min_columns} columns and {min_rows} rows. Press Q to quit.")
  ui.intercept_keys(event => {
    if key_in(event) == :char('q') { ui.quit() }
    event is not :key(:char('c'), :ctrl)
  })
}

// An Esc that another key follows at once arrives as Alt and that key. Only the Esc is kept, since
// the other was pressed before the player could see the pause.
fn key_in(event: Event) -> Key? {
  match event {
    :key(_, mods) if mods.has_alt => :escape
    :key(:char(char), :plain) => :char(char.lower_ascii())
    :key(key, :plain) => key
    else => none
  }
}

// Q is next to the steering keys, so during a run it only pauses. Space leaps, so it doesn't
// dismiss the closing screen.
fn handle_key(edit app: App, key: Key) {
  spec picks_ladder = key == :char('l') and old app.screen is :title | :closing(_, _)
  spec skips = key == :char('z') and old app.screen is :playing

  // No key moves a run on but Z, which only waits, and none that's pressed during play throws it
  // away.
  claim climb.is_same_moment(old app.climb, app.climb)
    or (skips and is_reached_by_waiting(old app.climb, app.climb))
    or ((picks_ladder or old app.screen is :paused | :closing(_, _))
      and identical(app.climb, Climb.new(app.climb.ladder(), app.seed)))

  // L changes the ladder on the title and closing screens, and nothing else does.
  claim if picks_ladder {
    1 <= app.climb.ladder().number <= 999_999
      and app.climb.ladder().number != (old app.climb).ladder().number
  } else {
    identical(app.climb.ladder(), (old app.climb).ladder())
  }

  match (app.screen, key) {
    (:playing, :char('p') | :char('q') | :escape) => app.pause()
    (:playing, :char('g')) => app.toggle_guide()
    (:playing, :char('z')) => app.skip_rest()
    (:playing, _) => if command_for(key) is some(command) { app.obey(command) }
    (_, :char('q')) => ui.quit()
    (:title | :paused, :enter | :char(' ') | :char('p')) => app.resume()
    (:paused | :closing(_, _), :char('r')) => app.restart(app.climb.ladder(), app.seed)
    (:closing(_, _), :enter) => app.restart(app.climb.ladder(), fresh_seed())
    (:closing(_, _), :char('l')) => app.restart(another_ladder(app.climb.ladder()), fresh_seed())
    (:closing(_, _), :tab) => app.turn_page()
    (:title, :char('l')) => app.offer(another_ladder(app.climb.ladder()))
    else => {}
  }
}

fn show_screen(app: App, palette: ColorSupport) {
  match app.screen {
    :title => show_help(app, [("Enter", "start"), ("L", "new ladder"), ("Q", "quit")])
    :paused =>
      show_help(app, [("Paused.", ""), ("Enter", "go on"), ("R", "start over"), ("Q", "quit")])
    :playing => show_play(app, palette)
    :closing(par_climb, page) => show_closing(app, par_climb, page)
  }
}

fn show_help(app: App, offered_keys: [(Str, Str)]) {
  centered(help.size, help.draw)
  numbers(app)
  keys(offered_keys)
}

fn show_play(app: App, palette: ColorSupport) {
  line(gauges.place_row(app.climb))
  line(gauges.station_row(app.climb.station, app.climb.ticks))
  ui.canvas((edit frame) => scene.draw(edit frame, app.climb, app.camera, app.shows_guide, palette))
  line(gauges.body_row(app.climb))
  keys([
    ("←↑↓→", "swim"),
    ("Space", "leap"),
    ("F", "sprint"),
    ("Z", "skip rest"),
    ("G", "guide"),
    ("P", "pause and help"),
  ])
}

fn show_closing(app: App, par_climb: Climb, page: closing.Page) {
  centered(closing.size, (edit frame) => closing.draw(edit frame, app.climb, par_climb, page))
  numbers(app)
  keys([
    ("Tab", if page is :map { "scorecard" } else { "map" }),
    ("Enter", "new run"),
    ("R", "same turbines again"),
    ("L", "new ladder"),
    ("Q", "quit"),
  ])
}

fn numbers(app: App) {
  line([styled(" Ladder {app.climb.ladder().number}, seed {app.seed}", faint)])
}

fn keys(pairs: [(Str, Str)]) { line(gauges.keys_row(pairs)) }

// Draws something of a fixed size in the middle of the screen.
fn centered(size: (Int, Int), draw: fn(edit Frame)) {
  ui.canvas((edit frame) => {
    var inner = Frame.new(size)
    draw(edit inner)
    frame.put_frame(
      max(frame.columns - inner.columns, 0) / 2,
      max(frame.rows - inner.rows, 0) / 2,
      inner,
    )
  })
}

fn line(take runs: List<Run>) { ui.styled_text(runs, wraps: false) }
