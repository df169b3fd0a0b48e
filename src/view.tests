import random
import ./app { Screen }
import ./body { Expense }
import ./helpers { places_of, recorded, text_of }
import ./ladders { original }
import ./par
import ./player { Player, arrows, key_to_press }

// A stroke is 280 mm, and going upstream the edge of the eddy adds one more.
test "the arrows and WASD steer" {
  (keys, x, y) = each(
    ("d", 281, 0),
    ("D", 281, 0),
    ("\x1b[C", 281, 0),
    ("a", -280, 0),
    ("\x1b[D", -280, 0),
    ("w", 0, 200),
    ("\x1b[A", 0, 200),
    ("s", 0, -200),
    ("\x1b[B", 0, -200),
  )
  var player = Player.started()
  from = player.app.climb.fish.position
  player.press(keys)
  player.wait(10)
  moved = player.app.climb.fish.position.minus(from)
  expect (moved.x, moved.y) == (x, y)
}

test "F sprints and Space leaps" {
  var player = Player.started()
  player.press("f")
  expect player.app.climb.fish.burst == :sprint
  player.press(" ")
  expect player.app.climb.fish.burst == :leap
}

test "each change of the turbines is on the screen for the five seconds before it" {
  var player = Player.started(), shown_for = 0, changes = 0
  while changes < 3 {
    turbines = player.app.climb.station.turbines
    screen = player.screen()
    expect not screen.contains("…")
    shown_for = if screen.contains("SURGE") or screen.contains("EASING") {
      shown_for + 1
    } else {
      0
    }

    player.wait(1)
    if player.app.climb.station.turbines != turbines {
      expect tick_time * shown_for == 5s
      changes += 1
    }
  }
}

test "the screen shows the gauges of the run that's being played" {
  var player = Player.started()
  player.press("f")
  player.wait(145)  // A notice is up by now, whatever the seed.
  (screen, run) = (player.screen(), player.app.climb)
  lines = screen.lines()
  expect run.station.notice() is not none
  expect lines[0].trim() == text_of(gauges.place_row(run)).trim()
  expect lines[1].trim() == text_of(gauges.station_row(run.station, run.ticks)).trim()
  expect lines[22].trim() == text_of(gauges.body_row(run)).trim()
}

test "the game waits while the screen is too small" {
  var player = Player.started()
  player.session.resize(each((79, 24), (80, 23), (1, 1)))
  _ = player.screen()  // The real loop redraws at a resize, too.
  player.wait(10)
  expect player.app.climb.ticks == 0
  player.session.resize((200, 60))
  expect player.screen().contains("Paused")
  player.press("\r")
  player.wait(10)
  expect player.app.climb.ticks == 10
}

test "nothing happens until the player starts" {
  var player = Player.new()
  player.wait(10)
  expect player.screen().contains("UP THE FISH LADDER") and player.app.climb.ticks == 0
}

test "a pause stops the run, and takes it up where it was" {
  var player = Player.started()
  player.wait(5)
  player.press(each("p", "q", "\x1b"))
  player.press("f")
  player.wait(10)
  expect player.screen().contains("Paused") and not player.session.has_quit()
  player.press("p")
  player.wait(1)
  expect player.app.climb.ticks == 6 and player.app.climb.fish.burst is none
}

test "Esc pauses even if a stroke follows it at once" {
  var player = Player.started()
  player.press("\x1bd")
  expect player.screen().contains("Paused")
}

test "a key that pauses does so whichever key comes just before or after it" {
  pause = each("p", "q", "\x1b")
  other = each(arrows + "wasdfgzWASDFGZx".char_list().map(char => "{char}"))
  var player = Player.started()
  player.wait(1)
  player.press(each("{pause}{other}", "{other}{pause}"))
  player.wait(1)
  expect player.screen().contains("Paused") and player.app.climb.ticks == 1
}

// These would undo a pause, or end the run, if they were taken as a second key.
test "what arrives along with Esc does nothing but pause" {
  var player = Player.started()
  player.wait(1)
  player.press("\x1b" + each(" ", "\r", "p", "q", "r", "\x1b"))
  player.wait(1)
  expect player.screen().contains("Paused") and player.app.climb.ticks == 1
  expect not player.session.has_quit()
}

test "the report stays up while the player is still pressing the game's keys" {
  var player = Player.started()
  player.starve()
  player.press(" fwasd\x1b[C")
  expect player.screen().contains("Where her fat went") and player.screen().contains("seed 1\n")
}

test "Q quits from the title, a pause and the report" {
  var player = Player.at(each(Screen.title, Screen.paused, Screen.report))
  player.press("q")
  expect player.session.has_quit()
}

test "R starts over from a pause, and the guide stays as the player left it" {
  var player = Player.started()
  player.press("g")
  player.wait(5)
  player.press("pr")
  expect player.app.screen is :playing and player.app.seed == 1 and player.app.climb.ticks == 0
  expect not player.app.shows_guide
  player.press("g")
  expect player.app.shows_guide
}

test "R runs the same turbines again, and Enter draws new ones" {
  (key, seed) = each(("r", 1), ("\r", 77))
  Random.below.answer_next(77)
  var player = Player.started()
  player.starve()
  player.press(key)
  expect player.app.screen is :playing and player.app.seed == seed
  expect player.app.climb.ticks == 0 and player.app.climb.body.fat == 125_000
}

test "a player who follows the guide clears the first wall, and G hides it" {
  var player = Player.started()
  while not player.screen().contains("●") {
    expect player.app.climb.ticks < 100
    player.press("d")
    player.wait(1)
  }

  player.press("g")
  expect not player.screen().contains("●")
  player.press(" ")
  player.wait(40)
  expect player.screen().contains("Alder Pool")
}

test "a whole run, played by its keys, keeps the fish in view and ends in the report" {
  set_time_limit(120s)
  var player = Player.started(), is_backing_off = false
  player.session.resize(each((80, 24), (128, 44)))
  while player.app.screen is :playing {
    screen = player.screen()
    expect screen.contains("°") and not screen.contains("…")
    player.press(key_to_press(player.app.climb, screen, edit is_backing_off))
    for _ in 0..3 { player.app.tick() }  // Drawing every tick would be slow.
  }

  expect player.screen().contains("She reached the lake") and player.screen().count("% over") == 8
}

test "random keys and resizes never hide the fish or a notice while the clock runs" (seed: Int) {
  var player = Player.started(), rng = random.new(seed)
  for _ in 0..25 {
    if rng.chance(0.2) {
      player.session.resize((rng.between(78, 100), rng.between(23, 30)))
      player.press("\r")
    }

    player.press(["d", "d", "d", "f", "f", " ", "w", "a", "s"][rng.below(9)])
    for _ in 0..rng.below(30) { player.app.tick() }
    screen = player.screen()
    if player.app.screen is :playing {
      expect screen.contains("°")
      expect (screen.contains("harder jets") or screen.contains("softer jets"))
        == (player.app.climb.station.notice() is not none)
    }
  }
}

test "a run survives R, Enter and Space on a screen that's too small" {
  var player = Player.started()
  player.wait(60)
  fat = player.app.climb.body.fat
  player.resize((60, 20))
  for key in ["r", "\r", " "] { player.press(key) }
  player.resize((80, 24))
  expect player.screen().contains("Paused")
  player.press("\r")
  expect player.screen().contains("0:03") and player.app.climb.body.fat == fat
  expect player.app.climb.ticks == 60 and player.app.climb.fish.burst is none
}

test "the report survives Enter and R on a screen that's too small, and Q still quits" {
  var player = Player.started()
  player.starve()
  closing = player.screen()
  player.resize((60, 20))
  for key in ["\r", "r"] { player.press(key) }
  player.resize((80, 24))
  expect player.screen() == closing
  player.resize((60, 20))
  expect not player.session.has_quit()
  player.press("q")
  expect player.session.has_quit()
}

const keys_but_q: List<Text> =
  arrows + "\r \x1bprglfwasdzPRGLZx\t".char_list().map(char => "{char}") + ["\x1bq", "\x1br"]

// The keys may arrive along with the resize, before the game has drawn anything at that size.
test "no keys on a screen that's too small change anything, then or later" (seed: Int) {
  var rng = random.new(seed)
  var player = Player.at(Screen.all[rng.below(4)]), untouched = copy player.app
  untouched.pause()
  player.session.resize([(79, 24), (80, 23), (200, 5), (1, 1), (0, 0)][rng.below(5)])
  for _ in 0..rng.between(1, 12) {
    if rng.chance(0.5) {
      _ = player.screen()
      player.wait(1)
    }

    player.session.send_keys(keys_but_q[rng.below(keys_but_q.size)])
  }

  _ = player.screen()
  player.wait(1)
  player.resize((80, 24))
  player.wait(3)
  (app, run) = (player.app, untouched.climb)
  expect app.screen == untouched.screen and app.seed == 1 and app.shows_guide
  expect not app.shows_scorecard
  expect app.climb.ladder() == original
  expect app.climb.ticks == run.ticks and app.climb.fish == run.fish and app.climb.body == run.body
  expect not player.session.has_quit()
}

test "Q quits at once from a screen that's too small, whatever it hides" {
  var player = Player.at(each(Screen.all))
  player.session.resize(each((79, 24), (80, 23), (1, 1), (0, 0)))
  player.press(each("q", "Q"))
  expect player.session.has_quit()
}

test "a key that's typed before the first frame still counts" {
  var player = Player.new()
  player.press("\r")
  expect player.app.screen is :playing
}

test "the largest ladder and seed show whole on the title, pause and closing screens" {
  var player = Player.on_title(4_294_967_295, 4_294_967_295)
  expect player.numbers() == (4_294_967_295, 4_294_967_295)
  expect player.screen().contains("warning of every change.")
  player.press("\rp")
  expect player.app.screen is :paused and player.numbers() == (4_294_967_295, 4_294_967_295)
  player.press("\r")
  player.starve()
  expect player.numbers() == (4_294_967_295, 4_294_967_295)
  expect player.screen().contains("Left over")
  player.press("\t")
  expect player.numbers() == (4_294_967_295, 4_294_967_295)
  expect player.screen().contains("Total") and player.screen().contains("Q quit")
}

test "L picks a ladder on the title screen, which then lasts through pauses, R and Enter" {
  var player = Player.on_title(0, 7)
  player.press(each("l", "L"))
  (number, seed) = player.numbers()
  expect player.app.screen is :title and seed == 7 and 1 <= number <= 999_999

  player.press("\r")
  player.wait(5)
  for (before, screen) in [("", Screen.playing), ("p", Screen.paused)] {
    player.press(before)
    (shown, fish) = (player.screen(), player.app.climb.fish)
    player.press("l")
    expect player.app.screen == screen and player.screen() == shown
    expect player.app.climb.fish == fish and player.app.climb.ticks == 5
  }

  player.press("rp")
  expect player.numbers() == (number, 7) and player.app.climb.ticks == 0
  player.press("\r")
  player.starve()
  Random.below.answer_next(77)
  player.press("\r")
  expect player.app.screen is :playing
  player.press("p")
  expect player.numbers() == (number, 77)
}

test "L on the closing screen starts a run on another ladder, with a new seed" {
  var player = Player.on_title(12, 7)
  player.press("\rg")
  player.starve()
  Random.below.answer_next(4)
  Random.below.answer_next(77)
  player.press("l")
  expect player.app.screen is :playing and player.app.climb.ticks == 0
  expect player.screen().contains(ladders.numbered(5).pools[0].title) and not player.app.shows_guide
  player.press("p")
  expect player.numbers() == (5, 77)
}

test "L can pick any ladder from 1 to 999,999 but the one that's being left" {
  (leaving, drawn, picked) = each(
    (0, 0, 1),
    (0, 999_998, 999_999),
    (1, 0, 2),
    (12, 10, 11),
    (12, 11, 13),
    (12, 999_997, 999_999),
    (999_999, 999_997, 999_998),
    (1_000_000, 999_998, 999_999),
  )
  Random.below.answer_next(drawn)
  expect another_ladder(ladders.numbered(u32(leaving))).number == picked
}

test "par's own keys, played tick for tick, are level with par" {
  set_time_limit(120s)
  var player = Player.started(12, 7)
  player.play(par.keys(ladders.numbered(12), 7))
  eggs = player.app.climb.eggs().with_commas()
  expect player.screen().contains("with {eggs} of her 5,000 eggs")
  expect player.screen().contains("Par is {eggs} eggs, so she's level with par.")

  player.press("\t")
  expect player.screen().contains("level with par") and not player.screen().contains("→")
  for cells in player.scorecard() {
    expect cells[..2] == cells[2..4] and not cells.has("-") and cells[4] == "0"
  }
}

test "a fish that starves is behind par by all of par's eggs" {
  var player = Player.started(0, 7)
  player.starve()
  eggs = par.play(original, 7).eggs().with_commas()
  expect player.screen().contains("ran out after 10:25")
  expect player.screen().contains("Par is {eggs} eggs, so she's {eggs} behind par.")
}

test "par is the same after a second try, whose closing screen opens on the map again" {
  set_time_limit(120s)
  var player = Player.started(12, 7), mine = List<Int>(), pars = List<(Text, List<List<Text>>)>()
  for ticks_between in [3, 4] {
    player.follow_guide(ticks_between)
    screen = player.screen()
    expect screen.contains("She reached the lake") and screen.contains("Where her fat went")
    player.press("\t")
    mine.push(player.app.climb.eggs())
    pars.push(
      ("{screen.lines()[2].cut_text(" eggs").0}", player.scorecard().map(cells => copy cells[2..4]))
    )
    player.press("r")
  }

  expect mine[0] != mine[1] and pars[0] == pars[1] and pars[0].0.contains("Par is 3,")
}

test "Tab switches between the map and the scorecard, and does nothing on other screens" {
  screen = each(Screen.all)
  var player = Player.at(screen)
  before = player.screen()
  player.press("\t")
  if screen is :report {
    expect player.scorecard().size == 8 and not player.screen().contains("Where her fat went")
    expect before.contains("Tab scorecard") and player.screen().contains("Tab map")
    player.press("\t")
  }

  expect player.screen() == before
}

test "the closing screen's other keys work on the scorecard too" {
  (key, numbers) = each(("r", (0, 1)), ("\r", (0, 77)), ("l", (78, 77)))
  var player = Player.at(:report)
  player.press("\t")
  if key != "r" { Random.below.answer_next(77) }
  if key == "l" { Random.below.answer_next(77) }
  player.press(key)
  expect player.app.screen is :playing
  player.starve()
  expect player.numbers() == numbers and player.screen().contains("Where her fat went")
  player.press("\tq")
  expect player.session.has_quit()
}

// Sprints, swims back to the slack corner, and waits until tick 50.
fn Player.tired() -> Player {
  var player = Player.on_title(0, 6)
  player.press("\rf")
  for tick in 0..50 {
    if 8 <= tick <= 39 { player.press("a") }
    player.wait(1)
  }

  player
}

// A station can't be compared whole, so this goes by what it shows.
fn expect_same_game(one: App, other: App) {
  (run, other_run) = (one.climb, other.climb)
  expect one.screen == other.screen and one.seed == other.seed and one.camera == other.camera
  expect run.ticks == other_run.ticks and run.routes == other_run.routes
  expect run.fish == other_run.fish and run.body == other_run.body
  expect gauges.station_row(run.station, 0) == gauges.station_row(other_run.station, 0)
}

// Presses Z, which has to leave the game just as it is.
fn Player.expect_no_skip(edit self) {
  (before, screen) = (copy @app, @screen())
  @press("z")
  expect_same_game(@app, before)
  expect @screen() == screen
}

fn is_rest_in_tailrace(expense: Expense) -> Bool {
  expense.pool == 0 and expense.activity is :resting
}

test "Z skips to a full sprint, and she pays for every tick" {
  var player = Player.tired()
  expect player.reading() == (50, "4,885", "Resting") and player.screen().contains("0:02")
  (fat, rested) = (player.app.climb.body.fat, recorded(player.app.climb, is_rest_in_tailrace))
  player.press(each("z", "Z"))
  expect player.reading() == (117, "4,859", "Resting") and player.screen().contains("0:05")
  expect player.app.climb.body.strength == 1000 and player.app.climb.body.fat == fat - 670
  expect recorded(player.app.climb, is_rest_in_tailrace) == rested + 670
    and player.screen().contains("Tailrace")

  player.expect_no_skip()
  player.wait(1)
  expect player.app.climb.ticks == 118
}

test "Z does nothing before the first tick, when her sprint is full" {
  var player = Player.started(0, 6)
  player.expect_no_skip()
}

test "Z does nothing unless she's resting, and isn't remembered" {
  var player = Player.on_title(0, 6)
  player.press("\rf")
  for tick in 0..50 {
    if tick is 8 | 10 | 20 {
      expect player.reading().2 == match tick {
        8 => "Sprinting"
        10 => "Slowing"
        else => "Swimming"
      }

      player.expect_no_skip()
    }

    if 8 <= tick <= 39 { player.press("a") }
    player.wait(1)
  }

  expect player.reading() == (50, "4,885", "Resting")
  expect_same_game(player.app, Player.tired().app)
  player.wait(1)
  expect player.app.climb.ticks == 51
}

test "Z stops when a stroke ends in an eddy" {
  var player = Player.on_title(1, 6)
  player.press("\rf")
  player.wait(10)
  player.play(List.filled(10, some(Command.steer(:upstream))))
  expect player.reading() == (20, "4,871", "Resting")
  player.press("z")
  expect player.reading() == (28, "4,867", "Holding still")
  expect player.app.climb.body.strength < 1000
}

test "par's keys, with one of her rests skipped, are still level with par" {
  set_time_limit(120s)
  keys = par.keys(ladders.numbered(12), 7)
  var player = Player.started(12, 7), patient = Player.started(12, 7)
  patient.play(keys)

  player.play(copy keys[..270])
  expect player.reading() == (270, "4,763", "Resting") and player.screen().contains("Mink Hole")
  player.press("z")
  expect player.reading() == (306, "4,748", "Resting")
  player.play(copy keys[306..])
  expect player.screen().contains("with 3,698 of her")
    and player.screen().contains("level with par")
  expect player.screen() == patient.screen()
  player.press("\t")
  patient.press("\t")
  expect player.scorecard().size == 8 and player.screen() == patient.screen()
}

test "the closing screen comes up if her fat runs out during a skip" {
  var player = Player.tired()
  player.app = app.with_climb(player.app, climb.with_fat(player.app.climb, 100))
  expect player.app.climb.body.fat == 100 and player.reading() == (50, "4", "Resting")
  player.press("z")
  expect player.screen().contains("ran out after 0:03") and player.app.climb.ticks == 60
  player.expect_no_skip()
}

test "Z does nothing on the title, pause and closing screens" {
  var player = Player.at(each(Screen.title, Screen.paused, Screen.report))
  player.expect_no_skip()
}

test "Z during a pause, or on a screen that's too small, isn't kept for when the run goes on" {
  var player = Player.tired()
  if each(true, false) { player.press("p") } else { player.session.resize((60, 20)) }
  player.press("z")
  player.resize((80, 24))
  player.press("\r")
  expect player.reading() == (50, "4,885", "Resting")
  player.wait(1)
  expect player.app.climb.ticks == 51
}

// Uses up her sprint, and swims back to the slack corner. The first notice is six ticks away.
fn Player.spent() -> Player {
  var player = Player.started(0, 6)
  player.play(List.filled(24, some(Command.burst(:sprint))))
  player.play(List.filled(96, some(Command.steer(:downstream))))
  player.wait(10)
  expect player.reading().0 == 130 and player.reading().2 == "Resting"
  player
}

test "Z stops when a notice goes up, and works again once it has come true" {
  var player = Player.spent()
  player.press("zz")
  expect player.app.climb.ticks == 136 and player.screen().contains("SURGE to 180% in 5 s")
  for tick in 136..236 {
    expect player.reading().0 == tick and player.reading().2 == "Resting"
    expect player.app.climb.body.strength < 1000
    player.expect_no_skip()
    player.wait(1)
  }

  player.press("z")
  expect player.app.climb.ticks == 307 and player.screen().contains("EASING to 100% in 5 s")
}

test "a notice that stops a skip is up for five whole seconds, however late in a tick Z came" {
  var player = Player.spent(), shown_for = 0ms
  player.session.advance(each(0ms, 10ms, 40ms))
  player.press("z")
  while player.app.climb.station.turbines == 0 {
    expect player.screen().contains("SURGE")
    player.press("z")  // A key that's held down mustn't hold up the clock, either.
    player.session.advance(10ms)
    shown_for += 10ms
    _ = player.screen()
  }

  expect shown_for == 5s
}

// Whether Z has anything to skip, going by the words on the gauges.
fn is_dull(app: App) -> Bool {
  (body_row, station_row) =
    (text_of(gauges.body_row(app.climb)), text_of(gauges.station_row(app.climb.station, 0)))
  app.screen is :playing
    and body_row.contains("Resting")
    and app.climb.body.strength < 1000
    and not station_row.contains("SURGE")
    and not station_row.contains("EASING")
}

// She starts from anywhere along par's run, so that Z is tried in every pool and at every flow.
test "a run with Z is the same as one that waits instead, and no notice is cut short" (
  number: u32,
  seed: u32,
) {
  var player = Player.started(number, seed), rng = random.new(seed), warned_for = 0
  var patient = copy player.app
  planned = par.keys(ladders.numbered(number), seed)
  handover = rng.below(planned.size)
  for step in 0..handover + 400 {
    key = if step < handover {
      planned[step]
    } else if rng.chance(0.1) {
      command_for(:char("waasdf ".char_list()[rng.below(7)]))
    } else {
      none
    }

    if key is some(command) {
      player.app.obey(command)
      patient.obey(command)
    }

    turbines = player.app.climb.station.turbines
    if step >= handover and rng.chance(0.1) {
      player.press("z")
      while is_dull(patient) { patient.tick() }
      expect_same_game(player.app, patient)
    }

    if player.app.climb.station.notice() is not none { warned_for += 1 }
    player.app.tick()
    patient.tick()
    if player.app.climb.station.turbines != turbines {
      expect tick_time * warned_for == 5s
      warned_for = 0
    }
  }

  expect_same_game(player.app, patient)
}

test "the row of keys and the help tell of Z, and show whole at 80 by 24" {
  expect Player.at(:playing).screen().lines()[23].trim()
    == "←↑↓→ swim   Space leap   F sprint   Z skip rest   G guide   P pause and help"

  var player = Player.at(each(Screen.title, Screen.paused))
  screen = player.screen()
  for words in [
    "UP THE FISH LADDER",
    "Arrows, WASD  Swim.",
    "Space         Leap.",
    "F             Sprint ahead",
    "Z             Skip a rest. It never skips a warning from the station.",
    "G             Hide the guide, which turns to ●●● when a leap would clear.",
    "She pays for speed through the water",
    "five seconds' warning of every change.",
    "Q quit",
  ] {
    expect screen.contains(words)
  }
}

test "the guide is one cross above her while she's too tired to break the surface" {
  var player = Player.started(0, 6)
  for tick in 0..80 {
    if tick is 0 | 5 | 11 | 15 { player.press("f") }
    if 22 <= tick <= 55 { player.press("a") }
    player.wait(1)
  }

  expect player.reading() == (80, "4,729", "Resting")
  expect player.screen().lines()[10].char_list()[35] is '(' | ')'
  expect places_of(player.frame(), ['×']) == [(36, 8)]
  player.press("g")
  expect places_of(player.frame(), ['×']).is_empty()
  player.press("g")
  expect places_of(player.frame(), ['×']) == [(36, 8)]

  player.wait(20)
  arc = places_of(player.frame(), ['×'])
  expect arc.size == 13 and arc.all(((column, _)) => column != 36)
}
