// Z, which skips a rest.
import random
import ./app { App, with_climb }
import ./body { Expense }
import ./climb { Command, with_fat }
import ./gauges
import ./helpers { recorded, text_of }
import ./ladders
import ./par
import ./player { Player, ScreenName, screen_name, tick_time }

// Sprints, swims back to the slack corner, and waits until tick 50.
fn Player.tired() -> Player {
  var player = Player.on_title(0, 6)
  player.press("\rf")
  for tick in 0..50 {
    if 8 <= tick <= 39 { player.press("a") }
    player.wait(1)
  }

  player
}

// Uses up her sprint, and swims back to the slack corner. The first notice is six ticks away.
fn Player.spent() -> Player {
  var player = Player.started(0, 6)
  player.play(List.filled(24, some(Command.burst(:sprint))))
  player.play(List.filled(96, some(Command.steer(:downstream))))
  player.wait(10)
  expect player.reading().0 == 130 and player.reading().2 == "Resting"
  player
}

// A station can't be compared whole, so this goes by what it shows.
fn expect_same_game(one: App, other: App) {
  (climb, other_climb) = (one.climb, other.climb)
  expect screen_name(one) == screen_name(other)
    and one.seed == other.seed
    and one.camera == other.camera
  expect climb.ticks == other_climb.ticks and climb.routes == other_climb.routes
  expect climb.fish == other_climb.fish and climb.body == other_climb.body
  expect gauges.station_row(climb.station, 0) == gauges.station_row(other_climb.station, 0)
}

// Presses Z, which has to leave the game just as it is.
fn Player.expect_no_skip(edit self) {
  (before, screen) = (copy @app, @screen())
  @press("z")
  expect_same_game(@app, before)
  expect @screen() == screen
}

// Whether Z has anything to skip, going by the words on the gauges.
fn is_dull(app: App) -> Bool {
  (body_row, station_row) =
    (text_of(gauges.body_row(app.climb)), text_of(gauges.station_row(app.climb.station, 0)))
  app.screen is :playing
    and body_row.contains("Resting")
    and app.climb.body.strength < 1000
    and not station_row.contains("SURGE")
    and not station_row.contains("EASING")
}

fn is_rest_in_tailrace(expense: Expense) -> Bool {
  expense.pool == 0 and expense.activity is :resting
}

test "Z skips to a full sprint, and she pays for every tick" {
  var player = Player.tired()
  expect player.reading() == (50, "4,885", "Resting") and player.screen().contains("0:02")
  (fat, rested) = (player.app.climb.body.fat, recorded(player.app.climb, is_rest_in_tailrace))
  player.press(each("z", "Z"))
  expect player.reading() == (117, "4,859", "Resting") and player.screen().contains("0:05")
  expect player.app.climb.body.strength == 1000 and player.app.climb.body.fat == fat - 670
  expect recorded(player.app.climb, is_rest_in_tailrace) == rested + 670
    and player.screen().contains("Tailrace")

  player.expect_no_skip()
  player.wait(1)
  expect player.app.climb.ticks == 118
}

test "Z stops when a stroke ends in an eddy" {
  var player = Player.on_title(1, 6)
  player.press("\rf")
  player.wait(10)
  player.play(List.filled(10, some(Command.steer(:upstream))))
  expect player.reading() == (20, "4,871", "Resting")
  player.press("z")
  expect player.reading() == (28, "4,867", "Holding still")
  expect player.app.climb.body.strength < 1000
}

test "Z stops when a notice goes up, and works again once it has come true" {
  var player = Player.spent()
  player.press("zz")
  expect player.app.climb.ticks == 136 and player.screen().contains("SURGE to 180% in 5 s")
  for tick in 136..236 {
    expect player.reading().0 == tick and player.reading().2 == "Resting"
    expect player.app.climb.body.strength < 1000
    player.expect_no_skip()
    player.wait(1)
  }

  player.press("z")
  expect player.app.climb.ticks == 307 and player.screen().contains("EASING to 100% in 5 s")
}

test "a notice that stops a skip is up for five whole seconds, however late in a tick Z came" {
  var player = Player.spent(), shown_for = 0ms
  player.session.advance(each(0ms, 10ms, 40ms))
  player.press("z")
  while player.app.climb.station.turbines == 0 {
    expect player.screen().contains("SURGE")
    player.press("z")  // A key that's held down mustn't hold up the clock, either.
    player.session.advance(10ms)
    shown_for += 10ms
    _ = player.screen()
  }

  expect shown_for == 5s
}

test "the closing screen opens on the map if her fat runs out during a skip" {
  var player = Player.tired()
  player.app = with_climb(player.app, with_fat(player.app.climb, 100))
  expect player.app.climb.body.fat == 100 and player.reading() == (50, "4", "Resting")
  player.press("z")
  expect player.screen().contains("ran out after 0:03") and player.app.climb.ticks == 60
  expect player.screen().contains("Where her fat went")
    and player.screen().contains("Tab scorecard")
  player.expect_no_skip()
}

test "Z does nothing before the first tick, when her sprint is full" {
  var player = Player.started(0, 6)
  player.expect_no_skip()
}

test "Z does nothing unless she's resting, and isn't remembered" {
  var player = Player.on_title(0, 6)
  player.press("\rf")
  for tick in 0..50 {
    if tick is 8 | 10 | 20 {
      expect player.reading().2 == match tick {
        8 => "Sprinting"
        10 => "Slowing"
        else => "Swimming"
      }

      player.expect_no_skip()
    }

    if 8 <= tick <= 39 { player.press("a") }
    player.wait(1)
  }

  expect player.reading() == (50, "4,885", "Resting")
  expect_same_game(player.app, Player.tired().app)
  player.wait(1)
  expect player.app.climb.ticks == 51
}

test "Z does nothing on the title, pause and closing screens" {
  var player = Player.at(each(ScreenName.title, ScreenName.paused, ScreenName.closing))
  player.expect_no_skip()
}

test "Z during a pause, or on a screen that's too small, isn't kept for when the run goes on" {
  var player = Player.tired()
  if each(true, false) { player.press("p") } else { player.session.resize((60, 20)) }
  player.press("z")
  player.resize((80, 24))
  player.press("\r")
  expect player.reading() == (50, "4,885", "Resting")
  player.wait(1)
  expect player.app.climb.ticks == 51
}

test "par's keys, with one of her rests skipped, are still level with par" {
  set_time_limit(120s)
  keys = par.keys(ladders.numbered(12), 7)
  var player = Player.started(12, 7), patient = Player.started(12, 7)
  patient.play(keys)

  player.play(copy keys[..270])
  expect player.reading() == (270, "4,763", "Resting") and player.screen().contains("Mink Hole")
  player.press("z")
  expect player.reading() == (306, "4,748", "Resting")
  player.play(copy keys[306..])
  expect player.screen().contains("with 3,698 of her")
    and player.screen().contains("level with par")
  expect player.screen() == patient.screen()
  player.press("\t")
  patient.press("\t")
  expect player.scorecard().size == 8 and player.screen() == patient.screen()
}

// Going back is twice as likely as the rest.
const some_commands: List<Command> = [
  :steer(:up),
  :steer(:downstream),
  :steer(:downstream),
  :steer(:down),
  :steer(:upstream),
  :burst(:sprint),
  :burst(:leap),
]

// She starts from anywhere along par's run, so that Z is tried in every pool and at every flow.
test "a run with Z is the same as one that waits instead, and no notice is cut short" (
  number: u32,
  seed: u32,
) {
  var player = Player.started(number, seed), rng = random.new(seed), warned_for = 0
  var patient = copy player.app
  planned = par.keys(ladders.numbered(number), seed)
  handover = rng.below(planned.size)
  for step in 0..handover + 400 {
    key: Command? = if step < handover {
      planned[step]
    } else if rng.chance(0.1) {
      some_commands[rng.below(some_commands.size)]
    } else {
      none
    }

    if key is some(command) {
      player.app.obey(command)
      patient.obey(command)
    }

    turbines = player.app.climb.station.turbines
    if step >= handover and rng.chance(0.1) {
      player.press("z")
      while is_dull(patient) { patient.tick() }
      expect_same_game(player.app, patient)
    }

    if player.app.climb.station.notice() is not none { warned_for += 1 }
    player.app.tick()
    patient.tick()
    if player.app.climb.station.turbines != turbines {
      expect tick_time * warned_for == 5s
      warned_for = 0
    }
  }

  expect_same_game(player.app, patient)
}
