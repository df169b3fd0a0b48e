import random
import ./app { Screen }
import ./helpers { places_of, recorded, text_of }
import ./ladders { original }
import ./player { Player, arrows, key_to_press }

// A stroke is 280 mm, and going upstream the edge of the eddy adds one more.
test "the arrows and WASD steer" {
  (keys, x, y) = each(
    ("d", 281, 0),
    ("D", 281, 0),
    ("\x1b[C", 281, 0),
    ("a", -280, 0),
    ("\x1b[D", -280, 0),
    ("w", 0, 200),
    ("\x1b[A", 0, 200),
    ("s", 0, -200),
    ("\x1b[B", 0, -200),
  )
  var player = Player.started()
  from = player.app.climb.fish.position
  player.press(keys)
  player.wait(10)
  moved = player.app.climb.fish.position.minus(from)
  expect (moved.x, moved.y) == (x, y)
}

test "F sprints and Space leaps" {
  var player = Player.started()
  player.press("f")
  expect player.app.climb.fish.burst == :sprint
  player.press(" ")
  expect player.app.climb.fish.burst == :leap
}

test "each change of the turbines is on the screen for the five seconds before it" {
  var player = Player.started(), shown_for = 0, changes = 0
  while changes < 3 {
    turbines = player.app.climb.station.turbines
    screen = player.screen()
    expect not screen.contains("…")
    shown_for = if screen.contains("SURGE") or screen.contains("EASING") {
      shown_for + 1
    } else {
      0
    }

    player.wait(1)
    if player.app.climb.station.turbines != turbines {
      expect tick_time * shown_for == 5s
      changes += 1
    }
  }
}

test "the screen shows the gauges of the run that's being played" {
  var player = Player.started()
  player.press("f")
  player.wait(145)  // A notice is up by now, whatever the seed.
  (screen, run) = (player.screen(), player.app.climb)
  lines = screen.lines()
  expect run.station.notice() is not none
  expect lines[0].trim() == text_of(gauges.place_row(run)).trim()
  expect lines[1].trim() == text_of(gauges.station_row(run.station, run.ticks)).trim()
  expect lines[22].trim() == text_of(gauges.body_row(run)).trim()
}

test "the game waits while the screen is too small" {
  var player = Player.started()
  player.session.resize(each((79, 24), (80, 23), (1, 1)))
  _ = player.screen()  // The real loop redraws at a resize, too.
  player.wait(10)
  expect player.app.climb.ticks == 0
  player.session.resize((200, 60))
  expect player.screen().contains("Paused")
  player.press("\r")
  player.wait(10)
  expect player.app.climb.ticks == 10
}

test "nothing happens until the player starts" {
  var player = Player.new()
  player.wait(10)
  expect player.screen().contains("UP THE FISH LADDER") and player.app.climb.ticks == 0
}

test "a pause stops the run, and takes it up where it was" {
  var player = Player.started()
  player.wait(5)
  player.press(each("p", "q", "\x1b"))
  player.press("f")
  player.wait(10)
  expect player.screen().contains("Paused") and not player.session.has_quit()
  player.press("p")
  player.wait(1)
  expect player.app.climb.ticks == 6 and player.app.climb.fish.burst is none
}

test "Esc pauses even if a stroke follows it at once" {
  var player = Player.started()
  player.press("\x1bd")
  expect player.screen().contains("Paused")
}

test "a key that pauses does so whichever key comes just before or after it" {
  pause = each("p", "q", "\x1b")
  other = each(arrows + "wasdfgzWASDFGZx".char_list().map(char => "{char}"))
  var player = Player.started()
  player.wait(1)
  player.press(each("{pause}{other}", "{other}{pause}"))
  player.wait(1)
  expect player.screen().contains("Paused") and player.app.climb.ticks == 1
}

// These would undo a pause, or end the run, if they were taken as a second key.
test "what arrives along with Esc does nothing but pause" {
  var player = Player.started()
  player.wait(1)
  player.press("\x1b" + each(" ", "\r", "p", "q", "r", "\x1b"))
  player.wait(1)
  expect player.screen().contains("Paused") and player.app.climb.ticks == 1
  expect not player.session.has_quit()
}

test "Q quits from the title, a pause and the report" {
  var player = Player.at(each(Screen.title, Screen.paused, Screen.report))
  player.press("q")
  expect player.session.has_quit()
}

test "R starts over from a pause, and the guide stays as the player left it" {
  var player = Player.started()
  player.press("g")
  player.wait(5)
  player.press("pr")
  expect player.app.screen is :playing and player.app.seed == 1 and player.app.climb.ticks == 0
  expect not player.app.shows_guide
  player.press("g")
  expect player.app.shows_guide
}

test "a whole run, played by its keys, keeps the fish in view and ends in the report" {
  set_time_limit(120s)
  var player = Player.started(), is_backing_off = false
  player.session.resize(each((80, 24), (128, 44)))
  while player.app.screen is :playing {
    screen = player.screen()
    expect screen.contains("°") and not screen.contains("…")
    player.press(key_to_press(player.app.climb, screen, edit is_backing_off))
    for _ in 0..3 { player.app.tick() }  // Drawing every tick would be slow.
  }

  expect player.screen().contains("She reached the lake") and player.screen().count("% over") == 8
}

test "random keys and resizes never hide the fish or a notice while the clock runs" (seed: Int) {
  var player = Player.started(), rng = random.new(seed)
  for _ in 0..25 {
    if rng.chance(0.2) {
      player.session.resize((rng.between(78, 100), rng.between(23, 30)))
      player.press("\r")
    }

    player.press(["d", "d", "d", "f", "f", " ", "w", "a", "s"][rng.below(9)])
    for _ in 0..rng.below(30) { player.app.tick() }
    screen = player.screen()
    if player.app.screen is :playing {
      expect screen.contains("°")
      expect (screen.contains("harder jets") or screen.contains("softer jets"))
        == (player.app.climb.station.notice() is not none)
    }
  }
}

test "a run survives R, Enter and Space on a screen that's too small" {
  var player = Player.started()
  player.wait(60)
  fat = player.app.climb.body.fat
  player.resize((60, 20))
  for key in ["r", "\r", " "] { player.press(key) }
  player.resize((80, 24))
  expect player.screen().contains("Paused")
  player.press("\r")
  expect player.screen().contains("0:03") and player.app.climb.body.fat == fat
  expect player.app.climb.ticks == 60 and player.app.climb.fish.burst is none
}

test "the report survives Enter and R on a screen that's too small, and Q still quits" {
  var player = Player.started()
  player.starve()
  closing = player.screen()
  player.resize((60, 20))
  for key in ["\r", "r"] { player.press(key) }
  player.resize((80, 24))
  expect player.screen() == closing
  player.resize((60, 20))
  expect not player.session.has_quit()
  player.press("q")
  expect player.session.has_quit()
}

const keys_but_q: List<Text> =
  arrows + "\r \x1bprglfwasdzPRGLZx\t".char_list().map(char => "{char}") + ["\x1bq", "\x1br"]

// The keys may arrive along with the resize, before the game has drawn anything at that size.
test "no keys on a screen that's too small change anything, then or later" (seed: Int) {
  var rng = random.new(seed)
  var player = Player.at(Screen.all[rng.below(4)]), untouched = copy player.app
  untouched.pause()
  player.session.resize([(79, 24), (80, 23), (200, 5), (1, 1), (0, 0)][rng.below(5)])
  for _ in 0..rng.between(1, 12) {
    if rng.chance(0.5) {
      _ = player.screen()
      player.wait(1)
    }

    player.session.send_keys(keys_but_q[rng.below(keys_but_q.size)])
  }

  _ = player.screen()
  player.wait(1)
  player.resize((80, 24))
  player.wait(3)
  (app, run) = (player.app, untouched.climb)
  expect app.screen == untouched.screen and app.seed == 1 and app.shows_guide
  expect not app.shows_scorecard
  expect app.climb.ladder() == original
  expect app.climb.ticks == run.ticks and app.climb.fish == run.fish and app.climb.body == run.body
  expect not player.session.has_quit()
}

test "Q quits at once from a screen that's too small, whatever it hides" {
  var player = Player.at(each(Screen.all))
  player.session.resize(each((79, 24), (80, 23), (1, 1), (0, 0)))
  player.press(each("q", "Q"))
  expect player.session.has_quit()
}

test "a key that's typed before the first frame still counts" {
  var player = Player.new()
  player.press("\r")
  expect player.app.screen is :playing
}

test "the largest ladder and seed show whole on the title, pause and closing screens" {
  var player = Player.on_title(4_294_967_295, 4_294_967_295)
  expect player.numbers() == (4_294_967_295, 4_294_967_295)
  expect player.screen().contains("warning of every change.")
  player.press("\rp")
  expect player.app.screen is :paused and player.numbers() == (4_294_967_295, 4_294_967_295)
  player.press("\r")
  player.starve()
  expect player.numbers() == (4_294_967_295, 4_294_967_295)
  expect player.screen().contains("Left over")
  player.press("\t")
  expect player.numbers() == (4_294_967_295, 4_294_967_295)
  expect player.screen().contains("Total") and player.screen().contains("Q quit")
}

test "L picks a ladder on the title screen, which then lasts through pauses, R and Enter" {
  var player = Player.on_title(0, 7)
  player.press(each("l", "L"))
  (number, seed) = player.numbers()
  expect player.app.screen is :title and seed == 7 and 1 <= number <= 999_999

  player.press("\r")
  player.wait(5)
  for (before, screen) in [("", Screen.playing), ("p", Screen.paused)] {
    player.press(before)
    (shown, fish) = (player.screen(), player.app.climb.fish)
    player.press("l")
    expect player.app.screen == screen and player.screen() == shown
    expect player.app.climb.fish == fish and player.app.climb.ticks == 5
  }

  player.press("rp")
  expect player.numbers() == (number, 7) and player.app.climb.ticks == 0
  player.press("\r")
  player.starve()
  Random.below.answer_next(77)
  player.press("\r")
  expect player.app.screen is :playing
  player.press("p")
  expect player.numbers() == (number, 77)
}

test "L on the closing screen starts a run on another ladder, with a new seed" {
  var player = Player.on_title(12, 7)
  player.press("\rg")
  player.starve()
  Random.below.answer_next(4)
  Random.below.answer_next(77)
  player.press("l")
  expect player.app.screen is :playing and player.app.climb.ticks == 0
  expect player.screen().contains(ladders.numbered(5).pools[0].title) and not player.app.shows_guide
  player.press("p")
  expect player.numbers() == (5, 77)
}

test "L can pick any ladder from 1 to 999,999 but the one that's being left" {
  (leaving, drawn, picked) = each(
    (0, 0, 1),
    (0, 999_998, 999_999),
    (1, 0, 2),
    (12, 10, 11),
    (12, 11, 13),
    (12, 999_997, 999_999),
    (999_999, 999_997, 999_998),
    (1_000_000, 999_998, 999_999),
  )
  Random.below.answer_next(drawn)
  expect another_ladder(ladders.numbered(u32(leaving))).number == picked
}

test "the row of keys and the help tell of Z, and show whole at 80 by 24" {
  expect Player.at(:playing).screen().lines()[23].trim()
    == "←↑↓→ swim   Space leap   F sprint   Z skip rest   G guide   P pause and help"

  var player = Player.at(each(Screen.title, Screen.paused))
  screen = player.screen()
  for words in [
    "UP THE FISH LADDER",
    "Arrows, WASD  Swim.",
    "Space         Leap.",
    "F             Sprint ahead",
    "Z             Skip a rest. It never skips a warning from the station.",
    "G             Hide the guide, which turns to ●●● when a leap would clear.",
    "She pays for speed through the water",
    "five seconds' warning of every change.",
    "Q quit",
  ] {
    expect screen.contains(words)
  }
}
