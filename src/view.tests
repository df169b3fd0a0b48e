// What the screen shows before and during a run. The files named view_*.tests have the rest.
import random
import ./helpers { start_of, text_of }
import ./par
import ./player { Player, ScreenName, key_to_press, tick_time }

test "the title page is centered, and the ladder's number stays at the bottom left" {
  (size, title_at) = each(((80, 24), (4, 1)), ((128, 44), (28, 11)))
  var player = Player.on_title(0, 7)
  player.resize(size)
  expect start_of(player.screen(), "UP THE FISH LADDER") == title_at
  expect start_of(player.screen(), "Ladder 0, seed 7") == (2, size.1 - 1)
}

test "each change of the turbines is on the screen for the five seconds before it" {
  var player = Player.started(), shown_for = 0, changes = 0
  while changes < 3 {
    turbines = player.app.climb.station.turbines
    screen = player.screen()
    expect not screen.contains("…")
    shown_for = if screen.contains("SURGE") or screen.contains("EASING") {
      shown_for + 1
    } else {
      0
    }

    player.wait(1)
    if player.app.climb.station.turbines != turbines {
      expect tick_time * shown_for == 5s
      changes += 1
    }
  }
}

test "the screen shows the gauges of the run that's being played" {
  var player = Player.started()
  player.press("f")
  player.wait(145)  // A notice is up by now, whatever the seed.
  (screen, climb) = (player.screen(), player.app.climb)
  lines = screen.lines()
  expect climb.station.notice() is not none
  expect lines[0].trim() == text_of(gauges.place_row(climb)).trim()
  expect lines[1].trim() == text_of(gauges.station_row(climb.station, climb.ticks)).trim()
  expect lines[22].trim() == text_of(gauges.body_row(climb)).trim()
}

table effort_color_at(tick: Int) -> tui.Color {
  0 or 30 => :numbered(114)
  3..=28  => :numbered(203)
  else    => :usual
}

test "the Sprint bar is red under a quarter, and the words after it are colored by her effort" {
  var player = Player.started(0, 7)
  for tick in 0..=30 {
    cells = player.frame()
      .runs()[22]
      .flat_map(piece => List.filled(piece.text.char_count(), piece.style.color))
    (bar, words) = (cells[39], cells[55])  // the first cell of each
    if tick <= 19 {
      expect bar == :numbered(if tick <= 18 { 114 } else { 203 })
    }

    expect words == effort_color_at(tick)
    if tick < 24 { player.press("f") }
    player.wait(1)
  }
}

test "a resting fish flicks her tail every 12 ticks" {
  var player = Player.started(0, 7)
  for tick in 0..=24 {
    expect player.screen().contains(if 12 <= tick <= 23 { "}<(°>" } else { "><(°>" })
    player.wait(1)
  }
}

test "she tilts upward in the run-up to a leap" {
  var player = Player.started(0, 7)
  player.press(" ")
  player.wait(5)
  expect start_of(player.screen(), "(°>") == (14, 11)
    and start_of(player.screen(), "}<") == (12, 12)
}

test "the camera stays still within a pool, and glides to the next" {
  var player = Player.started(0, 7)
  keys = par.keys(ladders.original, 7)
  for tick in 1..=170 {
    before = player.app.camera
    player.play([keys[tick - 1]])
    expect (player.app.camera != before) == (93 <= tick <= 115)
  }

  expect player.screen().contains("Alder Pool")
    and player.app.camera == scene.center_of(ladders.original, 1)
}

test "a whole run, played by its keys, keeps the fish in view and ends on the closing screen" {
  set_time_limit(120s)
  var player = Player.started(), is_backing_off = false
  player.session.resize(each((80, 24), (128, 44)))
  while player.app.screen is :playing {
    screen = player.screen()
    expect screen.contains("°") and not screen.contains("…")
    player.press(key_to_press(player.app.climb, screen, edit is_backing_off))
    for _ in 0..3 { player.app.tick() }  // Drawing every tick would be slow.
  }

  expect player.screen().contains("She reached the lake") and player.screen().count("% over") == 8
}

test "random keys and resizes never hide the fish or a notice while the clock runs" (seed: Int) {
  var player = Player.started(), rng = random.new(seed)
  for _ in 0..25 {
    if rng.chance(0.2) {
      player.session.resize((rng.between(78, 100), rng.between(23, 30)))
      player.press("\r")
    }

    player.press(["d", "d", "d", "f", "f", " ", "w", "a", "s"][rng.below(9)])
    for _ in 0..rng.below(30) { player.app.tick() }
    screen = player.screen()
    if player.app.screen is :playing {
      expect screen.contains("°")
      expect (screen.contains("harder jets") or screen.contains("softer jets"))
        == (player.app.climb.station.notice() is not none)
    }
  }
}

test "the row of keys and the help tell of Z, and show whole at 80 by 24" {
  expect Player.at(:playing).screen().lines()[23].trim()
    == "←↑↓→ swim   Space leap   F sprint   Z skip rest   G guide   P pause and help"

  var player = Player.at(each(ScreenName.title, ScreenName.paused))
  screen = player.screen()
  for words in [
    "UP THE FISH LADDER",
    "Arrows, WASD  Swim.",
    "Space         Leap.",
    "F             Sprint ahead",
    "Z             Skip a rest. It never skips a warning from the station.",
    "G             Hide the guide, which turns to ●●● when a leap would clear.",
    "She pays for speed through the water",
    "five seconds' warning of every change.",
    "Q quit",
  ] {
    expect screen.contains(words)
  }
}

// This is here, and not in view_ladders.tests, because `another_ladder` is private.
test "L can pick any ladder from 1 to 999,999 but the one that's being left" {
  (leaving, drawn, picked) = each(
    (0, 0, 1),
    (0, 999_998, 999_999),
    (1, 0, 2),
    (12, 10, 11),
    (12, 11, 13),
    (12, 999_997, 999_999),
    (999_999, 999_997, 999_998),
    (1_000_000, 999_998, 999_999),
  )
  Random.below.answer_next(drawn)
  expect another_ladder(ladders.numbered(u32(leaving))).number == picked
}
