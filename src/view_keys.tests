// The keys that start, steer, pause and quit a run.
import ./player { Player, ScreenName, arrows }

test "nothing happens until the player starts" {
  var player = Player.new()
  player.wait(10)
  expect player.screen().contains("UP THE FISH LADDER") and player.app.climb.ticks == 0
}

test "R, G, F and Esc do nothing on the title screen, and Space or P starts without a leap" {
  var player = Player.on_title(0, 7), plain = Player.started(0, 7)
  title = player.screen()
  for key in ["r", "g", "f", "\x1b"] {
    player.press(key)
    expect player.screen() == title and not player.session.has_quit()
  }

  player.press(each(" ", "p"))
  expect player.app.screen is :playing and player.app.shows_guide
  expect player.app.climb.fish.burst is none and player.screen() == plain.screen()
}

test "a key that's typed before the first frame still counts" {
  var player = Player.new()
  player.press("\r")
  expect player.app.screen is :playing
}

// A stroke is 280 mm, and going upstream the edge of the eddy adds one more.
test "the arrows and WASD steer" {
  (keys, x, y) = each(
    ("d", 281, 0),
    ("D", 281, 0),
    ("\x1b[C", 281, 0),
    ("a", -280, 0),
    ("\x1b[D", -280, 0),
    ("w", 0, 200),
    ("\x1b[A", 0, 200),
    ("s", 0, -200),
    ("\x1b[B", 0, -200),
  )
  var player = Player.started()
  from = player.app.climb.fish.position
  player.press(keys)
  player.wait(10)
  moved = player.app.climb.fish.position.minus(from)
  expect (moved.x, moved.y) == (x, y)
}

test "F sprints and Space leaps" {
  var player = Player.started()
  player.press("f")
  expect player.app.climb.fish.burst == :sprint
  player.press(" ")
  expect player.app.climb.fish.burst == :leap
}

test "a pause stops the run, and takes it up where it was" {
  var player = Player.started()
  player.wait(5)
  player.press(each("p", "q", "\x1b"))
  player.press("f")
  player.wait(10)
  expect player.screen().contains("Paused") and not player.session.has_quit()
  player.press("p")
  player.wait(1)
  expect player.app.climb.ticks == 6 and player.app.climb.fish.burst is none
}

test "G and Esc do nothing in a pause, Space goes on without a leap, and R and Enter do nothing" {
  var player = Player.started(0, 7)
  for tick in 0..60 {
    if 1 <= tick <= 54 { player.press("d") }
    player.wait(1)
  }

  (playing, fish) = (player.screen(), player.app.climb.fish)
  expect playing.contains("●") or playing.contains("×")
  player.press("p")
  paused = player.screen()
  for key in ["g", "\x1b"] {
    player.press(key)
    expect paused.contains("Paused") and player.screen() == paused
  }

  for key in [" ", "r", "\r"] {
    player.press(key)
    expect player.screen() == playing
    expect player.app.climb.ticks == 60 and player.app.climb.fish == fish
  }
}

test "a key that pauses does so whichever key comes just before or after it" {
  pause = each("p", "q", "\x1b")
  other = each(arrows + "wasdfgzWASDFGZx".char_list().map(char => "{char}"))
  var player = Player.started()
  player.wait(1)
  player.press(each("{pause}{other}", "{other}{pause}"))
  player.wait(1)
  expect player.screen().contains("Paused") and player.app.climb.ticks == 1
}

// These would undo a pause, or end the run, if they were taken as a second key.
test "what arrives along with Esc does nothing but pause" {
  var player = Player.started()
  player.wait(1)
  player.press("\x1b" + each(" ", "\r", "p", "q", "r", "\x1b"))
  player.wait(1)
  expect player.screen().contains("Paused") and player.app.climb.ticks == 1
  expect not player.session.has_quit()
}

test "R starts over from a pause, and the guide stays as the player left it" {
  var player = Player.started()
  player.press("g")
  player.wait(5)
  player.press("pr")
  expect player.app.screen is :playing and player.app.seed == 1 and player.app.climb.ticks == 0
  expect not player.app.shows_guide
  player.press("g")
  expect player.app.shows_guide
}

test "Q quits from the title, a pause and the closing screen" {
  var player = Player.at(each(ScreenName.title, ScreenName.paused, ScreenName.closing))
  player.press("q")
  expect player.session.has_quit()
}
