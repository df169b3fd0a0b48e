// A screen that's too small to play on.
import random
import ./ladders { original }
import ./player { Player, ScreenName, arrows, screen_name }

const keys_but_q: List<Text> =
  arrows + "\r \x1bprglfwasdzPRGLZx\t".char_list().map(char => "{char}") + ["\x1bq", "\x1br"]

test "a screen that's too small says so, and shows nothing else" {
  var player = Player.on_title(0, 7)
  player.resize((79, 24))
  expect player.screen().trim() == "This game needs 80 columns and 24 rows. Press Q to quit."
}

test "the game waits while the screen is too small" {
  var player = Player.started()
  player.session.resize(each((79, 24), (80, 23), (1, 1)))
  _ = player.screen()  // The real loop redraws at a resize, too.
  player.wait(10)
  expect player.app.climb.ticks == 0
  player.session.resize((200, 60))
  expect player.screen().contains("Paused")
  player.press("\r")
  player.wait(10)
  expect player.app.climb.ticks == 10
}

test "a run survives R, Enter and Space on a screen that's too small" {
  var player = Player.started()
  player.wait(60)
  fat = player.app.climb.body.fat
  player.resize((60, 20))
  for key in ["r", "\r", " "] { player.press(key) }
  player.resize((80, 24))
  expect player.screen().contains("Paused")
  player.press("\r")
  expect player.screen().contains("0:03") and player.app.climb.body.fat == fat
  expect player.app.climb.ticks == 60 and player.app.climb.fish.burst is none
}

test "the closing screen survives Enter and R on a screen that's too small, and Q still quits" {
  var player = Player.started()
  player.starve()
  closing = player.screen()
  player.resize((60, 20))
  for key in ["\r", "r"] { player.press(key) }
  player.resize((80, 24))
  expect player.screen() == closing
  player.resize((60, 20))
  expect not player.session.has_quit()
  player.press("q")
  expect player.session.has_quit()
}

// The keys may arrive along with the resize, before the game has drawn anything at that size.
test "no keys on a screen that's too small change anything, then or later" (seed: Int) {
  var rng = random.new(seed)
  var player = Player.at(ScreenName.all[rng.below(4)]), untouched = copy player.app
  untouched.pause()
  player.session.resize([(79, 24), (80, 23), (200, 5), (1, 1), (0, 0)][rng.below(5)])
  for _ in 0..rng.between(1, 12) {
    if rng.chance(0.5) {
      _ = player.screen()
      player.wait(1)
    }

    player.session.send_keys(keys_but_q[rng.below(keys_but_q.size)])
  }

  _ = player.screen()
  player.wait(1)
  player.resize((80, 24))
  player.wait(3)
  (app, climb) = (player.app, untouched.climb)
  expect screen_name(app) == screen_name(untouched) and app.seed == 1 and app.shows_guide
  expect app.screen is not :closing(_, :scorecard)
  expect app.climb.ladder() == original
  expect app.climb.ticks == climb.ticks
    and app.climb.fish == climb.fish
    and app.climb.body == climb.body
  expect not player.session.has_quit()
}

test "Q quits at once from a screen that's too small, whatever it hides" {
  var player = Player.at(each(ScreenName.all))
  player.session.resize(each((79, 24), (80, 23), (1, 1), (0, 0)))
  player.press(each("q", "Q"))
  expect player.session.has_quit()
}
