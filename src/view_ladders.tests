// Picking a ladder, and seeing its number.
import ./ladders
import ./player { Player, ScreenName, screen_name }

test "the largest ladder and seed show whole on the title, pause and closing screens" {
  var player = Player.on_title(4_294_967_295, 4_294_967_295)
  expect player.numbers() == (4_294_967_295, 4_294_967_295)
  expect player.screen().contains("warning of every change.")
  player.press("\rp")
  expect player.app.screen is :paused and player.numbers() == (4_294_967_295, 4_294_967_295)
  player.press("\r")
  player.starve()
  expect player.numbers() == (4_294_967_295, 4_294_967_295)
  expect player.screen().contains("Left over")
  player.press("\t")
  expect player.numbers() == (4_294_967_295, 4_294_967_295)
  expect player.screen().contains("Total") and player.screen().contains("Q quit")
}

test "L picks a ladder on the title screen, which then lasts through pauses, R and Enter" {
  var player = Player.on_title(0, 7)
  player.press(each("l", "L"))
  (number, seed) = player.numbers()
  expect player.app.screen is :title and seed == 7 and 1 <= number <= 999_999

  player.press("\r")
  player.wait(5)
  for (before, screen) in [("", ScreenName.playing), ("p", ScreenName.paused)] {
    player.press(before)
    (shown, fish) = (player.screen(), player.app.climb.fish)
    player.press("l")
    expect screen_name(player.app) == screen and player.screen() == shown
    expect player.app.climb.fish == fish and player.app.climb.ticks == 5
  }

  player.press("rp")
  expect player.numbers() == (number, 7) and player.app.climb.ticks == 0
  player.press("\r")
  player.starve()
  Random.below.answer_next(77)
  player.press("\r")
  expect player.app.screen is :playing
  player.press("p")
  expect player.numbers() == (number, 77)
}

test "L on the closing screen starts a run on another ladder, with a new seed" {
  var player = Player.on_title(12, 7)
  player.press("\rg")
  player.starve()
  Random.below.answer_next(4)
  Random.below.answer_next(77)
  player.press("l")
  expect player.app.screen is :playing and player.app.climb.ticks == 0
  expect player.screen().contains(ladders.numbered(5).pools[0].title) and not player.app.shows_guide
  player.press("p")
  expect player.numbers() == (5, 77)
}
