// The closing screen: par, the two pages and the keys.
import ./ladders { original }
import ./par
import ./player { Player, ScreenName }

test "par's own keys, played tick for tick, are level with par" {
  set_time_limit(120s)
  var player = Player.started(12, 7)
  player.play(par.keys(ladders.numbered(12), 7))
  eggs = player.app.climb.eggs().with_commas()
  expect player.screen().contains("with {eggs} of her 5,000 eggs")
  expect player.screen().contains("Par is {eggs} eggs, so she's level with par.")

  player.press("\t")
  expect player.screen().contains("level with par") and not player.screen().contains("→")
  for cells in player.scorecard() {
    expect cells[..2] == cells[2..4] and not cells.has("-") and cells[4] == "0"
  }
}

test "a fish that starves is behind par by all of par's eggs" {
  var player = Player.started(0, 7)
  player.starve()
  eggs = par.play(original, 7).eggs().with_commas()
  expect player.screen().contains("ran out after 10:25")
  expect player.screen().contains("Par is {eggs} eggs, so she's {eggs} behind par.")
}

test "par is the same after a second try, whose closing screen opens on the map again" {
  set_time_limit(120s)
  var player = Player.started(12, 7), mine = List<Int>(), pars = List<(Text, List<List<Text>>)>()
  for ticks_between in [3, 4] {
    player.follow_guide(ticks_between)
    screen = player.screen()
    expect screen.contains("She reached the lake") and screen.contains("Where her fat went")
    player.press("\t")
    mine.push(player.app.climb.eggs())
    pars.push(
      ("{screen.lines()[2].cut_text(" eggs").0}", player.scorecard().map(cells => copy cells[2..4]))
    )
    player.press("r")
  }

  expect mine[0] != mine[1] and pars[0] == pars[1] and pars[0].0.contains("Par is 3,")
}

test "Tab switches between the map and the scorecard, and does nothing on other screens" {
  screen = each(ScreenName.all)
  var player = Player.at(screen)
  before = player.screen()
  player.press("\t")
  if screen is :closing {
    expect player.scorecard().size == 8 and not player.screen().contains("Where her fat went")
    expect before.contains("Tab scorecard") and player.screen().contains("Tab map")
    player.press("\t")
  }

  expect player.screen() == before
}

test "the closing screen stays up while the player is still pressing the game's keys" {
  var player = Player.started()
  player.starve()
  player.press(" fwasd\x1b[C")
  expect player.screen().contains("Where her fat went") and player.screen().contains("seed 1\n")
}

test "R runs the same turbines again, and Enter draws new ones" {
  (key, seed) = each(("r", 1), ("\r", 77))
  Random.below.answer_next(77)
  var player = Player.started()
  player.starve()
  player.press(key)
  expect player.app.screen is :playing and player.app.seed == seed
  expect player.app.climb.ticks == 0 and player.app.climb.body.fat == 125_000
}

test "the closing screen's other keys work on the scorecard too" {
  (key, numbers) = each(("r", (0, 1)), ("\r", (0, 77)), ("l", (78, 77)))
  var player = Player.at(:closing)
  player.press("\t")
  if key != "r" { Random.below.answer_next(77) }
  if key == "l" { Random.below.answer_next(77) }
  player.press(key)
  expect player.app.screen is :playing
  player.starve()
  expect player.numbers() == numbers and player.screen().contains("Where her fat went")
  player.press("\tq")
  expect player.session.has_quit()
}
