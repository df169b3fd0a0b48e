// The leap guide, as a player sees it.
import ./helpers { places_of }
import ./player { Player }

test "a player who follows the guide clears the first wall, and G hides it" {
  var player = Player.started()
  while not player.screen().contains("●") {
    expect player.app.climb.ticks < 100
    player.press("d")
    player.wait(1)
  }

  player.press("g")
  expect not player.screen().contains("●")
  player.press(" ")
  player.wait(40)
  expect player.screen().contains("Alder Pool")
}

test "the guide is one cross above her while she's too tired to break the surface" {
  var player = Player.started(0, 6)
  for tick in 0..80 {
    if tick is 0 | 5 | 11 | 15 { player.press("f") }
    if 22 <= tick <= 55 { player.press("a") }
    player.wait(1)
  }

  expect player.reading() == (80, "4,729", "Resting")
  expect player.screen().lines()[10].char_list()[35] is '(' | ')'
  expect places_of(player.frame(), ['×']) == [(36, 8)]
  player.press("g")
  expect places_of(player.frame(), ['×']).is_empty()
  player.press("g")
  expect places_of(player.frame(), ['×']) == [(36, 8)]

  player.wait(20)
  arc = places_of(player.frame(), ['×'])
  expect arc.size == 13 and arc.all(((column, _)) => column != 36)
}
