import random
import ./climb { Route }
import ./closing
import ./helpers { recorded }
import ./ladders { original }
import ./par
import ./pilot

const par_climb = par.play(original, 7)

// The whole closing screen, with its headline.
fn page_of(climb: Climb) -> Text {
  var frame = Frame.new(closing.size)
  closing.draw(edit frame, climb, par_climb, :map)
  frame.text()
}

// Every number on these lines that's followed by a percent sign.
fn percentages_in(lines: [Str]) -> List<Int> {
  var found = List<Int>()
  for line in lines {
    for word in line.words() {
      if word.strip_suffix("%") is some(digits) { found.push(digits.to_int() else panic("{word}")) }
    }
  }

  found
}

expect heat_of(0) == :untouched and heat_of(1) == :low and heat_of(499) == :low
expect heat_of(500) == :medium and heat_of(1250) == :high and heat_of(body.full_fat) == :highest

test "the pools and the activities each account for all of the fat" {
  route = each(Route.all)
  climb = pilot.play(each(1..4), route)
  text = page_of(climb)
  lines = text.lines()
  by_pool = percentages_in(lines[..=map_bottom])
  by_activity = percentages_in(lines[map_bottom + 1..])
  expect by_pool.size == 8 and by_activity.size == 6 and by_activity.sum() == 100
  expect by_pool.sum() + by_activity[5] == 100
  expect (by_activity[5] * 1250 - climb.body.fat).abs() <= 625
  expect text.contains("{climb.body.fat.ceil_div(25).with_commas()} of her 5,000 eggs")
  expect text.count("% {route.name}") == 8
}

test "a fish that starved where she started has one hot square, and no eggs" {
  var climb = Climb.new(original, 1)
  pilot.wait_until(edit climb, _ => false)
  text = page_of(climb)
  expect text.contains("ran out after 10:25, and she lays no eggs")
  expect text.lines()[map_bottom - 3].starts_with("    ·█······│")
  expect text.contains("little ░░▒▒▓▓██ much")
  expect text.lines()[map_bottom].trim() == "100%"
}

// Where the first pool's top left square is. Each later pool is nine columns on and a row up.
const first_square = (4, 10)

table plain_shade(fat: Size) -> Char {
  0           => '·'
  1..=499     => '░'
  500..=1249  => '▒'
  1250..=3124 => '▓'
  else        => '█'
}

// A share is rounded up or down, so that all of them come to 100.
fn is_share_of(fat: Int, word: Str) -> Bool {
  word == "{fat / 1250}%" or word == "{fat.ceil_div(1250)}%"
}

// Each pair is some fat that was burned, and the share that's shown for it.
fn expect_in_order(shown: [(Int, Int)]) {
  expect shown.sorted().map(((_, share)) => share).is_sorted()
}

fn expect_true_map(climb: Climb) {
  expect_in_order(
    List.filled_by(8, pool => (recorded(climb, it => it.pool == pool), share_of_pool(climb, pool)))
  )

  lines = page_of(climb).lines().map(line => line.pad_end(80).char_list())
  for pool in 0..8 {
    (left, top) = (first_square.0 + 9 * pool, first_square.1 - pool)
    for row in 0..4 {
      for column in 0..8 {
        fat = recorded(climb, it => it.pool == pool and it.row == row and it.column == column)
        expect lines[top + row][left + column] == plain_shade(fat)
      }
    }

    expect "{lines[top - 1][left]}" == "{pool + 1}"
    caption = lines[top + 4][left..].map(char => "{char}").join("")
    (share, route) = caption.trim().cut(' ')
    expect is_share_of(recorded(climb, it => it.pool == pool), share)
    expect route == climb.routes.get(pool)?.name
  }
}

fn expect_true_account(climb: Climb) {
  account = [
    ("Resting", recorded(climb, it => it.activity is :resting)),
    ("Holding still", recorded(climb, it => it.activity is :holding)),
    ("Swimming", recorded(climb, it => it.activity is :swimming)),
    ("Sprinting", recorded(climb, it => it.activity is :sprinting)),
    ("Leaping", recorded(climb, it => it.activity is :leaping)),
    ("Left over", climb.body.fat),
  ]

  text = page_of(climb)
  for row, (label, fat) in account {
    line = text.lines()[16 + row].trim()
    expect line.starts_with(label) and line.words().any(word => is_share_of(fat, word))
    expect line.count("█") == fat.ceil_div(2500)
  }

  shares = percentages_in(text.lines()[16..])
  expect_in_order(List.filled_by(Activity.all.size, row => (account[row].1, shares[row])))
}

test "each square, share and bar shows what a flailing fish burned there" (seed: Int) {
  var climb = Climb.new(original, seed), rng = random.new(seed)
  while climb.ending() is none {
    pilot.flail(edit climb, edit rng)
    climb.tick()
  }

  expect_true_map(climb)
  expect_true_account(climb)
}

test "the map of a run that passed its walls both ways is true" {
  routes: List<Route> = [:under, :over, :under, :over, :over, :over, :over, :under]
  climb = pilot.play_by(each(1..4), routes)
  expect climb.routes == routes
  expect_true_map(climb)
  expect_true_account(climb)

  (eggs, time) = (climb.body.fat.ceil_div(25), gauges.time_text(climb.ticks))
  text = page_of(climb)
  expect text.lines()[0].trim()
    == "She reached the lake in {time}, with {eggs.with_commas()} of her 5,000 eggs left to lay."
  expect text.lines()[1].count("●") == eggs.ceil_div(100)
}

// The percentage under a pool on the map.
fn share_of_pool(climb: Climb, pool: Int) -> Int {
  text = page_of(climb)
  percentages_in([text.lines()[first_square.1 - pool + 4]])[0]
}

test "the pool that cost the most doesn't show a smaller share than another" {
  climb = pilot.play(87, :under)
  expect recorded(climb, it => it.pool == 5) > recorded(climb, it => it.pool == 3)
  expect share_of_pool(climb, 5) >= share_of_pool(climb, 3)
}
