import ./climb { Route }
import ./pilot

fn text_of(climb: Climb) -> Text {
  var frame = Frame.new(size)
  draw(edit frame, climb)
  frame.text()
}

// Every number on these lines that's followed by a percent sign.
fn percentages_in(lines: [Str]) -> List<Int> {
  var found = List<Int>()
  for line in lines {
    for word in line.words() {
      if word.strip_suffix("%") is some(digits) { found.push(digits.to_int() else panic("{word}")) }
    }
  }

  found
}

expect heat_of(0) == :untouched and heat_of(1) == :low and heat_of(499) == :low
expect heat_of(500) == :medium and heat_of(1250) == :high and heat_of(body.full_fat) == :highest
expect percentages([41_666, 41_667, 41_667]) == [33, 34, 33]

test "the pools and the activities each account for all of the fat" {
  route = each(Route.all)
  climb = pilot.play(each(1..4), route)
  text = text_of(climb)
  lines = text.lines()
  by_pool = percentages_in(lines[..=map_bottom])
  by_activity = percentages_in(lines[map_bottom + 1..])
  expect by_pool.size == 8 and by_activity.size == 6 and by_activity.sum() == 100
  expect by_pool.sum() + by_activity[5] == 100
  expect (by_activity[5] * 1250 - climb.body.fat).abs() <= 625
  expect text.contains("{climb.body.fat.ceil_div(25).with_commas()} of her 5,000 eggs")
  expect text.count("% {route.name}") == 8
}

test "a fish that starved where it started has one hot square, and no eggs" {
  var climb = Climb.new(1)
  pilot.wait_until(edit climb, _ => false)
  text = text_of(climb)
  expect text.contains("ran out after 10:25, and she lays no eggs")
  expect text.lines()[map_bottom - 3].starts_with("    ·█······│")
  expect text.lines()[map_bottom].trim() == "100%"
}
