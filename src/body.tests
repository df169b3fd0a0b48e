import ./station { ticks_per_second }

const here = Expense { pool: 0, column: 1, row: 2, activity: :swimming }

fn Body.keep_up(edit self, speed: Size?, seconds: Int) {
  for _ in 0..seconds * ticks_per_second { @exert(speed, here) }
}

expect cost(0) == 10 and cost(40) == 26 and cost(160) == 266
expect [15, 16, 60, 61].map(speed => strength_after(500, speed)) == [504, 500, 500, 499]
expect eggs_from(full_fat) == 5000 and eggs_from(62_500) == 2500 and eggs_from(1) == 1

test "a second at full speed uses up the strength, and rest brings it back, but no fat" {
  var body = Body.new()
  body.keep_up(160, 1)
  expect body.strength == 0 and body.fat == full_fat - 20 * 266
  body.keep_up(0, 12)
  expect body.strength == 960
  body.keep_up(0, 1)
  expect body.strength == full_strength and body.fat == full_fat - 20 * 266 - 260 * 10
}

test "steady swimming and flying neither tire nor refresh" {
  var body = Body.new()
  body.keep_up(110, 1)
  body.keep_up(each(resting_speed + 1, sustained_speed, none), 5)
  expect body.strength == 500
}

test "a fish that starves has burned just what she had" {
  var body = Body.new()
  body.keep_up(160, 60)
  expect body.fat == 0 and body.burned.get(here) == full_fat
}
