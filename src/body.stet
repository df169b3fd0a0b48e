// What the fish has to spend: fat, which only falls, and sprint strength, which comes back with
// rest. A speed here is always a speed through the water.

pub const full_fat = 125_000
pub const full_strength = 1000
pub const max_eggs = 5000

// The fish recovers at this speed or less, and tires above `sustained_speed`.
pub const resting_speed = 15
pub const sustained_speed = 60

// The strength that a tick of rest brings back.
const recovery = 4

// The fat that a tick burns even at rest.
const cost_of_living = 10

pub table Activity | label: Str {
  resting          | "Resting"
  holding          | "Holding still"
  swimming         | "Swimming"
  sprinting        | "Sprinting"
  leaping          | "Leaping"
}

// Where some fat went. `column` and `row` are a square of that pool's map.
pub data Expense { pool: Int, column: Int, row: Int, activity: Activity }

pub type Body {
  pub readonly fat: Size,
  pub readonly strength: Size,
  pub readonly burned: Map<Expense, Size>,
}
  claim @fat <= full_fat and @strength <= full_strength

  // All of the fat is either in the fish or on the map.
  claim @fat + @burned.values().sum() == full_fat
  claim every method { @fat <= old @fat }

pub fn Body.new() -> Body {
  claim result.fat == full_fat and result.strength == full_strength

  Body { fat: full_fat, strength: full_strength, burned: Map() }
}

// The fat that a tick at this speed burns.
pub fn cost(speed: Size) -> Size { cost_of_living + speed * speed / 100 }

pub proof fn effort_grows_with_the_square_of_the_speed(speed: Size) {
  claim (cost(speed) - cost(0)) * 100 <= speed * speed < (cost(speed) - cost(0) + 1) * 100
}

pub proof fn faster_never_costs_less(slow: Size, fast: Size) {
  require slow <= fast
  claim 0 < cost(slow) <= cost(fast)
  claim if slow + 10 <= fast { cost(slow) < cost(fast) }
}

// Lives through one tick. `speed` is none in the air, which is neither effort nor rest.
pub fn Body.exert(edit self, speed: Size?, expense: Expense) {
  claim @fat == max(old @fat - cost(speed else 0), 0)
  claim (@burned.get(expense) else 0) == ((old @burned).get(expense) else 0) + old @fat - @fat

  // Strength comes back exactly when the fish rests and has some to regain.
  claim (@strength > old @strength)
    == (speed is some(actual) and actual <= resting_speed and old @strength < full_strength)

  // No burst of speed is free.
  claim if speed is some(actual) and actual > sustained_speed and old @strength > 0 {
    @strength < old @strength
  }

  paid = min(cost(speed else 0), @fat)
  @fat -= paid
  @burned[expense] = (@burned.get(expense) else 0) + paid
  if speed is some(actual) { @strength = strength_after(@strength, actual) }
}

fn strength_after(strength: Size, speed: Size) -> Size {
  if speed <= resting_speed { return min(strength + recovery, full_strength) }
  if speed <= sustained_speed { return strength }
  max(strength - (speed - sustained_speed).ceil_div(2), 0)
}

pub fn eggs_from(fat: Size) -> Size {
  claim (result == 0) == (fat == 0)
  claim if fat <= full_fat { result <= max_eggs }

  // They're in proportion to the fat, rounded up.
  claim (result - 1) * full_fat < fat * 5000 <= result * full_fat

  fat.ceil_div(full_fat / max_eggs)
}

pub proof fn more_fat_never_means_fewer_eggs(less: Size, more: Size) {
  require less <= more
  claim eggs_from(less) <= eggs_from(more)
}
