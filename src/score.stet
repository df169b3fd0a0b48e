// The closing screen's sums: where the fat went, in percentages and in eggs, and how that compares
// with par.
import ./body { Activity, Body }
import ./climb { Climb, Route, map_columns, map_rows }
import ./ladder { pool_count }

const fat_per_egg = body.full_fat / body.max_eggs
const fat_per_percent = body.full_fat / 100

pub fn fat_by_pool(fish_body: Body) -> List<Size> {
  claim result.size == pool_count and result.sum() + fish_body.fat == body.full_fat

  var fats: List<Size> = List.filled(pool_count, 0)
  (expenses, amounts) = (fish_body.burned.keys(), fish_body.burned.values())
  for at, fat in amounts { fats[expenses[at].pool] += fat }

  fats
}

// In the order of `Activity.all`.
pub fn fat_by_activity(fish_body: Body) -> List<Size> {
  var fats: List<Size> = List.filled(Activity.all.size, 0)
  for expense, fat in fish_body.burned { fats[Int(expense.activity)] += fat }
  fats
}

// The squares of one pool's map, a row at a time.
pub fn fat_by_square(fish_body: Body, pool: Int) -> List<Size> {
  var fats: List<Size> = List.filled(map_rows * map_columns, 0)
  for expense, fat in fish_body.burned {
    if expense.pool == pool { fats[expense.row * map_columns + expense.column] += fat }
  }

  fats
}

// Whole percentages of all her fat. The last amount is the fat that's left, which is rounded to the
// nearest. The others share the rest of the 100.
pub fn percentages(amounts: [Size]) -> List<Size> {
  require amounts.sum() == body.full_fat
  claim result.size == amounts.size and result.sum() == 100

  // What burned more never gets a smaller share.
  claim every more in 0..amounts.size - 1 {
    every less in 0..amounts.size - 1 {
      if amounts[more] > amounts[less] { result[more] >= result[less] }
    }
  }

  burned = amounts[..amounts.size - 1]
  left_over = (amounts[burned.size] + fat_per_percent / 2) / fat_per_percent
  round_to_total(burned, fat_per_percent, 100 - left_over) + [left_over]
}

// The fat that's left rounds up to whole eggs, so what was burned rounds down in all.
fn in_eggs(fats: [Size]) -> List<Size> {
  claim result.size == fats.size and result.sum() == fats.sum() / fat_per_egg
  claim every at in 0..fats.size { (result[at] * fat_per_egg - fats[at]).abs() < fat_per_egg }

  round_to_total(fats, fat_per_egg, fats.sum() / fat_per_egg)
}

// Each amount in whole units. They're rounded down, and then those with the largest fractions are
// rounded up until they come to `total`. The first wins a tie.
fn round_to_total(fats: [Size], fat_per_unit: Size, total: Int) -> List<Size> {
  proved require fat_per_unit > 0, (total * fat_per_unit - fats.sum()).abs() < fat_per_unit
  claim result.size == fats.size and result.sum() == total
  claim every at in 0..fats.size { (result[at] * fat_per_unit - fats[at]).abs() < fat_per_unit }
  claim every more in 0..fats.size {
    every less in 0..fats.size {
      if fats[more] > fats[less] { result[more] >= result[less] }
    }
  }

  var units: List<Size> = fats.map(fat => fat / fat_per_unit)
  for given in units.sum()..total {
    invariant units.size == fats.size and units.sum() == given
    invariant every at in 0..fats.size {
      (units[at] * fat_per_unit - fats[at]).abs() < fat_per_unit
    }

    owed = List.filled_by(fats.size, at => fats[at] - units[at] * fat_per_unit)
    prove owed.sum() == fats.sum() - given * fat_per_unit
    prove owed.sum() > 0  // So the one that's owed most has yet to be rounded up.
    units[owed.find_max_by(it => it) else panic("some fat was burned")] += 1
  }

  units
}

// How a fish did in one pool. There's no route unless its wall is behind her, and no cost if she
// never entered it.
pub data Leg { route: Route?, cost: Size? }

pub fn legs(climb: Climb) -> List<Leg> {
  claim result.size == pool_count

  // Every egg that she doesn't lay is put down to some pool.
  claim if climb.ending() is not none { total_cost(result) == 5000 - climb.eggs() }

  // A pool costs the fat that's recorded there, rounded up or down to whole eggs.
  claim every pool in 0..pool_count {
    fat = fat_by_pool(climb.body)[pool]
    result[pool].route == climb.routes.get(pool)
      and if result[pool].cost is some(eggs) {
        fat > 0 and (eggs * 25 - fat).abs() < 25
      } else {
        fat == 0
      }
  }

  fats = fat_by_pool(climb.body)
  costs = in_eggs(fats)
  List.filled_by(pool_count, pool => Leg {
    route: climb.routes.get(pool),
    cost: if fats[pool] > 0 { costs[pool] } else { none },
  })
}

pub fn total_cost(card: [Leg]) -> Int { card.sum(leg => leg.cost else 0) }

// How many more eggs a pool cost her than it cost par, if both have left its wall behind.
pub fn loss(my_leg: Leg, par_leg: Leg) -> Int? {
  if my_leg.route is none or par_leg.route is none { return none }
  (try my_leg.cost) - (try par_leg.cost)
}

// The pool where she lost most, if she lost anywhere.
pub fn worst_pool(losses: [Int?]) -> Int? {
  claim (result is none) == losses.all(lost => (lost else 0) <= 0)
  claim if result is some(worst) {
    losses[worst] is some(most) and every pool in 0..losses.size {
      if losses[pool] is some(lost) {
        if pool < worst { lost < most } else { lost <= most }
      }
    }
  }

  worst = try losses.find_max_by(lost => lost else 0)
  if (losses[worst] else 0) > 0 { worst } else { none }
}
