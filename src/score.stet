// What each pool cost in eggs, and how that compares with par.
import ./body
import ./climb { Climb, Route }
import ./ladder { pool_count }

const fat_per_egg = body.full_fat / body.max_eggs

// How a fish did in one pool. There's no route unless its wall is behind her, and no cost if she
// never entered it.
pub data Leg { route: Route?, cost: Size? }

pub fn legs(climb: Climb) -> List<Leg> {
  claim result.size == pool_count

  // Every egg that she doesn't lay is put down to some pool.
  claim if climb.ending() is not none { total_cost(result) == 5000 - climb.eggs() }

  // A pool costs the fat that's recorded there, rounded up or down to whole eggs.
  claim every pool in 0..pool_count {
    fat = fat_by_pool(climb.body)[pool]
    result[pool].route == climb.routes.get(pool)
      and if result[pool].cost is some(eggs) {
        fat > 0 and (eggs * 25 - fat).abs() < 25
      } else {
        fat == 0
      }
  }

  fats = fat_by_pool(climb.body)
  costs = in_eggs(fats)
  List.filled_by(pool_count, pool => Leg {
    route: climb.routes.get(pool),
    cost: if fats[pool] > 0 { costs[pool] } else { none },
  })
}

pub fn total_cost(run: [Leg]) -> Int { run.sum(leg => leg.cost else 0) }

pub fn fat_by_pool(fish_body: body.Body) -> List<Size> {
  claim result.size == pool_count and result.sum() + fish_body.fat == body.full_fat

  var fats: List<Size> = List.filled(pool_count, 0)
  (expenses, amounts) = (fish_body.burned.keys(), fish_body.burned.values())
  for at, fat in amounts { fats[expenses[at].pool] += fat }

  fats
}

// The fat that's left rounds up to whole eggs, so what was burned rounds down in all. The amounts
// with the largest fractions are rounded up to make that total.
fn in_eggs(fats: [Size]) -> List<Size> {
  claim result.size == fats.size and result.sum() == fats.sum() / fat_per_egg
  claim every at in 0..fats.size { (result[at] * fat_per_egg - fats[at]).abs() < fat_per_egg }

  var eggs: List<Size> = fats.map(fat => fat / fat_per_egg)
  for _ in eggs.sum()..fats.sum() / fat_per_egg {
    owed = List.filled_by(fats.size, at => fats[at] - eggs[at] * fat_per_egg)
    eggs[owed.find_max_by(it => it) else panic("some fat was burned")] += 1
  }

  eggs
}

// How many more eggs a pool cost her than it cost par, if both have left its wall behind.
pub fn loss(my_leg: Leg, par_leg: Leg) -> Int? {
  if my_leg.route is none or par_leg.route is none { return none }
  (try my_leg.cost) - (try par_leg.cost)
}

// The pool where she lost most, if she lost anywhere.
pub fn worst_pool(losses: [Int?]) -> Int? {
  claim (result is none) == losses.all(lost => (lost else 0) <= 0)
  claim if result is some(worst) {
    losses[worst] is some(most) and every pool in 0..losses.size {
      if losses[pool] is some(lost) {
        if pool < worst { lost < most } else { lost <= most }
      }
    }
  }

  worst = try losses.find_max_by(lost => lost else 0)
  if (losses[worst] else 0) > 0 { worst } else { none }
}
