import ./climb { Route }
import ./closing
import ./helpers { recorded }
import ./ladders { original }
import ./par
import ./pilot

// The whole closing screen, with its headline.
fn page_of(climb: Climb, par_climb: Climb) -> Text {
  var frame = Frame.new(closing.size)
  closing.draw(edit frame, climb, par_climb, :scorecard)
  frame.text()
}

// The eight pools' rows and the totals, with one space between words.
fn rows_of(climb: Climb, par_climb: Climb) -> List<Text> {
  page_of(climb, par_climb).lines()[5..14].map(line => line.words().list().join(" "))
}

test "a fish that pressed nothing lost every egg in Tailrace, and no row is marked" {
  var climb = Climb.new(original, 7)
  pilot.wait_until(edit climb, _ => false)
  expect page_of(climb, par.play(original, 7)).trim_end() == """
        Her fat ran out after 10:25, and she lays no eggs.
        Rest in the dark water, and don't linger in a jet.
        Par is 3,737 eggs, so she's 3,737 behind par.

        Pool                 Wall  Calm jet   You    Cost   Par    Cost  Difference
        1 Tailrace          60 cm   1.1 m/s   -     5,000   over    100           -
        2 Alder Pool        60 cm   1.7 m/s   -         -   over    141           -
        3 High Sill         80 cm   1.1 m/s   -         -   over    145           -
        4 The Flume         60 cm   1.9 m/s   -         -   over    165           -
        5 Dam Corner       100 cm   1.2 m/s   -         -   over    142           -
        6 Counting Window   60 cm   1.8 m/s   -         -   over    171           -
        7 The Cauldron      80 cm   1.5 m/s   -         -   over    155           -
        8 Top Gate         100 cm   1.6 m/s   -         -   over    244           -
        Total                                       5,000         1,263      +3,737

        Costs are in eggs, and a plus means more than par paid.
    """
}

fn number_in(word: Str) -> Int { word.replace(",", "").to_int() else panic("{word}") }

test "each row is true of both runs, and they add up to the totals" (
  number: u32,
  seed: u32,
  routes: [Route; 8],
) {
  on = ladders.numbered(number)
  (climb, par_climb) = (pilot.play_by(seed, routes, on), par.play(on, seed))
  rows = rows_of(climb, par_climb)
  var mine = List<Int>(), hers = List<Int>(), differences = List<Int>()
  for at, pool in on.pools {
    cells = rows[at].trim_prefix("→ ").strip_prefix(
      "{at + 1} {pool.title} {pool.wall_height / 10} cm {(F64(pool.jet) / 50.0).to_fixed(1)} m/s "
    ) else panic("{rows[at]}")
    [my_route, my_cost, her_route, her_cost, difference] =
      cells.words().list() else panic("{cells}")
    expect my_route == routes[at].name and her_route == par_climb.routes[at].name
    expect (number_in(my_cost) * 25 - recorded(climb, it => it.pool == at)).abs() < 25
    expect (number_in(her_cost) * 25 - recorded(par_climb, it => it.pool == at)).abs() < 25
    expect number_in(difference) == number_in(my_cost) - number_in(her_cost)
    mine.push(number_in(my_cost))
    hers.push(number_in(her_cost))
    differences.push(number_in(difference))
  }

  expect mine.sum() == 5000 - climb.eggs() and hers.sum() == 5000 - par_climb.eggs()
  expect rows[8].words().list()[1..].map(number_in) == [mine.sum(), hers.sum(), differences.sum()]
  most = differences.max() else 0
  expect rows.count(row => row.contains("→")) == 1
  expect rows.find_where(row => row.starts_with("→")) == differences.find(most)
}

test "no row is marked for a fish that lost nowhere" {
  rows = rows_of(par.play(original, 7), pilot.play(7, :under))
  expect rows.all(row => not row.contains("→") and not row.contains("+") and row.contains(" -"))
}
