// The closing screen's second page: what each pool cost the player and par.
import extra/tui { Frame, Style }
import ./climb { Climb }
import ./gauges
import ./score { Leg }
import ./theme { faint, strong }

const left = 2
const top = 4

// The text of one row. `mine` and `par` each have a route and a cost.
data Row {
  is_marked: Bool = false,
  pool: Text,
  wall: Text = "",
  jet: Text = "",
  mine: (Text, Text),
  par: (Text, Text),
  difference: Text,
}

const heading = Row {
  pool: "Pool",
  wall: "Wall",
  jet: "Calm jet",
  mine: ("You", "Cost"),
  par: ("Par", "Cost"),
  difference: "Difference",
}

fn Row.text(self) -> Text {
  "{if @is_marked { "→" } else { " " }} {@pool.pad_end(18)}{@wall.pad_start(7)}{@jet.pad_start(10)}"
    + [@mine, @par].map(((route, cost)) => "   {route.pad_end(5)}{cost.pad_start(6)}").join("")
    + @difference.pad_start(12)
}

fn leg_cells(leg: Leg) -> (Text, Text) {
  ("{leg.route?.name else "-"}", leg.cost.map(eggs => eggs.with_commas()) else "-")
}

fn signed(eggs: Int) -> Text { "{if eggs > 0 { "+" } else { "" }}{eggs.with_commas()}" }

pub fn draw(edit frame: Frame, climb: Climb, par_climb: Climb) {
  (my_legs, par_legs) = (score.legs(climb), score.legs(par_climb))
  losses = List.filled_by(my_legs.size, at => score.loss(my_legs[at], par_legs[at]))
  worst = score.worst_pool(losses)
  marked = Style { color: theme.spent, bold: true }

  frame.put(left, top, heading.text(), faint)
  for at, pool in climb.ladder().pools {
    row = Row {
      is_marked: worst == at,
      pool: "{at + 1} {pool.title}",
      wall: "{pool.wall_height / 10} cm",
      jet: "{gauges.speed_text(pool.jet)} m/s",
      mine: leg_cells(my_legs[at]),
      par: leg_cells(par_legs[at]),
      difference: losses[at].map(signed) else "-",
    }

    frame.put(left, top + 1 + at, row.text(), if row.is_marked { marked } else { Style {} })
  }

  (my_total, par_total) = (score.total_cost(my_legs), score.total_cost(par_legs))
  totals = Row {
    pool: "Total",
    mine: ("", my_total.with_commas()),
    par: ("", par_total.with_commas()),
    difference: signed(my_total - par_total),
  }

  bottom = top + 1 + my_legs.size
  frame.put(left, bottom, totals.text(), strong)
  frame.put(left + 2, bottom + 2, "Costs are in eggs, and a plus means more than par paid.", faint)
  if worst is not none {
    frame.put(left + 2, bottom + 3, "The arrow marks where she lost most to par.", faint)
  }
}
