// The closing screen's first page: a map of where the fat went, and what she spent it on.
import extra/tui { Color, Frame, Style }
import ./body { Activity, Body }
import ./climb { Climb, map_columns, map_rows }
import ./gauges
import ./ladder
import ./score
import ./theme { faint, strong, styled }

const map_left = 4
const map_top = 3
const pool_width = map_columns + 1

// The map's lowest pool ends just above this row.
const map_bottom = map_top + ladder.pool_count + map_rows - 1

// A square's shade shows that at least this many thousandths of a full fish's fat went there. The
// scale is fixed, so that two runs' maps can be compared.
table Heat  | from: Size | glyph: Str | color: Color {
  untouched | 0          | "·"        | theme.no_heat
  low       | 0          | "░"        | theme.low_heat
  medium    | 4          | "▒"        | theme.medium_heat
  high      | 10         | "▓"        | theme.high_heat
  highest   | 25         | "█"        | theme.highest_heat
}

fn heat_of(fat: Size) -> Heat {
  if fat == 0 { return :untouched }
  Heat.all.last_where(heat => fat * 1000 >= heat.from * body.full_fat) else panic("low is from 0")
}

pub fn draw(edit frame: Frame, climb: Climb) {
  draw_map(edit frame, climb)
  draw_activities(edit frame, climb.body)
}

fn draw_map(edit frame: Frame, climb: Climb) {
  frame.put(map_left, map_top + 1, "Where her fat went", strong)
  var legend: List<tui.Run> = [styled("little ", faint)]
  for heat in Heat.all[1..] {
    legend.push(styled(heat.glyph.repeat(2), Style { color: heat.color }))
  }

  frame.put_row(map_left, map_top + 2, legend + [styled(" much", faint)])

  shares = score.percentages(score.fat_by_pool(climb.body) + [climb.body.fat])
  for pool in 0..ladder.pool_count {
    (left, top) = (map_left + pool * pool_width, map_bottom - map_rows - pool)
    frame.put(left, top - 1, "{pool + 1}", faint)
    draw_pool(edit frame, climb.body, pool, left, top)
    route = if climb.routes.get(pool) is some(taken) { taken.name } else { "" }
    frame.put_row(left, top + map_rows, [styled("{shares[pool]}% ", strong), styled(route, faint)])
  }
}

fn draw_pool(edit frame: Frame, fish_body: Body, pool: Int, left: Int, top: Int) {
  for at, fat in score.fat_by_square(fish_body, pool) {
    heat = heat_of(fat)
    style = Style { color: heat.color, background: theme.slack_water }
    frame.put(left + at % map_columns, top + at / map_columns, heat.glyph, style)
  }

  for row in -1..map_rows - 1 { frame.put(left + map_columns, top + row, "│", faint) }
}

fn draw_activities(edit frame: Frame, fish_body: Body) {
  amounts = score.fat_by_activity(fish_body) + [fish_body.fat]
  for at, share in score.percentages(amounts) {
    (label, color) = if Activity.all.get(at) is some(activity) {
      (activity.label, theme.spent)
    } else {
      ("Left over", theme.salmon)
    }

    frame.put_row(
      map_left,
      map_bottom + 2 + at,
      [styled(label.pad_end(14) + "{share}% ".pad_start(5))]
        + gauges.bar(amounts[at], body.full_fat, 50, color),
    )
  }
}
