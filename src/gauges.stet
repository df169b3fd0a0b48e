// The rows above and below the picture, which fit in 80 columns.
import extra/tui { Color, Run, Style }
import ./body
import ./climb { Climb }
import ./ladder
import ./station { Notice, Station, ticks_per_second }
import ./theme { faint, strong, styled }

// It's empty only when there's nothing at all.
pub fn bar(amount: Size, full: Size, width: Size, color: Color) -> List<Run> {
  filled = (amount * width).ceil_div(full)
  [
    styled("█".repeat(filled), Style { color }),
    styled("░".repeat(width - filled), Style { color: theme.unlit }),
  ]
}

pub fn speed_text(speed: Int) -> Text { (F64(speed * ticks_per_second) / 1000.0).to_fixed(1) }

pub fn time_text(ticks: Size) -> Text {
  seconds = ticks / ticks_per_second
  "{seconds / 60}:{(seconds % 60).zero_pad(2)}"
}

pub fn place_row(climb: Climb) -> List<Run> {
  var row: List<Run> = [styled(" ")]
  for level in 0..ladder.pool_count {
    color: Color = if level == climb.level() {
      theme.salmon
    } else if level < climb.level() {
      theme.pool_behind
    } else {
      theme.unlit
    }

    row.push(styled(theme.eighths[level + 1], Style { color }))
  }

  pool = climb.ladder().pools.get(climb.level()) else return row + [styled("  The lake", strong)]
  jet = speed_text(pool.jet * climb.station.flow / 100)
  row + [
    styled("  {pool.title}", strong),
    styled(
      "  pool {climb.level() + 1} of {ladder.pool_count}   wall {pool.wall_height / 10} cm   jet {jet} m/s   {time_text(climb.ticks)}",
      faint,
    ),
  ]
}

pub fn station_row(station: Station, ticks: Size) -> List<Run> {
  var row: List<Run> = [styled(" Turbines ")]
  for turbine in 0..2 {
    blade = ["|", "/", "-", "\\"][ticks / 2 % 4]
    row.push(
      if turbine < station.turbines {
        styled("({blade})", Style { color: theme.surge })
      } else {
        styled("( )", faint)
      }
    )
  }

  row.push(styled("  flow {station.flow}%  "))
  if station.notice() is some(notice) { row.push(announcement(notice, station.turbines)) }
  row
}

fn announcement(notice: Notice, running: station.Turbines) -> Run {
  seconds = notice.ticks_left.ceil_div(ticks_per_second)
  change = "to {station.flow_with(notice.turbines)}% in {seconds} s"
  style = Style { bold: true, reverse: true }
  if notice.turbines > running {
    styled(" ▲ SURGE {change}: higher leaps, harder jets ", Style { ..style, color: theme.surge })
  } else {
    styled(" ▼ EASING {change}: lower leaps, softer jets ", Style { ..style, color: theme.easing })
  }
}

pub fn body_row(climb: Climb) -> List<Run> {
  (fat, strength) = (climb.body.fat, climb.body.strength)
  speed = climb.fish.speed
  effort_color: Color = if speed <= body.resting_speed {
    theme.rested
  } else if speed <= body.sustained_speed {
    :usual
  } else {
    theme.tired
  }

  strength_color = if strength < body.full_strength / 4 { theme.tired } else { theme.rested }
  effort = match climb.fish.flight {
    some(_) => "  In the air"
    none if climb.fish.slowing_from is not none => "  Slowing {speed_text(speed)} m/s"
    none => "  {climb.activity().label} {speed_text(speed)} m/s"
  }

  [styled(" Fat ")]
    + bar(fat, body.full_fat, 14, theme.salmon)
    + [styled("{body.eggs_from(fat).with_commas().pad_start(6)} eggs  Sprint ")]
    + bar(strength, body.full_strength, 14, strength_color)
    + [styled(effort, Style { color: effort_color })]
}

// Each pair is a key and what it does.
pub fn keys_row(keys: [(Str, Str)]) -> List<Run> {
  var row = List<Run>()
  for (key, action) in keys {
    row += [styled(" {key} ", strong), styled("{action}  ", faint)]
  }

  row
}
