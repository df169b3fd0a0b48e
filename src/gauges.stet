// The rows above and below the picture, which fit in 80 columns.
import extra/tui { Color, Run, Style }
import ./body
import ./climb { Climb }
import ./ladder
import ./scene
import ./station { Notice, Station, ticks_per_second }

pub const faint = Style { color: :numbered(245) }
pub const strong = Style { bold: true }
pub const amber: Color = :numbered(214)

pub fn run(text: Str, style: Style = Style {}) -> Run { Run { text, style } }

// It's empty only when there's nothing at all.
pub fn bar(amount: Size, full: Size, width: Size, color: Color) -> List<Run> {
  filled = (amount * width).ceil_div(full)
  [
    run("█".repeat(filled), Style { color }),
    run("░".repeat(width - filled), Style { color: :numbered(239) }),
  ]
}

pub fn speed_text(speed: Int) -> Text { (F64(speed * ticks_per_second) / 1000.0).to_fixed(1) }

pub fn time_text(ticks: Size) -> Text {
  seconds = ticks / ticks_per_second
  "{seconds / 60}:{(seconds % 60).zero_pad(2)}"
}

pub fn place_row(climb: Climb) -> List<Run> {
  var row: List<Run> = [run(" ")]
  for level in 0..ladder.pool_count {
    color: Color = if level == climb.level() {
      scene.salmon
    } else if level < climb.level() {
      :numbered(33)
    } else {
      :numbered(239)
    }

    row.push(run(scene.eighths[level + 1], Style { color }))
  }

  pool = climb.ladder().pools.get(climb.level()) else return row + [run("  The lake", strong)]
  jet = speed_text(pool.jet * climb.station.flow / 100)
  row + [
    run("  {pool.title}", strong),
    run(
      "  pool {climb.level() + 1} of {ladder.pool_count}   wall {pool.wall_height / 10} cm   jet {jet} m/s   {time_text(climb.ticks)}",
      faint,
    ),
  ]
}

pub fn station_row(station: Station, ticks: Size) -> List<Run> {
  var row: List<Run> = [run(" Turbines ")]
  for turbine in 0..2 {
    blade = ["|", "/", "-", "\\"][ticks / 2 % 4]
    row.push(
      if turbine < station.turbines {
        run("({blade})", Style { color: amber })
      } else {
        run("( )", faint)
      }
    )
  }

  row.push(run("  flow {station.flow}%  "))
  if station.notice() is some(notice) { row.push(announcement(notice, station.turbines)) }
  row
}

fn announcement(notice: Notice, running: station.Turbines) -> Run {
  seconds = notice.ticks_left.ceil_div(ticks_per_second)
  change = "to {station.flow_with(notice.turbines)}% in {seconds} s"
  style = Style { bold: true, reverse: true }
  if notice.turbines > running {
    run(" ▲ SURGE {change}: higher leaps, harder jets ", Style { ..style, color: amber })
  } else {
    run(" ▼ EASING {change}: lower leaps, softer jets ", Style { ..style, color: :numbered(80) })
  }
}

pub fn body_row(climb: Climb) -> List<Run> {
  (fat, strength) = (climb.body.fat, climb.body.strength)
  speed = climb.fish.speed
  effort_color: Color = if speed <= body.resting_speed {
    :numbered(114)
  } else if speed <= body.sustained_speed {
    :usual
  } else {
    :numbered(203)
  }

  effort = match climb.fish.flight {
    some(_) => "  In the air"
    none if climb.fish.slowing_from is not none => "  Slowing {speed_text(speed)} m/s"
    none => "  {climb.activity().label} {speed_text(speed)} m/s"
  }

  [run(" Fat ")]
    + bar(fat, body.full_fat, 14, scene.salmon)
    + [run("{body.eggs_from(fat).with_commas().pad_start(6)} eggs  Sprint ")]
    + bar(
      strength,
      body.full_strength,
      14,
      :numbered(if strength < body.full_strength / 4 { 203 } else { 114 }),
    )
    + [run(effort, Style { color: effort_color })]
}

// Each pair is a key and what it does.
pub fn keys_row(keys: [(Str, Str)]) -> List<Run> {
  var row = List<Run>()
  for (key, action) in keys { row += [run(" {key} ", strong), run("{action}  ", faint)] }
  row
}
