import random
import ./fish { Burst }
import ./helpers { text_of }
import ./ladders { original }
import ./pilot

expect speed_text(160) == "3.2" and time_text(1300) == "1:05"

expect text_of(bar(0, 1000, 4, theme.spent)) == "░░░░"
  and text_of(bar(1, 1000, 4, theme.spent)) == "█░░░"

test "a fresh run's gauges" {
  climb = Climb.new(original, 1)
  expect text_of(place_row(climb))
    == " ▁▂▃▄▅▆▇█  Tailrace  pool 1 of 8   wall 60 cm   jet 1.1 m/s   0:00"
  expect text_of(station_row(climb.station, 0)) == " Turbines ( )( )  flow 100%  "
  expect text_of(body_row(climb))
    == " Fat ██████████████ 5,000 eggs  Sprint ██████████████  Resting 0.0 m/s"
}

test "an announcement says which way the flow will go, how far and when" {
  expect announcement(Notice { turbines: 2, ticks_left: 100 }, 1).text
    .contains("SURGE to 180% in 5 s")
  expect announcement(Notice { turbines: 1, ticks_left: 1 }, 2).text
    .contains("EASING to 140% in 1 s")
}

test "the station's row foretells each of the six kinds of change, and shows the flow" {
  var station = Station.new(1), history = List<Station>()
  for _ in 0..6000 {
    history.push(station)
    station.tick()
  }

  var seen = Set<(Int, Int)>()
  for tick, now in history[..history.size - 100] {
    var expected = "  flow {now.flow}%  "
    if history[tick..=tick + 100].find_where(later => later.turbines != now.turbines)
        is some(wait) {
      next = history[tick + wait].turbines
      seen.add((now.turbines, next))
      change = "to {[100, 140, 180][next]}% in {wait.ceil_div(20)} s"
      expected += if next > now.turbines {
        " ▲ SURGE {change}: higher leaps, harder jets "
      } else {
        " ▼ EASING {change}: lower leaps, softer jets "
      }
    }

    blades = ["( )( )", "(|)( )", "(|)(|)"][now.turbines]
    expect text_of(station_row(now, 0)) == " Turbines {blades}{expected}"
  }

  expect seen.size == 6
}

// Resting burns 10 a tick. A whole sprint from a standstill takes 2,756 fat and 506 strength.
test "the gauges show what a long wait and a sprint have cost" {
  var climb = Climb.new(original, 1)
  pilot.wait_until(edit climb, now => now.ticks == 6250)
  expect text_of(body_row(climb))
    == " Fat ███████░░░░░░░ 2,500 eggs  Sprint ██████████████  Resting 0.0 m/s"
  climb.obey(:burst(:sprint))
  for _ in 0..14 { climb.tick() }
  expect text_of(body_row(climb))
    == " Fat ███████░░░░░░░ 2,390 eggs  Sprint ███████░░░░░░░  Sprinting 3.2 m/s"
}

// A cell is lit if the amount reaches into it at all.
fn plain_bar(amount: Int, full: Int) -> Text {
  List.filled_by(14, cell => if amount * 14 > cell * full { "█" } else { "░" }).join("")
}

test "the gauges follow the fish at every tick of a run" (seed: Int) {
  var climb = Climb.new(original, seed), rng = random.new(seed)
  while climb.ending() is none {
    pilot.flail(edit climb, edit rng)
    climb.tick()
    (fat, strength) = (climb.body.fat, climb.body.strength)
    eggs = ((fat + 24) / 25).with_commas().pad_start(5)
    speed = (F64(climb.fish.speed) / 50.0).to_fixed(1)
    doing = match climb.activity() {
      :leaping if climb.fish.flight is not none => "In the air"
      _ if climb.fish.slowing_from is not none => "Slowing {speed} m/s"
      :resting => "Resting {speed} m/s"
      :holding => "Holding still {speed} m/s"
      :swimming => "Swimming {speed} m/s"
      :sprinting => "Sprinting {speed} m/s"
      :leaping => "Leaping {speed} m/s"
    }

    expect text_of(body_row(climb))
      == " Fat {plain_bar(fat, 125_000)} {eggs} eggs  Sprint {plain_bar(strength, 1000)}  {doing}"
  }
}

test "the top row follows the pool, the clock and the surge in the jet" {
  var climb = Climb.new(original, 1)
  while climb.level() < 2 { pilot.go_over(edit climb) }
  pilot.wait_until(edit climb, now => now.station.flow == 180)
  expect text_of(place_row(climb))
    == " ▁▂▃▄▅▆▇█  High Sill  pool 3 of 8   wall 80 cm   jet 2.0 m/s   {time_text(climb.ticks)}"
  expect place_row(climb)
      .filter(piece => piece.style.color == theme.salmon)
      .map(piece => piece.text)
    == ["▃"]
  expect text_of(place_row(pilot.play(1, :over))) == " ▁▂▃▄▅▆▇█  The lake"
}

test "the gauge doesn't show a sprint or a leap that she has no strength for" {
  var climb = Climb.new(original, 1)
  while climb.body.strength > 0 or climb.fish.burst is not none {
    climb.obey(:burst(:sprint))
    climb.tick()
  }

  spent = text_of(body_row(climb))
  climb.obey(:burst(each(Burst.all)))
  expect text_of(body_row(climb)) == spent
}
