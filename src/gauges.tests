fn text_of(row: [Run]) -> Text { row.map(piece => piece.text).join("") }

expect speed_text(160) == "3.2" and time_text(1300) == "1:05"
expect text_of(bar(0, 1000, 4, amber)) == "░░░░" and text_of(bar(1, 1000, 4, amber)) == "█░░░"

test "a fresh run's gauges" {
  climb = Climb.new(1)
  expect text_of(place_row(climb))
    == " ▁▂▃▄▅▆▇█  Tailrace  pool 1 of 8   wall 60 cm   jet 1.1 m/s   0:00"
  expect text_of(station_row(climb.station, 0)) == " Turbines ( )( )  flow 100%  "
  expect text_of(body_row(climb))
    == " Fat ██████████████ 5,000 eggs  Sprint ██████████████  Resting 0.0 m/s"
}

test "an announcement says which way the flow will go, how far and when" {
  expect announcement(Notice { turbines: 2, ticks_left: 100 }, 1).text
    .contains("SURGE to 180% in 5 s")
  expect announcement(Notice { turbines: 1, ticks_left: 1 }, 2).text
    .contains("EASING to 140% in 1 s")
}
