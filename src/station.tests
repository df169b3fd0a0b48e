const five_minutes = 300 * ticks_per_second

test "someone who watches the water has had five seconds' warning of each change" (seed: Int) {
  var station = Station.new(seed), warned_for = 0, promised = station.flow
  for _ in 0..five_minutes {
    before = station.flow
    if station.notice() is some(notice) {
      warned_for += 1
      if warned_for == 1 { expect station.flow == promised }
      if warned_for == 100 { promised = flow_with(notice.turbines) }
    } else {
      expect warned_for == 0 or warned_for == 100
      warned_for = 0
    }

    station.tick()
    if station.flow != before {
      expect (promised - station.flow).abs() < (promised - before).abs()
    }
  }
}

test "calm water and a full surge each come round within 40 seconds" (seed: Int) {
  var station = Station.new(seed), since_calm = 0, since_surge = 0
  for _ in 0..five_minutes {
    station.tick()
    since_calm = if station.flow == 100 { 0 } else { since_calm + 1 }
    since_surge = if station.flow == 180 { 0 } else { since_surge + 1 }
    expect max(since_calm, since_surge) <= 40 * ticks_per_second
  }
}

fn flows(seed: Int) -> List<Int> {
  var station = Station.new(seed), seen = List<Int>()
  for _ in 0..five_minutes {
    station.tick()
    seen.push(station.flow)
  }

  seen
}

expect flows(7) == flows(7) and flows(7) != flows(8)
expect flow_with(0) == 100 and flow_with(1) == 140 and flow_with(2) == 180

test "the turbines change every 8 to 12 seconds, and swing from none to both and back" (seed: Int) {
  var station = Station.new(seed), waited = 0, is_rising = true
  for _ in 0..five_minutes {
    before = station.turbines
    station.tick()
    waited += 1
    expect waited <= 12 * 20
    if station.turbines == before { continue }
    expect waited >= 8 * 20 and (station.turbines > before) == is_rising
    if station.turbines != 1 { is_rising = not is_rising }
    waited = 0
  }
}

test "what's been announced is enough to know the flow for five seconds" (seed: Int) {
  var station = Station.new(seed)
  real = flows(seed)
  for now in 0..1000 {
    var known = station.as_announced()
    for ahead in 0..warning_ticks {
      known.tick()
      expect known.flow == real[now + ahead]
    }

    station.tick()
  }
}

test "with no notice up, no change is known of" (seed: Int) {
  var known = Station.new(seed).as_announced()
  for _ in 0..five_minutes { known.tick() }
  expect known.turbines == 0 and known.notice() is none
}
