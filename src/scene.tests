import ./fish { Burst }
import ./helpers { backgrounds, places_of }
import ./ladders { original }
import ./par
import ./pilot

// How much of the world a row covers on a screen of this size, four of whose rows are gauges.
pub fn row_height(screen: (Int, Int)) -> Int {
  frame = Frame.new((screen.0, screen.1 - 4))
  viewport_for(frame, Climb.new(original, 1), center_of(original, 0), :ansi256).cell.y
}

fn picture(climb: Climb) -> List<Text> {
  var frame = Frame.new((80, 20))
  draw(
    edit frame,
    climb,
    center_of(climb.ladder(), climb.level()),
    shows_guide: true,
    palette: :ansi256,
  )
  frame.text().lines().map(line => "{line.pad_end(80)}")
}

fn char_at(lines: [Text], column: Int, row: Int) -> Char { lines[row].char_list()[column] }

test "the first wall rises three rows above the water, and has three open rows at its foot" {
  lines = picture(Climb.new(original, 1))
  expect List.filled_by(20, row => row).filter(row => char_at(lines, 57, row) == '█')
    == [3, 4, 5, 6, 7, 8, 9, 10, 11, 15, 16, 17, 18, 19]
}

test "the fish faces the way that she swims" {
  var climb = Climb.new(original, 1)
  expect picture(climb)[9].contains("><(°>")
  climb.obey(:steer(:downstream))
  climb.tick()
  expect picture(climb)[9].contains("<°)><")
}

test "the fish's eye is in the picture all through a leap" {
  var climb = Climb.new(original, 1)
  pilot.swim_to(edit climb, pilot.spot(0, 1600, 750))
  climb.obey(:burst(:leap))
  for _ in 0..40 {
    climb.tick()
    expect picture(climb).any(line => line.contains("°>") or line.contains("<°"))
  }

  expect climb.level() == 1
}

test "the specks move, and show more fast water in a surge" {
  var climb = Climb.new(original, 1)
  calm = picture(climb).join("\n")
  climb.tick()
  expect picture(climb).join("\n") != calm
  pilot.wait_until(edit climb, now => now.station.flow == 180)
  surge = picture(climb).join("\n")
  expect calm.contains("‹") and calm.contains("›") and surge.count("«") > calm.count("«")
}

test "a frame with room for it gets a picture twice the size" {
  (size, fish) = each(((128, 40), "><(((((°>"), ((127, 40), "><(°>"), ((128, 39), "><(°>"))
  var frame = Frame.new(size)
  draw(
    edit frame,
    Climb.new(original, 1),
    center_of(original, 0),
    shows_guide: true,
    palette: :ansi256,
  )
  expect frame.text().contains(fish)
}

test "the darkest water is just the water that's slack enough to rest in" {
  (level, flow) = (each(0..ladder.pool_count), each(100, 120, 180))
  var climb = Climb.new(original, 1), frame = Frame.new((80, 20))
  pilot.wait_until(edit climb, now => now.station.flow == flow)
  draw(edit frame, climb, center_of(original, level), shows_guide: false, palette: :ansi256)

  // Each cell is 100 by 200. The first pool is off center, since nothing lies behind it.
  left = if level == 0 { 4 } else { 14 }
  for row, runs in frame.runs()[6..15] {
    for column, color in backgrounds(runs)[left..left + 52] {
      water = current.at(original, pilot.spot(level, 5150 - 100 * column, 100 + 200 * row), flow)
      expect (color == :numbered(17)) == (water.length() <= 15)
    }
  }
}

test "an upwelling is green" {
  var frame = Frame.new((80, 20))
  draw(
    edit frame,
    Climb.new(original, 1),
    center_of(original, 0),
    shows_guide: false,
    palette: :ansi256,
  )
  expect backgrounds(frame.runs()[6])[46] == :numbered(30)
}

test "a speck shows which way the water runs, and whether a tired fish could hold against it" {
  (x, y, glyph) =
    each((-15, 0, "·"), (16, 0, "›"), (-16, 0, "‹"), (-60, 0, "‹"), (-61, 0, "«"), (-5, 20, "o"))
  expect theme.speck(Water(Vector { x, y }), :usual, :ansi256).0 == glyph
}

test "the fish is drawn where she is" {
  var climb = Climb.new(original, 1)
  pilot.swim_to(edit climb, pilot.spot(0, each(800, 2500, 4000), each(200, 1400)))
  position = climb.fish.position
  (column, row) = (4 + position.x / 100, 5 - position.y.floor_div(200))
  expect char_at(picture(climb), column, row) is '(' | ')'
}

test "the guide shows dots for a leap that will clear the wall, and crosses for one that won't" {
  var climb = Climb.new(original, 1), outcomes = Set<Bool>()
  pilot.swim_to(edit climb, pilot.spot(0, 2400, 750))
  while climb.fish.position.x < 4500 {
    shown = picture(climb).join("\n")
    var leaper = copy climb
    pilot.leap(edit leaper)
    has_cleared = leaper.level() == 1
    expect shown.contains("●") == has_cleared and shown.contains("×") != has_cleared
    outcomes.add(has_cleared)
    climb.obey(:steer(:upstream))
    climb.tick()
  }

  expect outcomes.size == 2
}

test "the guide is hidden during a sprint or a leap, and is back while she slows from it" {
  var climb = Climb.new(original, 1)
  climb.obey(:burst(each(Burst.all)))
  while climb.fish.slowing_from is none {
    expect not is_lining_up(climb)
    climb.tick()
  }

  expect is_lining_up(climb)
}

// She swims the length of the first pool, whose wall is 5,200 from its end.
test "the guide shows from the middle of a pool to 60 cm short of the wall" {
  var climb = Climb.new(original, 1)
  while climb.fish.position.x < 4900 {
    expect is_lining_up(climb) == (2600 < climb.fish.position.x < 4600)
    climb.obey(:steer(:upstream))
    climb.tick()
  }
}

test "on any ladder, the guide is true at each wall, and the leap stays in the picture" (
  number: u32,
  seed: Int,
) {
  var climb = Climb.new(ladders.numbered(number), seed)
  level = Int(number % 8)
  while climb.level() < level { pilot.go_over(edit climb) }
  pilot.swim_to(edit climb, pilot.spot(level, 300, 600, climb.ladder()))
  pilot.wait_until(edit climb, now => now.station.flow < 180 and now.body.strength > 400)
  pilot.wait_until(edit climb, now => now.station.flow == 180)
  pilot.swim_to(edit climb, pilot.spot(level, 2300, 750, climb.ladder()))
  while not picture(climb).any(line => line.contains("●")) {
    expect is_lining_up(climb) and not climb.forecast_leap().clears_wall
    climb.obey(:steer(:upstream))
    climb.tick()
  }

  climb.obey(:burst(:leap))
  while climb.fish.is_leaping() {
    climb.tick()
    expect climb.fish.position.y < center_of(climb.ladder(), level).y + least_view.y / 2
  }

  expect climb.level() == level + 1 and picture(climb).any(line => line.contains("°"))
}

fn would_leave_water(climb: Climb) -> Bool {
  var leaper = copy climb
  leaper.obey(:burst(:leap))
  pilot.wait_until(edit leaper, now => now.fish.burst is none)
  leaper.fish.flight is not none
}

// She starts from anywhere along par's run, and then wears herself out.
test "the guide can be seen whenever it's due, however deep or tired she is" (
  number: u32,
  seed: u32,
) {
  set_time_limit(120s)
  (on, size) = (ladders.numbered(number), each((80, 20), (128, 40)))
  var rng = random.new(seed)
  planned = par.keys(on, seed)
  var climb = par.replay(on, seed, copy planned[..rng.below(planned.size)])
  for _ in 0..30 {
    pilot.swim_to(
      edit climb,
      pilot.spot(climb.level(), rng.between(600, 2600), rng.below(1700), on),
    )
    if rng.chance(0.3) { climb.obey(:burst(:sprint)) }
    for _ in 0..rng.below(20) { climb.tick() }
    if climb.ending() is not none { break }

    var frame = Frame.new(size)
    camera = center_of(on, climb.level())
    draw(edit frame, climb, camera, shows_guide: true, palette: :ansi256)
    guide = places_of(frame, ['×', '●'])
    expect guide.is_empty() != is_lining_up(climb)
    if is_lining_up(climb) and not would_leave_water(climb) {
      viewport = viewport_for(frame, climb, camera, :ansi256)
      (column, top_row) =
        viewport.cell_of(Vector { ..climb.fish.position, y: on.surface(climb.level()) - 1 })
      above = (column + 1, top_row)  // The viewport counts from 0, and `places_of` from 1.
      expect guide == [above] and places_of(frame, ['×']) == guide
    }
  }
}

// Each cell as a terminal with 16 colors is told to show it.
fn cells_in_16_colors(frame: Frame) -> List<List<(Char, Style)>> {
  var display = tui.Display.new(tui.Modes { palette: :ansi16 })
  var screen = tui.Pane.new(frame.columns, frame.rows, 0)
  _ = screen.push(display.draw(frame).bytes)
  screen.frame(0)
    .runs()
    .map(row => row.flat_map(piece => piece.text.char_list().map(char => (char, piece.style))))
}

// From the darkest to the lightest.
const hues: List<Color> = [:black, :blue, :red, :magenta, :green, :cyan, :yellow, :white]

// Linux's console has no bright backgrounds, so being brighter doesn't make a color a different
// one.
fn hue_of(color: Color) -> Color {
  :numbered(number) = color else return color
  [Color.black, :red, :green, :yellow, :blue, :magenta, :cyan, :white][number % 8]
}

fn expect_clear_in_16_colors(climb: Climb, level: ladder.Level, size: (Int, Int)) {
  var frame = Frame.new(size), slack = Set<Int>(), faster = Set<Int>(), air = Set<Int>()
  (on, camera) = (climb.ladder(), center_of(climb.ladder(), level))
  draw(edit frame, climb, camera, shows_guide: true, palette: :ansi16)
  viewport = viewport_for(frame, climb, camera, :ansi16)
  for row, cells in cells_in_16_colors(frame) {
    for column, (char, style) in cells {
      if char == '█' { continue }
      point = viewport.point_at(column, row)
      lightness = hues.find(hue_of(style.background)) else panic("a cell has no background")
      if point.y >= on.surface_at(point.x) {
        air.add(lightness)
        continue
      }

      water = current.at(on, point, climb.station.flow)
      if water.length() <= 15 { slack.add(lightness) } else { faster.add(lightness) }
      if char != ' ' { expect hue_of(style.color) != hue_of(style.background) }

      // The advice on leaps calls an upwelling green.
      expect (hue_of(style.background) == :green)
        == (water.length() > 15 and water.y > water.x.abs())
    }
  }

  expect slack.size == 1 and not air.has_any(slack)
  expect faster.all(lightness => slack.all(darkest => darkest < lightness))
}

test "with 16 colors, just the slack water is darkest, and the specks stand out" {
  (level, flow) = (each(0..=ladder.pool_count), each(100, 140, 180))
  var climb = Climb.new(original, 1)
  pilot.wait_until(edit climb, now => now.station.flow == flow)
  expect_clear_in_16_colors(climb, level, each((80, 20), (128, 40)))
}

test "with 16 colors, she stands out wherever she swims, on any ladder" (number: u32, seed: u32) {
  set_time_limit(120s)
  on = ladders.numbered(number)
  var rng = random.new(seed), climb = Climb.new(on, seed)
  for _ in 0..3 {
    pilot.swim_to(edit climb, pilot.spot(0, rng.between(300, 4900), rng.below(1700), on))
    expect_clear_in_16_colors(climb, 0, (80, 20))
  }
}
