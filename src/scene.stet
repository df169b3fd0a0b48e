// Draws the ladder from the side. A cell is twice as tall as it's wide, so the picture is to scale.
import colors { ColorSupport }
import random
import extra/tui { Color, Frame, Style }
import ./body
import ./climb { Climb }
import ./current
import ./ladder { Ladder }
import ./station { Flow }
import ./theme { eighths }
import ./vector { Vector }
import ./water { Water }

// How much of the world is needed to show a whole pool, and the leap out of it.
const least_view = Vector { x: 6400, y: 4000 }

// What a cell covers. Each height in the ladder is a whole number of rows at both sizes.
const normal_cell = Vector { x: 100, y: 200 }
const zoomed_cell = Vector { x: 50, y: 100 }

// The point to put in the middle of the picture, to show a pool and the leap out of it.
pub fn center_of(on: Ladder, level: ladder.Level) -> Vector {
  Vector { x: level * ladder.pool_length + ladder.wall_face / 2, y: on.surface(level) - 800 }
}

// `corner` is the cell of the world, counted up from its origin, that's at the frame's top left.
data Viewport {
  ladder: read Ladder,
  cell: Vector,
  corner: Vector,
  flow: Flow,
  ticks: Size,
  palette: ColorSupport,
}

fn Viewport.point_at(self, column: Int, row: Int) -> Vector {
  Vector {
    x: (@corner.x + column) * @cell.x + @cell.x / 2,
    y: (@corner.y - row) * @cell.y + @cell.y / 2,
  }
}

fn Viewport.cell_of(self, point: Vector) -> (Int, Int) {
  (point.x.floor_div(@cell.x) - @corner.x, @corner.y - point.y.floor_div(@cell.y))
}

// Spare rows mostly go to the air, and spare columns never go past the ladder's closed end.
fn viewport_for(frame: Frame, climb: Climb, camera: Vector, palette: ColorSupport) -> Viewport {
  from climb

  has_room =
    frame.columns * zoomed_cell.x >= least_view.x and frame.rows * zoomed_cell.y >= least_view.y
  cell = if has_room { zoomed_cell } else { normal_cell }
  spare_rows = frame.rows - least_view.y / cell.y
  corner = Vector {
    x: max(camera.x.floor_div(cell.x) - frame.columns / 2, -ladder.wall_thickness / cell.x),
    y: (camera.y + least_view.y / 2).floor_div(cell.y) - 1 + spare_rows * 2 / 3,
  }

  Viewport {
    ladder: climb.ladder(),
    cell,
    corner,
    flow: climb.station.flow,
    ticks: climb.ticks,
    palette,
  }
}

pub fn draw(
  edit frame: Frame,
  climb: Climb,
  camera: Vector,
  shows_guide: Bool,
  palette: ColorSupport,
) {
  viewport = viewport_for(frame, climb, camera, palette)
  for row in 0..frame.rows {
    for column in 0..frame.columns {
      (glyph, style) = viewport.scenery(viewport.point_at(column, row))
      frame.put(column, row, glyph, style)
    }
  }

  first = ladder.level_at(viewport.point_at(0, 0).x)
  for level in first..=ladder.level_at(viewport.point_at(frame.columns, 0).x) {
    draw_specks(edit frame, viewport, level)
    if level < ladder.pool_count { draw_overflow(edit frame, viewport, level) }
  }

  if shows_guide and is_lining_up(climb) { draw_guide(edit frame, viewport, climb) }
  draw_fish(edit frame, viewport, climb)
}

// What's in the cell whose middle is `point`, leaving out what moves through it.
fn Viewport.scenery(self, point: Vector) -> (Str, Style) {
  bottom = point.y - @cell.y / 2
  rock = ((@ladder.floor_at(point.x) - bottom) * 8 / @cell.y).clamp(0, 8)
  if rock == 8 or point.x < 0 { return ("█", Style { color: theme.bedrock }) }
  if @ladder.touches_wall(point) { return ("█", Style { color: theme.concrete }) }

  surface = @ladder.surface_at(point.x)
  if point.y < surface {
    return (eighths[rock], Style { color: theme.bedrock, background: @water_color(point) })
  }

  background = @backdrop(point)
  if bottom != surface { return (" ", Style { background }) }
  below = Vector { x: point.x, y: surface - @cell.y / 2 }
  (eighths[@wave_height(below)], Style { color: @water_color(below), background })
}

// The dam stands behind the ladder, with a buttress every so often.
fn Viewport.backdrop(self, point: Vector) -> Color {
  is_dam = point.x < ladder.pool_count * ladder.pool_length
    and point.y < @ladder.surface(ladder.pool_count) + 400
  if not is_dam { return theme.sky }
  if point.x.floor_mod(1400) < 300 { theme.buttress } else { theme.dam }
}

fn Viewport.water_at(self, point: Vector) -> Water { Water(current.at(@ladder, point, @flow)) }

fn Viewport.water_color(self, point: Vector) -> Color {
  theme.water_color(@water_at(point), @palette)
}

// In eighths of a cell. Ripples run downstream, and the water heaps up over an upwelling.
fn Viewport.wave_height(self, below: Vector) -> Int {
  ripple = if (below.x / @cell.x + @ticks / 4).floor_mod(7) < 3 { 2 } else { 1 }
  min(ripple + current.at(@ladder, below, @flow).y / 12, 7)
}

// What a glyph in this cell would be drawn on. It's none if there's concrete in the way.
fn Viewport.background_at(self, column: Int, row: Int) -> Color? {
  (glyph, style) = @scenery(@point_at(column, row))
  if glyph == "█" { none } else { style.background }
}

// Draws a glyph over the scenery.
fn Viewport.mark(self, edit frame: Frame, column: Int, row: Int, glyph: Str, style: Style) {
  background = @background_at(column, row) else return
  frame.put(column, row, glyph, Style { ..style, background })
}

const specks_per_pool = 90
const speck_lifetime = 16

// Specks drift on the same current that the fish feels. Each one's place follows from the time, so
// none has to be stored.
fn draw_specks(edit frame: Frame, viewport: Viewport, level: ladder.Level) {
  for speck in 0..specks_per_pool {
    clock = viewport.ticks + speck
    var rng = random.stream(clock / speck_lifetime, level * specks_per_pool + speck)
    x = level * ladder.pool_length + rng.below(ladder.pool_length)
    var point = Vector {
      x,
      y: rng.between(viewport.ladder.floor_at(x), viewport.ladder.surface(level)),
    }

    for _ in 0..clock % speck_lifetime {
      point = point.plus(current.at(viewport.ladder, point, viewport.flow))
    }

    is_clear = viewport.ladder.floor_at(point.x) + viewport.cell.y
      <= point.y
      < viewport.ladder.surface_at(point.x)
    if not is_clear { continue }

    (column, row) = viewport.cell_of(point)
    background = viewport.background_at(column, row) else continue
    (glyph, style) = theme.speck(viewport.water_at(point), background, viewport.palette)
    frame.put(column, row, glyph, style)
  }
}

// The water that pours over a wall shoots clear of the corner beneath it.
fn draw_overflow(edit frame: Frame, viewport: Viewport, level: ladder.Level) {
  lip = Vector {
    x: level * ladder.pool_length + ladder.wall_face,
    y: viewport.ladder.surface(level + 1),
  }

  sheet = eighths[viewport.flow / 40 - 1]
  for along in 0..ladder.wall_thickness by viewport.cell.x {
    (column, row) = viewport.cell_of(lip.plus(Vector { x: along }))
    viewport.mark(edit frame, column, row, sheet, Style { color: theme.overflow })
  }

  height = viewport.ladder.pools[level].wall_height
  reach = 600 / viewport.cell.x
  for out in 1..=reach {
    drop = max(height * out * out / (reach * reach), 1)
    (column, row) = viewport.cell_of(lip.minus(Vector { x: out * viewport.cell.x, y: drop }))
    foam = viewport.flow / 40 - 2 + (out - viewport.ticks / 2).floor_mod(2)
    viewport.mark(edit frame, column, row, ["·", "░", "▒", "▓"][foam], Style { color: theme.foam })
  }
}

// Whether the fish is in the upstream half of a pool, and not in a sprint or a leap already.
fn is_lining_up(climb: Climb) -> Bool {
  climb.level() < ladder.pool_count
    and ladder.wall_face / 2 < ladder.along_pool(climb.fish.position.x) < ladder.wall_face - 600
    and climb.fish.burst is none
    and climb.fish.flight is none
}

// A leap that wouldn't break the surface gets one mark, just above the water over her.
fn draw_guide(edit frame: Frame, viewport: Viewport, climb: Climb) {
  forecast = climb.forecast_leap()
  (glyph, color) = if forecast.clears_wall {
    ("●", theme.leap_clears)
  } else {
    ("×", theme.leap_fails)
  }

  var points = forecast.path.filter(point => point.y > viewport.ladder.surface_at(point.x))
  if points.is_empty() {
    points.push(Vector { ..climb.fish.position, y: viewport.ladder.surface(climb.level()) })
  }

  for point in points {
    (column, row) = viewport.cell_of(point)
    viewport.mark(edit frame, column, row, glyph, Style { color })
  }
}

table fish_sprite(is_large: Bool, faces_upstream: Bool, is_flicked: Bool) -> Str {
  false | true  | false => "><(°>"
  false | true  | true  => "}<(°>"
  false | false | false => "<°)><"
  false | false | true  => "<°)>\{"
  true  | true  | false => "><(((((°>"
  true  | true  | true  => "}<(((((°>"
  true  | false | false => "<°)))))><"
  true  | false | true  => "<°)))))>\{"
}

// Her tail beats faster the harder she swims, and she tilts when she rises or falls steeply.
fn draw_fish(edit frame: Frame, viewport: Viewport, climb: Climb) {
  heading = climb.fish.flight else climb.fish.swim
  ticks_per_beat = match climb.activity() {
    :resting => 12
    :holding | :swimming => 4
    :sprinting | :leaping => if climb.fish.slowing_from is none { 1 } else { 4 }
  }

  is_flicked = climb.ticks / ticks_per_beat % 2 == 1
  faces_upstream = heading.x > -body.resting_speed or climb.fish.flight is not none
  sprite = fish_sprite(viewport.cell == zoomed_cell, faces_upstream, is_flicked).char_list()
  middle = sprite.size / 2
  tail_drop = if heading.y.abs() > 90 { heading.y.sign() } else { 0 }

  (column, row) = viewport.cell_of(climb.fish.position)
  for at, char in sprite {
    is_tail = if faces_upstream { at < middle } else { at > middle }
    char_row = if is_tail { row + tail_drop } else { row }
    viewport.mark(edit frame, column - middle + at, char_row, "{char}", theme.bold_salmon)
  }
}
