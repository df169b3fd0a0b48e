// How the game looks: each of its colors, named for what it means, and the styles of its text. The
// numbers are those of a terminal with 256 colors. One with 16 is sent the nearest that it has.
import colors { ColorSupport }
import extra/tui { Color, Run, Style }
import ./water { Kind, Water }

// Text
pub const faint = Style { color: :numbered(245) }
pub const strong = Style { bold: true }

pub fn styled(text: Str, style: Style = Style {}) -> Run { Run { text, style } }

// Blocks that fill a cell from the bottom, by eighths.
pub const eighths: [Str; 9] = [" ", "▁", "▂", "▃", "▄", "▅", "▆", "▇", "█"]

// The fish, and what's hers: her fat, her eggs and the pool that she's in
pub const salmon: Color = :numbered(209)
pub const bold_salmon = Style { color: salmon, bold: true }

// The gauges
pub const rested: Color = :numbered(114)
pub const tired: Color = :numbered(203)
pub const surge: Color = :numbered(214)
pub const easing: Color = :numbered(80)
pub const pool_behind: Color = :numbered(33)
pub const unlit: Color = :numbered(239)

// The picture
pub const sky: Color = :numbered(233)
pub const dam: Color = :numbered(235)
pub const buttress: Color = :numbered(236)
pub const concrete: Color = :numbered(245)
pub const bedrock: Color = :numbered(239)
pub const slack_water: Color = :numbered(17)
pub const overflow: Color = :numbered(26)
pub const foam: Color = :numbered(153)
pub const leap_clears: Color = :numbered(120)
pub const leap_fails: Color = :numbered(246)

// The help's diagram
pub const diagram: Color = :numbered(75)

// The closing screen
pub const spent: Color = :numbered(214)
pub const no_heat: Color = :numbered(25)
pub const low_heat: Color = :numbered(37)
pub const medium_heat: Color = :numbered(185)
pub const high_heat: Color = :numbered(208)
pub const highest_heat: Color = :numbered(196)

// Slack water is darkest, and an upwelling is green.
pub fn water_color(water: Water, palette: ColorSupport) -> Color {
  if palette is :ansi16 {
    water_in_16_colors(water)
  } else {
    water_in_256_colors(water.kind, water.speed)
  }
}

table water_in_256_colors(kind: Kind, speed: Size) -> Color {
  :slack  | _        => slack_water
  :rising | 0..=27   => :numbered(23)
  :rising | 28..=44  => :numbered(30)
  :rising | _        => :numbered(37)
  _       | 0..=34   => :numbered(18)
  _       | 35..=59  => :numbered(19)
  _       | 60..=89  => :numbered(26)
  _       | 90..=124 => :numbered(33)
  _       | _        => :numbered(39)
}

const bright_green: Color = :numbered(10)
const bright_cyan: Color = :numbered(14)

// The nearest of 16 colors to slow water is slack water's blue. Bright blue won't do either, since
// Linux's console shows a bright background as the plain one.
fn water_in_16_colors(water: Water) -> Color {
  match water.kind {
    :slack => slack_water
    :rising => bright_green
    :upstream | :downstream => if water.is_tiring() { bright_cyan } else { :cyan }
  }
}

// A speck that drifts with `water`, and is drawn on `background`.
pub fn speck(water: Water, background: Color, palette: ColorSupport) -> (Str, Style) {
  (glyph, tint) = speck_look(water)
  color = if palette is :ansi16 { speck_in_16_colors(background) } else { tint }
  (glyph, Style { color, background })
}

// The glyphs alone tell the currents apart, for a terminal with no colors.
fn speck_look(water: Water) -> (Str, Color) {
  match water.kind {
    :slack => ("·", :numbered(25))
    :rising => (if water.speed < 40 { "o" } else { "O" }, :numbered(159))
    :downstream if water.is_tiring() => ("«", :numbered(195))
    :downstream => ("‹", :numbered(75))
    :upstream => ("›", :numbered(75))
  }
}

// With 16 colors, all but slack water is as light as a speck's own tint.
fn speck_in_16_colors(background: Color) -> Color {
  if background == slack_water { :cyan } else { :black }
}
