// How the game looks: each of its colors, named for what it means, and the styles of its text. The
// numbers are those of a terminal with 256 colors. One with 16 is sent the nearest that it has.
import extra/tui { Color, Run, Style }

// Text
pub const faint = Style { color: :numbered(245) }
pub const strong = Style { bold: true }

pub fn styled(text: Str, style: Style = Style {}) -> Run { Run { text, style } }

// Blocks that fill a cell from the bottom, by eighths.
pub const eighths: [Str; 9] = [" ", "▁", "▂", "▃", "▄", "▅", "▆", "▇", "█"]

// The fish, and what's hers: her fat, her eggs and the pool that she's in
pub const salmon: Color = :numbered(209)
pub const bold_salmon = Style { color: salmon, bold: true }

// The gauges
pub const rested: Color = :numbered(114)
pub const tired: Color = :numbered(203)
pub const surge: Color = :numbered(214)
pub const easing: Color = :numbered(80)
pub const pool_behind: Color = :numbered(33)
pub const unlit: Color = :numbered(239)

// The picture
pub const sky: Color = :numbered(233)
pub const dam: Color = :numbered(235)
pub const buttress: Color = :numbered(236)
pub const concrete: Color = :numbered(245)
pub const bedrock: Color = :numbered(239)
pub const slack_water: Color = :numbered(17)
pub const overflow: Color = :numbered(26)
pub const foam: Color = :numbered(153)
pub const leap_clears: Color = :numbered(120)
pub const leap_fails: Color = :numbered(246)

// The help's diagram
pub const diagram: Color = :numbered(75)

// The closing screen
pub const spent: Color = :numbered(214)
pub const no_heat: Color = :numbered(25)
pub const low_heat: Color = :numbered(37)
pub const medium_heat: Color = :numbered(185)
pub const high_heat: Color = :numbered(208)
pub const highest_heat: Color = :numbered(196)
