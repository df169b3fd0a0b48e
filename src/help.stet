// The page that's shown before a run, and while one is paused.
import extra/tui { Frame, Style }
import ./theme { faint, strong, styled }

pub const size = (74, 22)

const pool: List<Text> = [
  "                                                 .  -  .                 ",
  "                                              '    ░▒▒██~~~~~~~~~~~~~~~~~",
  "██~~~~~~~~~~~~~~~~~~~~~~~~~~~~~~~~~~~~~~~~~~~~~~~~~~~~██                 ",
  "██  slack      ‹    ‹    ‹    ‹       upwelling slack ██   the next pool ",
  "██  corner    ›   eddy   ›   ›  ><(°>  o O o          ██                 ",
  "██          ‹    ‹    ‹    ‹   «   jet  «  «  «  « opening               ",
  "█████████████████████████████████████████████████████████████████████████",
]

const advice: List<(Text, Text)> = [
  ("Arrows, WASD", "Swim. Let go, and she holds still against the current."),
  ("Space", "Leap. Start deep, and break the surface in the upwelling."),
  ("F", "Sprint ahead, as through the opening. Press again for more."),
  ("Z", "Skip a rest. It never skips a warning from the station."),
  ("G", "Hide the guide, which turns to ●●● when a leap would clear."),
]

const rules: List<Text> = [
  "She pays for speed through the water, so even holding still in a jet is",
  "costly, and riding an eddy is cheap. Rest in slack water, and her sprint",
  "comes back. Her fat never does, and what's left at the lake becomes eggs.",
  "",
  "When the turbines start, the upwellings lift higher and the jets run",
  "harder. The station gives five seconds' warning of every change.",
]

pub fn draw(edit frame: Frame) {
  frame.put_row(0, 0, [
    styled("UP THE FISH LADDER", theme.bold_salmon),
    styled("   Take a salmon up eight pools and past the dam.", faint),
  ])
  for row, line in pool {
    for column, char in line.char_list() {
      frame.put(
        column,
        2 + row,
        "{char}",
        if char == '█' { faint } else { Style { color: theme.diagram } },
      )
    }
  }

  frame.put(32, 6, "><(°>", theme.bold_salmon)
  for row, (keys, effect) in advice {
    frame.put_row(0, 10 + row, [styled(keys.pad_end(14), strong), styled(effect)])
  }

  for row, line in rules { frame.put(0, 16 + row, line, Style {}) }
}
