// The screen at the end of a run: a headline with her eggs and par's, above one of two pages.
import extra/tui { Frame }
import ./body
import ./climb { Climb }
import ./fat_map
import ./gauges
import ./scorecard
import ./theme { faint, strong, styled }

pub type Page = map | scorecard

pub const size = (80, 22)

const left = 4

// The headline has the first three rows.
pub fn draw(edit frame: Frame, climb: Climb, par_climb: Climb, page: Page) {
  draw_headline(edit frame, climb, par_climb.eggs())
  match page {
    :map => fat_map.draw(edit frame, climb)
    :scorecard => scorecard.draw(edit frame, climb, par_climb)
  }
}

fn draw_headline(edit frame: Frame, climb: Climb, par_eggs: Size) {
  time = gauges.time_text(climb.ticks)
  if climb.ending() == :reached_lake {
    frame.put_row(left, 0, [
      styled("She reached the lake in {time}, with ", strong),
      styled(
        "{climb.eggs().with_commas()} of her {body.max_eggs.with_commas()} eggs",
        theme.bold_salmon,
      ),
      styled(" left to lay.", strong),
    ])
    frame.put(
      left,
      1,
      "●".repeat((climb.eggs() * 50).ceil_div(body.max_eggs)).pad_end(50, '.'),
      theme.bold_salmon,
    )
  } else {
    frame.put(left, 0, "Her fat ran out after {time}, and she lays no eggs.", strong)
    frame.put(left, 1, "Rest in the dark water, and don't linger in a jet.", faint)
  }

  frame.put_row(left, 2, [
    styled("Par is {par_eggs.with_commas()} eggs, so she's "),
    styled(standing(climb.eggs(), par_eggs), strong),
    styled("."),
  ])
}

fn standing(eggs: Size, par_eggs: Size) -> Text {
  if eggs == par_eggs { return "level with par" }
  "{(eggs - par_eggs).abs().with_commas()} {if eggs < par_eggs { "behind" } else { "ahead of" }} par"
}
