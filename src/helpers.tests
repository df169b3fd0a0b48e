// Ways for the tests to read a run or a screen. They share no code with what they check.
//
// A helper that needs a module's private names is at the top of that module's own tests, as in
// app.tests, climb.tests, ladders.tests and scene.tests.
import extra/tui { Color, Frame, Run }
import ./body { Expense }
import ./climb { Climb }

// The fat that's recorded under the expenses that are wanted.
pub fn recorded(climb: Climb, is_wanted: fn(Expense) -> Bool) -> Size {
  climb.body.burned.map((expense, fat) => if is_wanted(expense) { fat } else { 0 }).sum()
}

// A row without its styles.
pub fn text_of(row: [Run]) -> Text { row.map(piece => piece.text).join("") }

// The background of each cell in a row.
pub fn backgrounds(row: [Run]) -> List<Color> {
  row.flat_map(piece => List.filled(piece.text.char_count(), piece.style.background))
}

// The column and the row of each cell that has one of these characters, counted from 1.
pub fn places_of(frame: Frame, chars: [Char]) -> List<(Int, Int)> {
  var places = List<(Int, Int)>()
  text = frame.text()
  for row, line in text.lines() {
    for column, char in line.char_list() {
      if chars.has(char) { places.push((column + 1, row + 1)) }
    }
  }

  places
}

// The column and the row where these words first start, counted from 1.
pub fn start_of(screen: Str, words: Str) -> (Int, Int)? {
  for row, line in screen.lines() {
    if line.cut_text(words) is (before, some(_)) { return (before.char_count() + 1, row + 1) }
  }

  none
}
