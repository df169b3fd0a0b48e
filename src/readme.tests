// Tries README.md's advice on going over a wall.
import ./climb
import ./ladder { Ladder }
import ./ladders { original }
import ./pilot
import ./scene
import ./station { Flow }

const readme: [u8] = embed "../README.md"

fn says(words: Str) -> Bool { readme.utf8_lossy().replace("\n", " ").contains(words) }

// She has a full sprint, and holds still for half a second first.
fn clears_from(on: Ladder, level: ladder.Level, from_wall: Int, depth: Int, flow: Flow) -> Bool {
  var run = climb.placed(pilot.spot(level, from_wall, depth, on), flow, on)
  for _ in 0..10 { run.tick() }
  pilot.leap(edit run)
  run.routes.get(level) == :over
}

test "from eight rows down at 128 by 44, a calm leap clears the low walls and The Cauldron's" {
  expect says("eight from 128 by 44") and says("The Cauldron's")
  depth = 15 * scene.row_height((128, 44)) / 2
  var cleared = List<Text>()
  for level, pool in original.pools {
    places = List.filled_by(40, step => 600 + 50 * step)
    if places.any(from_wall => clears_from(original, level, from_wall, depth, 100)) {
      cleared.push(pool.title)
    }
  }

  expect cleared == ["Tailrace", "Alder Pool", "The Flume", "Counting Window", "The Cauldron"]
}
