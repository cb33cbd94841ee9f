import test_tabs { BrowserTab, TestColor }
import ./camera { Point }
import ./game { Game }
import ./player { start_after }
import ./readings { color_at }

with test_tabs

// The color at a point that's measured from the middle of the toy with this number.
fn color_on(tab: BrowserTab, game: Game, number: Int, x: F64, y: F64) -> TestColor {
  middle = top_of(game.heap, game.toys[number - 1].place)
  color_at(tab, Point { x: middle.x + x, y: middle.y + y })
}

fn is_sandy(color: TestColor) -> Bool { color.r > color.g > color.b and color.g > 130 }

test "a toy that's peeking out shows on its clear side, and is under sand on the other" {
  set_time_limit(2m)
  (tab, game) = start_after(3)
  red = TestColor { r: 229, g: 56, b: 59, a: 255 }

  // The car's right side is covered, and so are the rocket's back rows.
  expect color_on(tab, game, 5, -24.0, 5.0) == red and is_sandy(color_on(tab, game, 5, 16.0, 3.0))
  expect color_on(tab, game, 3, -17.0, 14.0) == red and is_sandy(color_on(tab, game, 3, 0.0, -20.0))

  // The sunlit sand comes right up to the boat's sail, with no dark hole around it.
  expect color_on(tab, game, 1, -16.0, -18.0).r > 225
}
