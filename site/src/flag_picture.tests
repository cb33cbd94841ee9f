import test_tabs { TestColor, wait }
import ./player { ask, start, start_after }
import ./readings { color_at, in_scene, scene }

with test_tabs

test "on a phone, a flag's digit is at least 11 pixels tall" {
  set_time_limit(3m)
  (tab, game) = start()
  (width, height) = each((390, 844), (844, 390))
  tab.resize(width, height, pixel_ratio: 3.0)
  wait(500ms)

  // This looks up through flag 1, in rows of a pixel, for ink with the white paper to its left.
  (x, y) = in_scene(tab, top_of(game.heap, game.toys[0].place))
  inked_rows = List.filled_by(24, up => y - 4.0 - F64(up)).count(row => {
    colors = [2.5, 6.5, 7.5, 8.5].map(across => tab.color_at(scene(), x + across, row))
    colors[0].b > 240 and colors[1..].any(color => color.r < 160)
  })

  expect inked_rows >= 11
}

test "a flag changes sides while the hint's arrow would cross its number" {
  set_time_limit(3m)
  (tab, game) = start_after(2)
  rocket = top_of(game.heap, game.toys[2].place)
  on_left = Point { x: rocket.x - 56.0, y: rocket.y - 23.0 }
  white = TestColor { r: 255, g: 255, b: 255, a: 255 }
  expect color_at(tab, on_left) != white
  ask(tab, 3)
  expect color_at(tab, on_left) == white
}
