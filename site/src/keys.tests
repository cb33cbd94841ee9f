import test_tabs
import ./helpers { at }
import ./pebble { Pebble }
import ./player { start, wait_for_slide }
import ./readings { grains, pebbles_left, scene }

with test_tabs

test "the keys choose a stance, aim without leaving the box, and throw once however long they're held" {
  set_time_limit(2m)
  (tab, first) = start()
  tab.press_in(scene(), "space")
  expect pebbles_left(tab) == "10 pebbles left"
  for (key, times) in [("down", 20), ("up", 14), ("right", 7), ("left", 1), ("3", 1)] {
    for _ in 0..times { tab.press(key) }
  }

  tab.key_down("space")
  wait_for_slide(tab)
  tab.key_repeat("space")
  tab.key_up("space")
  expect pebbles_left(tab) == "9 pebbles left"

  var game = first
  game.play(Pebble { stance: :right, target: at(6, 12) })
  expect game.heap.spilled > 0
  expect grains(tab).spilled == game.heap.spilled.with_commas()
}
