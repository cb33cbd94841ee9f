import test_tabs { css, open_tab, wait }
import ./helpers { at }
import ./player { pebbles_left, point_at, start }

with test_tabs

test "the page opens on a heap of sand" {
  tab = open_tab("/")
  wait(100ms)
  box = tab.bounding_box(css("#scene"))
  sand = tab.color_at(css("#scene"), box.width / 2.0, box.height / 2.0)
  expect sand.a == 255 and sand.r > sand.g > sand.b
  expect tab.color_at(css("#scene"), 30.0, 30.0).a == 0
  expect tab.attribute(css("#scene"), "width") == box.width.to_fixed(0)
}

test "the help opens and closes, and Space on its button throws nothing" {
  (tab, game) = start()
  point_at(tab, game, at(0, 10))
  tab.press_in("How to play", "space")
  expect tab.is_visible("How the heap works")
  tab.click("Got it")
  expect not tab.is_visible("How the heap works")
  expect pebbles_left(tab) == "10 pebbles left"
}

test "the page fits a phone" {
  (tab, _) = start()
  tab.resize(340, 700)
  expect not tab.overflows_horizontally(css("html"))
}

test "nothing that's done at random breaks the page" {
  set_time_limit(4m)
  (tab, _) = start()
  tab.run_random_steps(40)
}

test "a double click on the help's button doesn't go through to the sand behind it" {
  (tab, _) = start()
  tab.resize(1920, 1080)
  tab.click("How to play")
  tab.double_click("Got it")
  expect not tab.is_visible("How the heap works")
  expect pebbles_left(tab) == "10 pebbles left"
}
