import test_tabs { BrowserTab, becomes_true, css, role, wait }
import ./helpers { at, lob }
import ./player { click_on, start, throw_first, wait_for_slide }
import ./readings { grains, heading, pebbles_left, scene }

with test_tabs

fn watch_demo() -> BrowserTab {
  (tab, _) = start()
  throw_first(tab, 10)
  wait(2s)
  tab.click("Show me how")
  tab
}

test "the demonstration rescues every toy, can't be disturbed, and earns no score" {
  set_time_limit(4m)
  tab = watch_demo()
  tab.click(scene())
  tab.press_in(scene(), "1")
  expect pebbles_left(tab) == "10 pebbles left"
  wait(45s)
  expect pebbles_left(tab) == "0 pebbles left" and tab.count(role(:dialog)) == 0
  expect tab.texts(css("#toys-clear")) == ["6 of 6 toys clear"]
  expect heading(tab) == ["Heap 1", "Best: 2 toys"]
}

test "the player can take over partway through the demonstration" {
  set_time_limit(4m)
  tab = watch_demo()
  wait(2s)
  expect pebbles_left(tab) == "9 pebbles left"
  tab.click("My turn")
  wait(5s)
  expect pebbles_left(tab) == "10 pebbles left"
  tab.click(scene())
  expect pebbles_left(tab) == "9 pebbles left"
}

test "a throw does the same at any frame rate, and if the tab is hidden during its slide" {
  set_time_limit(4m)
  (tab, first) = start()
  tab.set_frame_rate(each(1, 60))
  click_on(tab, first, at(6, 13))
  expect becomes_true(30s, () => grains(tab).spilled != "0")
  expect tab.is_visible("There it goes…")
  tab.hide()
  wait(1m)
  tab.show()
  wait_for_slide(tab)

  var played = copy first
  played.play(lob(6, 13))
  expect grains(tab).spilled == played.heap.spilled.with_commas()
  expect tab.is_visible("An enormous avalanche! 445 cells gave way, 39% of the heap.")
}
