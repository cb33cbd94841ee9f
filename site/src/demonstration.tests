import test_tabs { BrowserTab, css, role, wait }
import ./player { start, throw_first }
import ./readings { heading, pebbles_left, scene }

with test_tabs

fn watch_demo() -> BrowserTab {
  (tab, _) = start()
  throw_first(tab, 10)
  wait(2s)
  tab.click("Show me how")
  tab
}

test "the demonstration rescues every toy, can't be disturbed, and earns no score" {
  set_time_limit(4m)
  tab = watch_demo()
  tab.click(scene())
  tab.press_in(scene(), "1")
  expect pebbles_left(tab) == "10 pebbles left"
  wait(45s)
  expect pebbles_left(tab) == "0 pebbles left" and tab.count(role(:dialog)) == 0
  expect tab.texts(css("#toys-clear")) == ["6 of 6 toys clear"]
  expect heading(tab) == ["Heap 1", "Best: 2 toys"]
}

test "the player can take over partway through the demonstration" {
  set_time_limit(4m)
  tab = watch_demo()
  wait(2s)
  expect pebbles_left(tab) == "9 pebbles left"
  tab.click("My turn")
  wait(5s)
  expect pebbles_left(tab) == "10 pebbles left"
  tab.click(scene())
  expect pebbles_left(tab) == "9 pebbles left"
}
