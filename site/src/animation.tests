import test_tabs { becomes_true, wait }
import ./helpers { at, lob }
import ./player { click_on, start, wait_for_slide }
import ./readings { grains }

with test_tabs

test "a throw does the same at any frame rate, and if the tab is hidden during its slide" {
  set_time_limit(4m)
  (tab, first) = start()
  tab.set_frame_rate(each(1, 60))
  click_on(tab, first, at(6, 13))
  expect becomes_true(30s, () => grains(tab).spilled != "0")
  expect tab.is_visible("There it goes…")
  tab.hide()
  wait(1m)
  tab.show()
  wait_for_slide(tab)

  var played = copy first
  played.play(lob(6, 13))
  expect grains(tab).spilled == played.heap.spilled.with_commas()
  expect tab.is_visible("An enormous avalanche! 445 cells gave way, 39% of the heap.")
}
