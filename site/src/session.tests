import test_tabs { wait }
import ./helpers { at }
import ./player { click_on, start }

with test_tabs

test "starting over in the middle of a flight or a slide leaves nothing of it behind" {
  set_time_limit(2m)
  (tab, first) = start()
  fresh = tab.screen()
  click_on(tab, first, at(6, 13))
  wait(each(500ms, 2500ms))
  tab.click("Start over")
  wait(5s)
  expect tab.screen() == fresh
}
