import test_tabs { open_tab, wait }
import ./helpers { at }
import ./player { click_on, start }
import ./readings { Grains, grains, heading, pebbles_left, shows_fresh_heap }

with test_tabs

test "a pebble in the air doesn't land on the next heap, and the address follows along" {
  set_time_limit(2m)
  (tab, game) = start()
  expect tab.is_disabled("Go to the previous heap")
  click_on(tab, game, at(6, 13))
  tab.click("Go to the next heap")
  wait(3s)
  expect shows_fresh_heap(tab, 2) and tab.address() == "/?heap=2"
  tab.click("Go to the previous heap")
  expect heading(tab) == ["Heap 1"] and pebbles_left(tab) == "9 pebbles left"
  expect grains(tab) == Grains { on_heap: "76,366", spilled: "3,665", in_all: "80,031" }
  tab.back()
  expect shows_fresh_heap(tab, 2)
}

test "a link opens its heap, and the first heap follows the last" {
  set_time_limit(2m)
  tab = open_tab("/?heap=9999")
  expect shows_fresh_heap(tab, 9999)
  tab.click("Go to the next heap")
  expect shows_fresh_heap(tab, 1)
}

test "a link to no heap opens the first" {
  set_time_limit(2m)
  named = each("0", "-1", "10000", "sand", "99999999999999999999")
  expect shows_fresh_heap(open_tab("/?heap={named}"), 1)
}

test "each press of an arrow is a step that Back undoes, however quickly they come" {
  set_time_limit(2m)
  tab = open_tab("/")
  for _ in 0..2 { tab.press_in("Go to the next heap", "enter") }
  expect tab.address() == "/?heap=3"
  tab.back()
  expect shows_fresh_heap(tab, 2)
}
