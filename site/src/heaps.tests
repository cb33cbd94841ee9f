import test_tabs { BrowserTab, css, open_tab, wait }
import ./helpers { at }
import ./player { click_on, pebbles_left, start }
import ./puzzle { Puzzle }

with test_tabs

fn shows_fresh_heap(tab: BrowserTab, heap_number: Int) -> Bool {
  grains = Puzzle.numbered(heap_number).start.heap.starting_count.with_commas()
  tab.texts(css(".heap-name b")) == ["Heap {heap_number}"]
    and tab.texts(css(".grains dd")) == [grains, "0", grains]
    and pebbles_left(tab) == "10 pebbles left"
}

test "a pebble in the air doesn't land on the next heap, and the address follows along" {
  set_time_limit(2m)
  (tab, game) = start()
  expect tab.is_disabled("Go to the previous heap")
  click_on(tab, game, at(6, 13))
  tab.click("Go to the next heap")
  wait(3s)
  expect shows_fresh_heap(tab, 2) and tab.address() == "/?heap=2"
  tab.click("Go to the previous heap")
  expect shows_fresh_heap(tab, 1)
  tab.back()
  expect shows_fresh_heap(tab, 2)
}

test "a link opens its heap, and the first heap follows the last" {
  set_time_limit(2m)
  tab = open_tab("/?heap=9999")
  expect shows_fresh_heap(tab, 9999)
  tab.click("Go to the next heap")
  expect shows_fresh_heap(tab, 1)
}

test "a link to no heap opens the first" {
  set_time_limit(2m)
  expect shows_fresh_heap(open_tab("/?heap={each("0", "sand", "99999999999999999999")}"), 1)
}
