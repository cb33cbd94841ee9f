import test_tabs { BrowserTab, css, open_tab, wait }
import ./helpers { at }
import ./player { click_on, start, throw_first }
import ./puzzle { Puzzle }
import ./readings { Grains, grains, heading, pebbles_left }

with test_tabs

fn shows_fresh_heap(tab: BrowserTab, heap_number: Int) -> Bool {
  all = Puzzle.numbered(heap_number).start.heap.starting_count.with_commas()
  heading(tab) == ["Heap {heap_number}"]
    and grains(tab) == Grains { on_heap: all, spilled: "0", in_all: all }
    and pebbles_left(tab) == "10 pebbles left"
}

test "a pebble in the air doesn't land on the next heap, and the address follows along" {
  set_time_limit(2m)
  (tab, game) = start()
  expect tab.is_disabled("Go to the previous heap")
  click_on(tab, game, at(6, 13))
  tab.click("Go to the next heap")
  wait(3s)
  expect shows_fresh_heap(tab, 2) and tab.address() == "/?heap=2"
  tab.click("Go to the previous heap")
  expect heading(tab) == ["Heap 1"] and pebbles_left(tab) == "9 pebbles left"
  expect grains(tab) == Grains { on_heap: "76,366", spilled: "3,665", in_all: "80,031" }
  tab.back()
  expect shows_fresh_heap(tab, 2)
}

test "a link opens its heap, and the first heap follows the last" {
  set_time_limit(2m)
  tab = open_tab("/?heap=9999")
  expect shows_fresh_heap(tab, 9999)
  tab.click("Go to the next heap")
  expect shows_fresh_heap(tab, 1)
}

test "a link to no heap opens the first" {
  set_time_limit(2m)
  named = each("0", "-1", "10000", "sand", "99999999999999999999")
  expect shows_fresh_heap(open_tab("/?heap={named}"), 1)
}

test "a saved score that no game could earn isn't shown, and other heaps' scores still are" {
  set_time_limit(2m)
  tab = open_tab("/")
  tab.store(:local, "scores", "\{\"best\":[[1,{each(99, 7, -1)}],[2,5]]}")
  expect heading(tab) == ["Heap 1"]
  tab.click("Go to the next heap")
  expect heading(tab) == ["Heap 2", "Best: 5 toys"]
}

test "a finished game replaces an impossible score, and leaves the others" {
  set_time_limit(3m)
  (tab, _) = start()
  tab.store(:local, "scores", `{"best":[[1,99],[2,5]]}`)
  throw_first(tab, 10)
  expect tab.stored(:local, "scores") == `{"best":[[1,2],[2,5]]}`
}

test "the least and the most that a game can earn are shown" {
  set_time_limit(2m)
  tab = open_tab("/")
  for score in [0, 6] {
    tab.store(:local, "scores", "\{\"best\":[[1,{score}]]}")
    expect heading(tab) == ["Heap 1", "Best: {score} toys"]
  }
}

test "the best with hints is shown only if it's higher, or there's no other" {
  set_time_limit(2m)
  tab = open_tab("/")
  cases: List<(Text, List<Text>)> = [
    (`{"best":[[1,2]],"with_hints":[[1,3]]}`, ["Best: 2 toys", "With hints: 3 toys"]),
    (`{"best":[[1,3]],"with_hints":[[1,3]]}`, ["Best: 3 toys"]),
    (`{"best":[[1,4]],"with_hints":[[1,3]]}`, ["Best: 4 toys"]),
    (`{"best":[[2,4]],"with_hints":[[1,0],[2,5]]}`, ["With hints: 0 toys"]),
  ]

  for (text, shown) in cases {
    tab.store(:local, "scores", text)
    expect heading(tab)[1..] == shown
  }
}

test "saved text that can't be read counts as no scores" {
  set_time_limit(2m)
  tab = open_tab("/")
  tab.store(:local, "scores", each("sand", `{"best":[[1,2.5]]}`))
  tab.reload()
  expect shows_fresh_heap(tab, 1) and heading(tab) == ["Heap 1"]
}

fn headings_on(tab: BrowserTab, heap_numbers: [Int]) -> List<Text> {
  heap_numbers.map(number => {
    tab.visit("/?heap={number}")
    heading(tab).join(", ")
  })
}

test "a score that can't be read takes no other with it, before a game is recorded or after" {
  set_time_limit(4m)
  (tab, _) = start()
  tab.store(:local, "scores", "\{\"best\":[[2,5],[3,{each("2.5", "1e30", `"sand"`)}],[4,6]]}")
  expect headings_on(tab, [2, 3, 4, 1])
    == ["Heap 2, Best: 5 toys", "Heap 3", "Heap 4, Best: 6 toys", "Heap 1"]
  throw_first(tab, 10)
  tab.reload()
  expect headings_on(tab, [1, 2, 3, 4])
    == ["Heap 1, Best: 2 toys", "Heap 2, Best: 5 toys", "Heap 3", "Heap 4, Best: 6 toys"]
}

test "each press of an arrow is a step that Back undoes, however quickly they come" {
  set_time_limit(2m)
  tab = open_tab("/")
  for _ in 0..2 { tab.press_in("Go to the next heap", "enter") }
  expect tab.address() == "/?heap=3"
  tab.back()
  expect shows_fresh_heap(tab, 2)
}
