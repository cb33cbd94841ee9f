import test_tabs { BrowserTab, open_tab, wait }
import ./player { start, throw_first, throw_tenth }
import ./readings { heading, pebbles_left, results_title, shows_fresh_heap }

with test_tabs

test "a saved score that no game could earn isn't shown, and other heaps' scores still are" {
  set_time_limit(2m)
  tab = open_tab("/")
  tab.store(:local, "scores", "\{\"best\":[[1,{each(99, 7, -1)}],[2,5]]}")
  expect heading(tab) == ["Heap 1"]
  tab.click("Go to the next heap")
  expect heading(tab) == ["Heap 2", "Best: 5 toys"]
}

test "a finished game replaces an impossible score, and leaves the others" {
  set_time_limit(3m)
  (tab, _) = start()
  tab.store(:local, "scores", `{"best":[[1,99],[2,5]]}`)
  throw_first(tab, 10)
  expect tab.stored(:local, "scores") == `{"best":[[1,2],[2,5]]}`
}

test "the least and the most that a game can earn are shown" {
  set_time_limit(2m)
  tab = open_tab("/")
  for score in [0, 6] {
    tab.store(:local, "scores", "\{\"best\":[[1,{score}]]}")
    expect heading(tab) == ["Heap 1", "Best: {score} toys"]
  }
}

test "the best with hints is shown only if it's higher, or there's no other" {
  set_time_limit(2m)
  tab = open_tab("/")
  cases: List<(Text, List<Text>)> = [
    (`{"best":[[1,2]],"with_hints":[[1,3]]}`, ["Best: 2 toys", "With hints: 3 toys"]),
    (`{"best":[[1,3]],"with_hints":[[1,3]]}`, ["Best: 3 toys"]),
    (`{"best":[[1,4]],"with_hints":[[1,3]]}`, ["Best: 4 toys"]),
    (`{"best":[[2,4]],"with_hints":[[1,0],[2,5]]}`, ["With hints: 0 toys"]),
  ]

  for (text, shown) in cases {
    tab.store(:local, "scores", text)
    expect heading(tab)[1..] == shown
  }
}

test "saved text that can't be read counts as no scores" {
  set_time_limit(2m)
  tab = open_tab("/")
  tab.store(:local, "scores", each("sand", `{"best":[[1,2.5]]}`))
  tab.reload()
  expect shows_fresh_heap(tab, 1) and heading(tab) == ["Heap 1"]
}

fn headings_on(tab: BrowserTab, heap_numbers: [Int]) -> List<Text> {
  heap_numbers.map(number => {
    tab.visit("/?heap={number}")
    heading(tab).join(", ")
  })
}

test "a score that can't be read takes no other with it, before a game is recorded or after" {
  set_time_limit(4m)
  (tab, _) = start()
  tab.store(:local, "scores", "\{\"best\":[[2,5],[3,{each("2.5", "1e30", `"sand"`)}],[4,6]]}")
  expect headings_on(tab, [2, 3, 4, 1])
    == ["Heap 2, Best: 5 toys", "Heap 3", "Heap 4, Best: 6 toys", "Heap 1"]
  throw_first(tab, 10)
  tab.reload()
  expect headings_on(tab, [1, 2, 3, 4])
    == ["Heap 1, Best: 2 toys", "Heap 2, Best: 5 toys", "Heap 3", "Heap 4, Best: 6 toys"]
}

test "a game that's left during its last throw earns no score while it's away, on any heap" {
  set_time_limit(4m)
  (tab, _) = start()
  throw_first(tab, 9)
  throw_tenth(tab)
  expect pebbles_left(tab) == "0 pebbles left"
  tab.click("Go to the next heap")
  wait(5s)
  expect tab.stored(:local, "scores") is none
}

test "two tabs that finish together keep both of their scores" {
  set_time_limit(4m)
  (one, _) = start()
  (other, _) = start(heap_number: 2)
  throw_first(one, 9)
  throw_first(other, 9, heap_number: 2)
  throw_tenth(one)
  throw_tenth(other, heap_number: 2)
  wait(10s)
  expect results_title(other) == "4 of 6 toys rescued"
  one.visit("/?heap=2")
  other.visit("/?heap=1")
  expect heading(one) == ["Heap 2", "Best: 4 toys"]
  expect heading(other) == ["Heap 1", "Best: 2 toys"]
}
