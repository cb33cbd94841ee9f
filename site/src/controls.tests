import test_tabs { css, wait }
import ./camera { Point }
import ./player { color_at, mixed_throws, pebbles_left, press_at, start, start_on_phone, throw }
import ./puzzle { Puzzle }

with test_tabs

test "the child stands where they're told to" {
  (tab, _) = start()
  (left, middle) = (Point { x: 87.0, y: 560.0 }, Point { x: 500.0, y: 650.0 })
  expect color_at(tab, left).a == 0 and color_at(tab, middle).a == 255
  tab.click("Left")
  expect color_at(tab, left).a == 255 and color_at(tab, middle).a == 0
  expect tab.texts(css(".segmented [aria-pressed=true]")) == ["Left"]
}

test "playing the solution by hand, from each of its stances, rescues every toy and sets a best score" {
  set_time_limit(3m)
  (tab, first) = start()
  var game = first
  for pebble in Puzzle.numbered(1).solution { throw(tab, edit game, pebble) }
  expect tab.texts(css("#toys-clear")) == ["6 of 6 toys clear"]
  expect tab.count(css(".cover .sandy")) == 0
  wait(2s)
  expect tab.texts(css("dialog h2")) == ["6 of 6 toys rescued"]
  tab.click("Next heap")
  expect tab.texts(css(".heap-name > *")) == ["Heap 2"]
  tab.visit("/")
  expect tab.texts(css(".heap-name > *")) == ["Heap 1", "Best: 6 toys"]
}

test "the sound stays off after a reload" {
  (tab, _) = start()
  tab.click("Turn sound off")
  tab.reload()
  tab.click("Turn sound on")
  expect tab.is_visible("Turn sound off")
}

test "two taps in one spot on the next-heap arrow turn two pages, and leave the game between alone" {
  set_time_limit(3m)
  (width, height) = each((390, 844), (360, 640), (768, 1024))
  var (tab, game) = start_on_phone(width, height, heap_number: 2)
  tab.store(:local, "scores", `{"best":[],"with_hints":[[1,2]]}`)
  for pebble in mixed_throws()[..3] { throw(tab, edit game, pebble) }
  tab.tap("Go to the previous heap")
  wait(1s)
  arrow = tab.bounding_box("Go to the next heap")
  place = Point { x: arrow.x + arrow.width - 6.0, y: arrow.y + arrow.height / 2.0 }
  for _ in 0..2 {
    press_at(tab, css("main"), place, true)
    wait(500ms)
  }

  expect tab.texts(css(".heap-name b")) == ["Heap 3"]
  tab.tap("Go to the previous heap")
  expect pebbles_left(tab) == "7 pebbles left"
  tab.reload()
  expect tab.texts(css(".heap-name b")) == ["Heap 2"] and pebbles_left(tab) == "7 pebbles left"
}
