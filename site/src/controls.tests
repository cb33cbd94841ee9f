import random
import test_tabs { BoundingBox, BrowserTab, css, wait }
import ./camera { Point }
import ./helpers { mixed_throws }
import ./player { ask, press_at, start, start_on_phone, throw, throw_each, throw_first }
import ./puzzle { Puzzle }
import ./readings { color_at, heading, middle_of, pebbles_left, results_title }

with test_tabs

test "the child stands where they're told to" {
  (tab, _) = start()
  (left, middle) = (Point { x: 87.0, y: 560.0 }, Point { x: 500.0, y: 650.0 })
  expect color_at(tab, left).a == 0 and color_at(tab, middle).a == 255
  tab.click("Left")
  expect color_at(tab, left).a == 255 and color_at(tab, middle).a == 0
  expect tab.texts(css(".segmented [aria-pressed=true]")) == ["Left"]
}

test "playing the solution by hand, from each of its stances, rescues every toy and sets a best score" {
  set_time_limit(3m)
  var (tab, game) = start()
  throw_each(tab, edit game, Puzzle.numbered(1).solution)
  expect tab.texts(css("#toys-clear")) == ["6 of 6 toys clear"]
  expect tab.count(css(".cover .sandy")) == 0
  wait(2s)
  expect results_title(tab) == "6 of 6 toys rescued"
  tab.click("Next heap")
  expect heading(tab) == ["Heap 2"]
  tab.visit("/")
  expect heading(tab) == ["Heap 1", "Best: 6 toys"]
}

test "the sound stays off after a reload" {
  (tab, _) = start()
  tab.click("Turn sound off")
  tab.reload()
  tab.click("Turn sound on")
  expect tab.is_visible("Turn sound off")
}

test "two taps in one spot on the next-heap arrow turn two pages, and leave the game between alone" {
  set_time_limit(3m)
  (width, height) = each((390, 844), (360, 640), (768, 1024))
  (tab, _) = start_on_phone(width, height, heap_number: 2)
  tab.store(:local, "scores", `{"best":[],"with_hints":[[1,2]]}`)
  throw_first(tab, 3, heap_number: 2)
  tab.tap("Go to the previous heap")
  wait(1s)
  arrow = tab.bounding_box("Go to the next heap")
  place = Point { ..middle_of(arrow), x: arrow.x + arrow.width - 6.0 }
  for _ in 0..2 {
    press_at(tab, css("main"), place, true)
    wait(500ms)
  }

  expect heading(tab) == ["Heap 3"]
  tab.tap("Go to the previous heap")
  expect pebbles_left(tab) == "7 pebbles left"
  tab.reload()
  expect heading(tab) == ["Heap 2"] and pebbles_left(tab) == "7 pebbles left"
}

// Between them, these heaps have every set of scores, and the shortest and longest numbers.
const varied_scores = `{"best":[[2,2],[4,1],[9999,3]],"with_hints":[[3,5],[4,6],[9999,6]]}`

fn toolbar_places(tab: BrowserTab) -> List<BoundingBox> {
  tab.bounding_boxes(css(".toolbar > button"))
}

// Its lines are whole, between the arrows, and not on top of each other.
fn expect_readable_name(tab: BrowserTab) {
  lines = tab.bounding_boxes(css(".heap-name > *"))
  others = toolbar_places(tab) + tab.bounding_boxes(css("hgroup, #scene"))
  expect not tab.overflows_horizontally(css("html, .heap-name, .heap-name > *"))
  for i, line in lines {
    expect line.y >= 0.0 and not (others + lines[..i]).any(other => other.overlaps(line))
  }
}

test "in any window, the toolbar's buttons are in the same places on every heap, and its scores can be read" {
  set_time_limit(4m)
  (tab, _) = if each(false, true) { start_on_phone(390, 844) } else { start() }
  tab.store(:local, "scores", varied_scores)
  var rng = random.new(1)
  windows = [(320, 568), (390, 844), (844, 390), (1280, 800)]
    + List.filled_by(8, _ => (rng.between(320, 1100), rng.between(320, 900)))

  var on_first_heap = Map<(Int, Int), List<BoundingBox>>()
  for heap_number in [1, 2, 3, 4, 1000, 9999] {
    tab.visit("/?heap={heap_number}")
    for (width, height) in windows {
      tab.resize(width, height)
      places = toolbar_places(tab)
      expect places == on_first_heap.get_or_insert((width, height), places)
      expect_readable_name(tab)
    }
  }

  expect heading(tab) == ["Heap 9999", "Best: 3 toys", "With hints: 6 toys"]
}

// A button shrinks a little about its middle when it's pressed.
fn toolbar_middles(tab: BrowserTab) -> List<Point> {
  toolbar_places(tab).map(middle_of).map(it => Point { x: it.x.round(), y: it.y.round() })
}

test "however far the page is scrolled, paging moves no button and changes no game" {
  set_time_limit(4m)
  (width, height, scroll) = each((320, 568, 110), (390, 844, 80), (844, 390, 15), (1366, 625, 30))
  var (tab, game) = start_on_phone(width, height, heap_number: 2)
  tab.store(:local, "scores", varied_scores)
  throw(tab, edit game, mixed_throws()[0])
  ask(tab, 1)
  tab.visit("/")
  top = toolbar_middles(tab)[0].y
  tab.scroll_by(css("h1"), 0.0, F64(scroll))
  (places, kept) = (toolbar_middles(tab), tab.stored(:local, "game/2"))
  expect places[0].y == top - F64(scroll) and kept is not none

  // The previous arrow is the first button, and the next arrow is the second.
  for (arrow, heap_number) in [(1, 2), (1, 3), (1, 4), (0, 3), (0, 2), (0, 1)] {
    press_at(tab, css("main"), places[arrow], true)
    wait(500ms)
    expect heading(tab)[0] == "Heap {heap_number}"
    expect toolbar_middles(tab) == places and tab.stored(:local, "game/2") == kept
  }
}
