import random
import test_tabs { BrowserTab, becomes_true, css, role, wait }
import ./camera
import ./helpers { after_throws, mixed_throws }
import ./player {
  keep_first, press_at, start, start_after, start_on_phone, throw_tenth, wait_for_slide,
}
import ./readings {
  are_results_open, grains, heading, in_window, middle_of, pebbles_left, results_title, scene,
}

with test_tabs

// This is farther than any window can scroll.
const to_the_foot = 5000.0

fn scrolled(tab: BrowserTab) -> F64 { 0.0 - tab.bounding_box(css("html")).y }

fn expect_stays_scrolled(tab: BrowserTab, pixels: F64) {
  expect scrolled(tab) == pixels
  wait(2s)
  expect scrolled(tab) == pixels
}

// Unlike `throw_first`, this scrolls nothing into view, and returns while the last is in the air.
fn throw_first_unscrolled(tab: BrowserTab, count: Int, heap_number: Int = 1) {
  var game = after_throws(0, heap_number: heap_number)
  for pebble in mixed_throws()[..count] {
    wait_for_slide(tab)
    press_at(tab, css("main"), in_window(tab, camera.top_of(game.heap, pebble.target)), false)
    game.play(pebble)
  }
}

fn wait_for_results(tab: BrowserTab) {
  expect becomes_true(30s, () => are_results_open(tab))
  wait(2s)
}

test "on a phone that's scrolled to its foot, Next heap shows the whole of the new heap" {
  set_time_limit(4m)
  (width, height) = each((390, 844), (360, 640), (844, 390))
  (tab, _) = start_on_phone(width, height)
  throw_first_unscrolled(tab, 10)
  tab.scroll_by(scene(), 0.0, to_the_foot)
  wait_for_results(tab)
  expect results_title(tab) == "2 of 6 toys rescued" and scrolled(tab) > 0.0
  tab.tap("Next heap")
  expect_stays_scrolled(tab, 0.0)
  picture = tab.bounding_box(scene())
  expect picture.y >= 0.0 and picture.y + picture.height <= F64(height)
  expect heading(tab) == ["Heap 2"] and pebbles_left(tab) == "10 pebbles left"
  expect grains(tab).on_heap == "81,959"
}

test "Enter on Next heap starts from the top, and an arrow then keeps the scroll" {
  set_time_limit(3m)
  (tab, _) = start()
  tab.resize(1366, 625)
  tab.scroll_by(scene(), 0.0, to_the_foot)
  throw_first_unscrolled(tab, 10)
  wait_for_results(tab)
  expect scrolled(tab) > 0.0
  tab.press_in("Next heap", "enter")
  expect heading(tab) == ["Heap 2"]
  expect_stays_scrolled(tab, 0.0)
  tab.scroll_by(scene(), 0.0, 30.0)
  press_at(tab, css("main"), middle_of(tab.bounding_box("Go to the next heap")), false)
  expect heading(tab) == ["Heap 3"]
  expect_stays_scrolled(tab, 30.0)
}

test "results that are opened again lead to the top of a game under way" {
  set_time_limit(3m)
  (tab, _) = start(heap_number: 2)
  tab.resize(800, 600)
  throw_first_unscrolled(tab, 2, heap_number: 2)
  tab.click("Go to the previous heap")
  tab.scroll_by(css("h1"), 0.0, 150.0)
  throw_first_unscrolled(tab, 10)
  wait_for_results(tab)
  tab.press("escape")
  expect_stays_scrolled(tab, 150.0)
  tab.click("See the results")
  wait_for_results(tab)
  expect scrolled(tab) == 150.0
  tab.click("Next heap")
  expect_stays_scrolled(tab, 0.0)
  expect heading(tab) == ["Heap 2"] and pebbles_left(tab) == "8 pebbles left"
  expect grains(tab).spilled == "2,553"
}

test "the first heap follows the last from the top, and one Back returns to where the page was" {
  set_time_limit(3m)
  (tab, _) = start(heap_number: 9999)
  tab.resize(1366, 625)
  tab.scroll_by(scene(), 0.0, to_the_foot)
  throw_first_unscrolled(tab, 10, heap_number: 9999)
  wait_for_results(tab)
  foot = scrolled(tab)
  expect results_title(tab) == "5 of 6 toys rescued" and foot > 0.0
  tab.click("Next heap")
  expect_stays_scrolled(tab, 0.0)
  expect heading(tab) == ["Heap 1"] and pebbles_left(tab) == "10 pebbles left"
  tab.back()
  expect heading(tab) == ["Heap 9999", "Best: 5 toys"]
  expect pebbles_left(tab) == "10 pebbles left"
  expect_stays_scrolled(tab, foot)
}

test "the other ways out of the results leave the page scrolled as it was" {
  set_time_limit(4m)
  (tab, _) = start()
  tab.resize(800, 600)
  tab.scroll_by(css("h1"), 0.0, 150.0)
  throw_first_unscrolled(tab, 10)
  wait_for_results(tab)
  tab.click(each("Close", "Try again", "Show me how"))
  expect not are_results_open(tab) and heading(tab) == ["Heap 1", "Best: 2 toys"]
  expect_stays_scrolled(tab, 150.0)
}

type Press = mouse | finger | enter | space
type Opening = by_themselves | by_button | over_the_help

fn press_by(tab: BrowserTab, target: Str, press: Press) {
  match press {
    :mouse => tab.click(target)
    :finger => tab.tap(target)
    :enter | :space => tab.press_in(target, press.name)
  }
}

// Ends a game on the first heap, in a drawn window that's scrolled by a drawn amount. Returns the
// window's height.
fn open_scrolled_results(tab: BrowserTab, edit rng: random.Rng, opening: Opening) -> Int {
  (width, height) = (rng.between(320, 1400), rng.between(320, 630))
  tab.resize(width, height)
  keep_first(tab, 9)
  tab.visit("/")
  throw_tenth(tab)
  tab.scroll_by(scene(), 0.0, F64(rng.between(1, 600)))

  // Unlike `click`, `fire_event` doesn't scroll the button into view.
  if opening == :over_the_help { tab.fire_event("How to play", "click") }
  wait_for_results(tab)
  if opening == :by_button {
    tab.press("escape")
    tab.fire_event("See the results", "click")
    wait_for_results(tab)
  }

  expect scrolled(tab) > 0.0
  height
}

test "in any window and from any scroll, Next heap starts from the top, however it's reached and pressed" {
  set_time_limit(4m)
  press = each(Press.all)
  var rng = random.new(Int(press))
  (tab, _) = start_on_phone(390, 844)
  for opening in Opening.all {
    for throws in [0, 3] {
      keep_first(tab, throws, heap_number: 2)
      _ = open_scrolled_results(tab, edit rng, opening)
      press_by(tab, "Next heap", press)
      expect_stays_scrolled(tab, 0.0)
      if opening == :over_the_help { tab.click("Got it") }
      expect scrolled(tab) == 0.0 and tab.count(role(:dialog)) == 0
      expect heading(tab) == ["Heap 2"] and pebbles_left(tab) == "{10 - throws} pebbles left"
    }
  }
}

test "in any window and from any scroll, the results' other buttons leave the scroll alone" {
  set_time_limit(4m)
  press = each(Press.all)
  var rng = random.new(100 + Int(press))
  (tab, _) = start_on_phone(390, 844)
  for label in ["Close", "Try again", "Show me how"] {
    height = open_scrolled_results(tab, edit rng, Opening.all[rng.below(Opening.all.size)])
    (before, page_before) = (scrolled(tab), tab.bounding_box(css("html")))
    press_by(tab, label, press)
    expect not are_results_open(tab)
    if label == "Show me how" {
      // The demonstration's page is shorter, as it has no hints. So the browser may have to stop at
      // its foot, or may scroll by the difference to keep the list of toys still.
      page = tab.bounding_box(css("html"))
      expect scrolled(tab) == min(before, page.height.round() - F64(height))
        or scrolled(tab) == (before - (page_before.height - page.height)).round()
    } else {
      expect_stays_scrolled(tab, before)
    }
  }
}

test "a scroll that comes straight after Next heap is the player's own, and stands" {
  set_time_limit(3m)
  (tab, _) = start_after(9)
  tab.resize(800, 600)
  throw_tenth(tab)
  wait_for_results(tab)
  tab.click("Next heap")
  tab.scroll_by(css("h1"), 0.0, 30.0)
  expect_stays_scrolled(tab, 30.0)
}
