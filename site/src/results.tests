import random
import test_tabs { BoundingBox, BrowserTab, becomes_true, css, role, wait }
import ./camera { Point }
import ./helpers { after_throws, at, lob, mixed_throws }
import ./player {
  click_on, keep_first, press_at, start, start_after, start_on_phone, throw, throw_each,
  throw_first, throw_tenth, wait_for_slide,
}
import ./readings {
  are_results_open, charted, grains, heading, in_window, middle_of, pebbles_left, results_title,
  scene,
}

with test_tabs

test verdict {
  0 => "The heap keeps its secrets"
  1 => "It’s a start"
  2 => "It’s a start"
  3 => "A good day’s digging"
  4 => "A good day’s digging"
  5 => "So close!"
  6 => "Everyone’s home for tea!"
}

test "a game that clears no toy still gets its results, its chart and a score" {
  set_time_limit(3m)
  var (tab, game) = start()
  throw_each(tab, edit game, List.filled(10, lob(0, 26)))
  wait(2s)
  expect results_title(tab) == "0 of 6 toys rescued" and tab.count(css(".rescued")) == 0
  expect tab.texts(css(".missed small")) == [
    "still buried", "still buried", "still buried", "peeking out", "still buried", "still buried",
  ]
  expect tab.count(css(".chart li")) == 10
  expect heading(tab) == ["Heap 1", "Best: 0 toys"]
}

test "after ten throws, the page shows the rescued toys and charts the avalanches" {
  set_time_limit(3m)
  var (tab, game) = start()
  tab.store(:local, "scores", `{"best":[[1,4]]}`)
  for pebble in mixed_throws() {
    expect not tab.is_visible("See the results")
    throw(tab, edit game, pebble)
  }

  click_on(tab, game, at(0, 10))
  wait(3s)
  expect pebbles_left(tab) == "0 pebbles left"
  expect results_title(tab) == "2 of 6 toys rescued"
  expect tab.texts(css(".rescued b")) == ["robot", "teddy"]
  expect tab.texts(css(".missed b")) == ["boat", "duck", "rocket", "car"]
  expect tab.texts(css(".missed small"))
    == ["peeking out", "buried again", "peeking out", "buried again"]

  expect game.avalanches.map(it => it.cells) == [445, 321, 15, 31, 0, 12, 0, 78, 107, 1]
  expect charted(tab) == "0 0 1 12 15 31 78 107 321 445"
  expect tab.texts(css(".chart li small")).join(" ") == "5 7 10 6 3 4 8 9 2 1"
  expect tab.name_of(css(".chart li:last-child")) == "Throw 1: 445 cells, enormous"

  // Each bar reaches the line of its own magnitude, and not the next.
  lines = tab.bounding_boxes(css(".band")).map(band => band.y + band.height)
  tops = tab.bounding_boxes(css(".chart li b")).map(label => label.y + label.height)
  expect tops.map(top => lines.count(line => top <= line + 0.1)) == [0, 0, 1, 2, 2, 3, 3, 4, 5, 5]

  tab.click("Close")
  wait(3s)
  expect tab.count(role(:dialog)) == 0
  tab.click("See the results")
  tab.click("Try again")
  expect pebbles_left(tab) == "10 pebbles left" and tab.count(role(:dialog)) == 0

  // The earlier score was better, so it stands.
  expect heading(tab) == ["Heap 1", "Best: 4 toys"]
}

test "starting over in the middle of a flight or a slide leaves nothing of it behind" {
  set_time_limit(2m)
  (tab, game) = start()
  fresh = tab.screen()
  click_on(tab, game, at(6, 13))
  wait(each(500ms, 2500ms))
  tab.click("Start over")
  wait(5s)
  expect tab.screen() == fresh
}

// Ends a game in a window of this size, and returns as soon as "See the results" appears, with its
// box.
fn reach_the_button(width: Int, height: Int) -> (BrowserTab, BoundingBox) {
  (tab, _) = start_after(9)
  tab.resize(width, height)
  throw_tenth(tab)
  wait_for_slide(tab)
  expect not are_results_open(tab)
  (tab, tab.bounding_box("See the results"))
}

test "a late click on See the results leaves them open, and their buttons work soon after" {
  set_time_limit(3m)
  (width, height) = each((1366, 625), (1280, 800))
  (tab, button) = reach_the_button(width, height)
  expect becomes_true(2s, () => are_results_open(tab))
  wait(250ms)
  press_at(tab, css("dialog"), middle_of(button), false)
  wait(1750ms)
  expect results_title(tab) == "2 of 6 toys rescued"
  expect charted(tab) == "0 0 1 12 15 31 78 107 321 445"
  tab.click("Show me how")
  expect tab.is_visible("Here’s one way to rescue them all.")
}

test "a second click on See the results leaves them open, and Escape closes them at once" {
  set_time_limit(3m)
  (tab, button) = reach_the_button(1366, 625)
  tab.click("See the results")
  wait(600ms)
  press_at(tab, css("dialog"), middle_of(button), false)
  expect are_results_open(tab)
  tab.press("escape")
  expect not are_results_open(tab) and tab.is_visible("See the results")
}

test "closing the results ends the wait, so See the results opens them again within that second" {
  set_time_limit(3m)
  (tab, _) = start()
  tab.resize(1366, 625)
  throw_first(tab, 10)
  expect becomes_true(2s, () => are_results_open(tab))
  wait(200ms)
  tab.press("escape")
  expect not are_results_open(tab)
  wait(200ms)
  press_at(tab, css("main"), middle_of(tab.bounding_box("See the results")), false)
  expect are_results_open(tab)
}

fn reopen(tab: BrowserTab) {
  wait(1s)
  if are_results_open(tab) { tab.press("escape") }
  tab.press_in("See the results", "enter")
}

test "for a second after the results open, no press where their button was does anything" {
  set_time_limit(4m)
  (width, height) = each((1366, 625), (1024, 700), (1280, 800), (390, 844), (844, 390))
  (tab, button) = reach_the_button(width, height)
  expect becomes_true(2s, () => are_results_open(tab))
  results = tab.screen()
  var rng = random.new(width)
  for turn in 0..8 {
    place = Point {
      x: button.x + 1.0 + (button.width - 2.0) * rng.float(),
      y: button.y + 1.0 + (button.height - 2.0) * rng.float(),
    }

    // The first press comes after they've opened by themselves.
    if turn > 0 { reopen(tab) }
    wait(Duration.from_ms(if turn == 7 { 900 } else { rng.below(700) }))
    press_at(tab, css("dialog"), place, turn % 2 == 1)
    wait(1s)
    expect tab.screen() == results and tab.is_focused(css("dialog h2"))
  }
}

test "a press there does nothing even if it began before the results opened, or ends after that second" {
  set_time_limit(4m)
  (width, height) = each((1366, 625), (1280, 800))
  (tab, button) = reach_the_button(width, height)
  wait(700ms)
  tab.finger_down("See the results", button.width / 2.0, button.height / 2.0)
  expect becomes_true(1s, () => are_results_open(tab))
  results = tab.screen()
  tab.finger_up()
  expect tab.screen() == results

  reopen(tab)
  wait(900ms)
  dialog = tab.bounding_box(css("dialog"))
  tab.point_at(css("dialog"), middle_of(button).x - dialog.x, middle_of(button).y - dialog.y)
  tab.pointer_down()
  wait(300ms)
  tab.pointer_up()
  expect tab.screen() == results
}

test "keys and presses elsewhere work at once, and a press there works after the second" {
  set_time_limit(4m)
  (tab, button) = reach_the_button(1280, 800)
  for is_finger in [false, true] {
    for (delay, place) in [
      (0ms, Point { ..middle_of(button), x: button.x - 3.0 }),
      (0ms, Point { ..middle_of(button), x: button.x + button.width + 3.0 }),
      (0ms, Point { ..middle_of(button), y: button.y - 3.0 }),
      (0ms, Point { ..middle_of(button), y: button.y + button.height + 3.0 }),
      (1050ms, middle_of(button)),
    ] {
      reopen(tab)
      wait(delay)
      press_at(tab, css("dialog"), place, is_finger)
      expect not are_results_open(tab)
    }
  }

  // A press that did nothing holds up neither the keys nor the next press.
  for is_key in [false, true] {
    reopen(tab)
    press_at(tab, css("dialog"), middle_of(button), false)
    expect are_results_open(tab)
    if is_key { tab.press_in("Close", "enter") } else { tab.click("Close") }
    expect not are_results_open(tab)
  }
}

// This is farther than any window can scroll.
const to_the_foot = 5000.0

fn scrolled(tab: BrowserTab) -> F64 { 0.0 - tab.bounding_box(css("html")).y }

fn expect_stays_scrolled(tab: BrowserTab, pixels: F64) {
  expect scrolled(tab) == pixels
  wait(2s)
  expect scrolled(tab) == pixels
}

// Unlike `throw_first`, this scrolls nothing into view, and returns while the last is in the air.
fn throw_first_unscrolled(tab: BrowserTab, count: Int, heap_number: Int = 1) {
  var game = after_throws(0, heap_number: heap_number)
  for pebble in mixed_throws()[..count] {
    wait_for_slide(tab)
    press_at(tab, css("main"), in_window(tab, camera.top_of(game.heap, pebble.target)), false)
    game.play(pebble)
  }
}

fn wait_for_results(tab: BrowserTab) {
  expect becomes_true(30s, () => are_results_open(tab))
  wait(2s)
}

test "on a phone that's scrolled to its foot, Next heap shows the whole of the new heap" {
  set_time_limit(4m)
  (width, height) = each((390, 844), (360, 640), (844, 390))
  (tab, _) = start_on_phone(width, height)
  throw_first_unscrolled(tab, 10)
  tab.scroll_by(scene(), 0.0, to_the_foot)
  wait_for_results(tab)
  expect results_title(tab) == "2 of 6 toys rescued" and scrolled(tab) > 0.0
  tab.tap("Next heap")
  expect_stays_scrolled(tab, 0.0)
  picture = tab.bounding_box(scene())
  expect picture.y >= 0.0 and picture.y + picture.height <= F64(height)
  expect heading(tab) == ["Heap 2"] and pebbles_left(tab) == "10 pebbles left"
  expect grains(tab).on_heap == "81,959"
}

test "Enter on Next heap starts from the top, and an arrow then keeps the scroll" {
  set_time_limit(3m)
  (tab, _) = start()
  tab.resize(1366, 625)
  tab.scroll_by(scene(), 0.0, to_the_foot)
  throw_first_unscrolled(tab, 10)
  wait_for_results(tab)
  expect scrolled(tab) > 0.0
  tab.press_in("Next heap", "enter")
  expect heading(tab) == ["Heap 2"]
  expect_stays_scrolled(tab, 0.0)
  tab.scroll_by(scene(), 0.0, 30.0)
  press_at(tab, css("main"), middle_of(tab.bounding_box("Go to the next heap")), false)
  expect heading(tab) == ["Heap 3"]
  expect_stays_scrolled(tab, 30.0)
}

test "results that are opened again lead to the top of a game under way" {
  set_time_limit(3m)
  (tab, _) = start(heap_number: 2)
  tab.resize(800, 600)
  throw_first_unscrolled(tab, 2, heap_number: 2)
  tab.click("Go to the previous heap")
  tab.scroll_by(css("h1"), 0.0, 150.0)
  throw_first_unscrolled(tab, 10)
  wait_for_results(tab)
  tab.press("escape")
  expect_stays_scrolled(tab, 150.0)
  tab.click("See the results")
  wait_for_results(tab)
  expect scrolled(tab) == 150.0
  tab.click("Next heap")
  expect_stays_scrolled(tab, 0.0)
  expect heading(tab) == ["Heap 2"] and pebbles_left(tab) == "8 pebbles left"
  expect grains(tab).spilled == "2,553"
}

test "the first heap follows the last from the top, and one Back returns to where the page was" {
  set_time_limit(3m)
  (tab, _) = start(heap_number: 9999)
  tab.resize(1366, 625)
  tab.scroll_by(scene(), 0.0, to_the_foot)
  throw_first_unscrolled(tab, 10, heap_number: 9999)
  wait_for_results(tab)
  foot = scrolled(tab)
  expect results_title(tab) == "5 of 6 toys rescued" and foot > 0.0
  tab.click("Next heap")
  expect_stays_scrolled(tab, 0.0)
  expect heading(tab) == ["Heap 1"] and pebbles_left(tab) == "10 pebbles left"
  tab.back()
  expect heading(tab) == ["Heap 9999", "Best: 5 toys"]
  expect pebbles_left(tab) == "10 pebbles left"
  expect_stays_scrolled(tab, foot)
}

test "the other ways out of the results leave the page scrolled as it was" {
  set_time_limit(4m)
  (tab, _) = start()
  tab.resize(800, 600)
  tab.scroll_by(css("h1"), 0.0, 150.0)
  throw_first_unscrolled(tab, 10)
  wait_for_results(tab)
  tab.click(each("Close", "Try again", "Show me how"))
  expect not are_results_open(tab) and heading(tab) == ["Heap 1", "Best: 2 toys"]
  expect_stays_scrolled(tab, 150.0)
}

type Press = mouse | finger | enter | space
type Opening = by_themselves | by_button | over_the_help

fn press_by(tab: BrowserTab, target: Str, press: Press) {
  match press {
    :mouse => tab.click(target)
    :finger => tab.tap(target)
    :enter | :space => tab.press_in(target, press.name)
  }
}

// Ends a game on the first heap, in a drawn window that's scrolled by a drawn amount. Returns the
// window's height.
fn open_scrolled_results(tab: BrowserTab, edit rng: random.Rng, opening: Opening) -> Int {
  (width, height) = (rng.between(320, 1400), rng.between(320, 630))
  tab.resize(width, height)
  keep_first(tab, 9)
  tab.visit("/")
  throw_tenth(tab)
  tab.scroll_by(scene(), 0.0, F64(rng.between(1, 600)))

  // Unlike `click`, `fire_event` doesn't scroll the button into view.
  if opening == :over_the_help { tab.fire_event("How to play", "click") }
  wait_for_results(tab)
  if opening == :by_button {
    tab.press("escape")
    tab.fire_event("See the results", "click")
    wait_for_results(tab)
  }

  expect scrolled(tab) > 0.0
  height
}

test "in any window and from any scroll, Next heap starts from the top, however it's reached and pressed" {
  set_time_limit(4m)
  press = each(Press.all)
  var rng = random.new(Int(press))
  (tab, _) = start_on_phone(390, 844)
  for opening in Opening.all {
    for throws in [0, 3] {
      keep_first(tab, throws, heap_number: 2)
      _ = open_scrolled_results(tab, edit rng, opening)
      press_by(tab, "Next heap", press)
      expect_stays_scrolled(tab, 0.0)
      if opening == :over_the_help { tab.click("Got it") }
      expect scrolled(tab) == 0.0 and tab.count(role(:dialog)) == 0
      expect heading(tab) == ["Heap 2"] and pebbles_left(tab) == "{10 - throws} pebbles left"
    }
  }
}

test "in any window and from any scroll, the results' other buttons leave the scroll alone" {
  set_time_limit(4m)
  press = each(Press.all)
  var rng = random.new(100 + Int(press))
  (tab, _) = start_on_phone(390, 844)
  for label in ["Close", "Try again", "Show me how"] {
    height = open_scrolled_results(tab, edit rng, Opening.all[rng.below(Opening.all.size)])
    (before, page_before) = (scrolled(tab), tab.bounding_box(css("html")))
    press_by(tab, label, press)
    expect not are_results_open(tab)
    if label == "Show me how" {
      // The demonstration's page is shorter, as it has no hints. So the browser may have to stop at
      // its foot, or may scroll by the difference to keep the list of toys still.
      page = tab.bounding_box(css("html"))
      expect scrolled(tab) == min(before, page.height.round() - F64(height))
        or scrolled(tab) == (before - (page_before.height - page.height)).round()
    } else {
      expect_stays_scrolled(tab, before)
    }
  }
}

test "a scroll that comes straight after Next heap is the player's own, and stands" {
  set_time_limit(3m)
  (tab, _) = reach_the_button(800, 600)
  wait_for_results(tab)
  tab.click("Next heap")
  tab.scroll_by(css("h1"), 0.0, 30.0)
  expect_stays_scrolled(tab, 30.0)
}
