import random
import test_tabs { BoundingBox, BrowserTab, becomes_true, css, role, wait }
import ./camera { Point }
import ./helpers { at }
import ./player {
  ask, ask_button, click_on, press_at, start, start_after, throw_first, throw_tenth, wait_for_slide,
}
import ./readings {
  are_results_open, charted, in_window, middle_of, pebbles_and_hints, pebbles_left, results_title,
  scene,
}

with test_tabs

test "a double click on the help's button doesn't go through to the sand behind it" {
  (tab, _) = start()
  tab.resize(2560, 1400)
  tab.click("How to play")
  tab.double_click("Got it")
  expect not tab.is_visible("How the heap works")
  expect pebbles_left(tab) == "10 pebbles left"
}

// Closes the open dialog with two quick presses on a button, or else on the sand that shows beside
// it.
fn expect_no_stray_throw(tab: BrowserTab, button: Str?, is_finger: Bool) {
  var place = in_window(tab, Point { x: 200.0, y: 400.0 })
  if button is some(label) { place = middle_of(tab.bounding_box(label)) }
  press_at(tab, css("dialog"), place, is_finger)
  wait(300ms)
  expect tab.count(role(:dialog)) == 0
  press_at(tab, scene(), Point { x: place.x - 3.0, y: place.y - 3.0 }, is_finger)
  expect pebbles_left(tab) == "10 pebbles left"

  // There's sand there, and a press that's meant for it still throws.
  wait(300ms)
  press_at(tab, scene(), place, is_finger)
  expect pebbles_left(tab) == "9 pebbles left"
}

test "no double click or double tap that closes the help throws a pebble" {
  set_time_limit(3m)
  (tab, _) = start()
  tab.resize(2560, 1400)
  tab.click("How to play")
  expect_no_stray_throw(tab, each(some("Got it"), none), each(false, true))
}

test "no double click that leaves the results throws the new game's first pebble" {
  set_time_limit(4m)
  (tab, _) = start()
  throw_first(tab, 10)
  tab.resize(2560, 1400)
  wait(2s)
  expect_no_stray_throw(tab, each("Try again", "Next heap"), false)
}

test "the second half of a double click that closes a dialog spends no hint, throws none and takes nothing back" {
  set_time_limit(3m)
  (tab, _) = start_after(2)
  ask(tab, 1)
  (button, after) = each(
    (ask_button(4), "8 pebbles left, 1 hint left"),
    (css(".throw-it"), "7 pebbles left, 2 hints left"),
    (css(".take-back button"), "9 pebbles left, 2 hints left"),
  )

  box = tab.bounding_box(button)
  place = Point { x: box.x + 9.0, y: box.y + 9.0 }
  is_finger = each(false, true)
  tab.click("How to play")
  press_at(tab, css("dialog"), place, is_finger)
  wait(300ms)
  expect tab.count(role(:dialog)) == 0
  for left in ["8 pebbles left, 2 hints left", after] {
    press_at(tab, button, place, is_finger)
    wait(300ms)
    expect pebbles_and_hints(tab) == left
  }
}

test "a click elsewhere on the sand throws, however soon it comes after a dialog" {
  (tab, game) = start()
  tab.click("How to play")
  tab.click("Got it")
  click_on(tab, game, at(0, 10))
  expect pebbles_left(tab) == "9 pebbles left"
}

// Ends a game in a window of this size, and returns as soon as "See the results" appears, with its
// box.
fn reach_the_button(width: Int, height: Int) -> (BrowserTab, BoundingBox) {
  (tab, _) = start_after(9)
  tab.resize(width, height)
  throw_tenth(tab)
  wait_for_slide(tab)
  expect not are_results_open(tab)
  (tab, tab.bounding_box("See the results"))
}

test "a late click on See the results leaves them open, and their buttons work soon after" {
  set_time_limit(3m)
  (width, height) = each((1366, 625), (1280, 800))
  (tab, button) = reach_the_button(width, height)
  expect becomes_true(2s, () => are_results_open(tab))
  wait(250ms)
  press_at(tab, css("dialog"), middle_of(button), false)
  wait(1750ms)
  expect results_title(tab) == "2 of 6 toys rescued"
  expect charted(tab) == "0 0 1 12 15 31 78 107 321 445"
  tab.click("Show me how")
  expect tab.is_visible("Here’s one way to rescue them all.")
}

test "a second click on See the results leaves them open, and Escape closes them at once" {
  set_time_limit(3m)
  (tab, button) = reach_the_button(1366, 625)
  tab.click("See the results")
  wait(600ms)
  press_at(tab, css("dialog"), middle_of(button), false)
  expect are_results_open(tab)
  tab.press("escape")
  expect not are_results_open(tab) and tab.is_visible("See the results")
}

test "closing the results ends the wait, so See the results opens them again within that second" {
  set_time_limit(3m)
  (tab, _) = start()
  tab.resize(1366, 625)
  throw_first(tab, 10)
  expect becomes_true(2s, () => are_results_open(tab))
  wait(200ms)
  tab.press("escape")
  expect not are_results_open(tab)
  wait(200ms)
  press_at(tab, css("main"), middle_of(tab.bounding_box("See the results")), false)
  expect are_results_open(tab)
}

fn reopen(tab: BrowserTab) {
  wait(1s)
  if are_results_open(tab) { tab.press("escape") }
  tab.press_in("See the results", "enter")
}

test "for a second after the results open, no press where their button was does anything" {
  set_time_limit(4m)
  (width, height) = each((1366, 625), (1024, 700), (1280, 800), (390, 844), (844, 390))
  (tab, button) = reach_the_button(width, height)
  expect becomes_true(2s, () => are_results_open(tab))
  results = tab.screen()
  var rng = random.new(width)
  for turn in 0..8 {
    place = Point {
      x: button.x + 1.0 + (button.width - 2.0) * rng.float(),
      y: button.y + 1.0 + (button.height - 2.0) * rng.float(),
    }

    // The first press comes after they've opened by themselves.
    if turn > 0 { reopen(tab) }
    wait(Duration.from_ms(if turn == 7 { 900 } else { rng.below(700) }))
    press_at(tab, css("dialog"), place, turn % 2 == 1)
    wait(1s)
    expect tab.screen() == results and tab.is_focused(css("dialog h2"))
  }
}

test "a press there does nothing even if it began before the results opened, or ends after that second" {
  set_time_limit(4m)
  (width, height) = each((1366, 625), (1280, 800))
  (tab, button) = reach_the_button(width, height)
  wait(700ms)
  tab.finger_down("See the results", button.width / 2.0, button.height / 2.0)
  expect becomes_true(1s, () => are_results_open(tab))
  results = tab.screen()
  tab.finger_up()
  expect tab.screen() == results

  reopen(tab)
  wait(900ms)
  dialog = tab.bounding_box(css("dialog"))
  tab.point_at(css("dialog"), middle_of(button).x - dialog.x, middle_of(button).y - dialog.y)
  tab.pointer_down()
  wait(300ms)
  tab.pointer_up()
  expect tab.screen() == results
}

test "keys and presses elsewhere work at once, and a press there works after the second" {
  set_time_limit(4m)
  (tab, button) = reach_the_button(1280, 800)
  for is_finger in [false, true] {
    for (delay, place) in [
      (0ms, Point { ..middle_of(button), x: button.x - 3.0 }),
      (0ms, Point { ..middle_of(button), x: button.x + button.width + 3.0 }),
      (0ms, Point { ..middle_of(button), y: button.y - 3.0 }),
      (0ms, Point { ..middle_of(button), y: button.y + button.height + 3.0 }),
      (1050ms, middle_of(button)),
    ] {
      reopen(tab)
      wait(delay)
      press_at(tab, css("dialog"), place, is_finger)
      expect not are_results_open(tab)
    }
  }

  // A press that did nothing holds up neither the keys nor the next press.
  for is_key in [false, true] {
    reopen(tab)
    press_at(tab, css("dialog"), middle_of(button), false)
    expect are_results_open(tab)
    if is_key { tab.press_in("Close", "enter") } else { tab.click("Close") }
    expect not are_results_open(tab)
  }
}
