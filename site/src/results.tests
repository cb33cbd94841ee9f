import random
import test_tabs { BoundingBox, BrowserTab, becomes_true, css, role, wait }
import ./camera { Point }
import ./helpers { at, lob, mixed_throws }
import ./player {
  click_on, press_at, start, start_after, throw, throw_each, throw_first, throw_tenth,
  wait_for_slide,
}
import ./readings { are_results_open, charted, heading, middle_of, pebbles_left, results_title }

with test_tabs

test verdict {
  0 => "The heap keeps its secrets"
  1 => "It’s a start"
  2 => "It’s a start"
  3 => "A good day’s digging"
  4 => "A good day’s digging"
  5 => "So close!"
  6 => "Everyone’s home for tea!"
}

test "a game that clears no toy still gets its results, its chart and a score" {
  set_time_limit(3m)
  var (tab, game) = start()
  throw_each(tab, edit game, List.filled(10, lob(0, 26)))
  wait(2s)
  expect results_title(tab) == "0 of 6 toys rescued" and tab.count(css(".rescued")) == 0
  expect tab.texts(css(".missed small")) == [
    "still buried", "still buried", "still buried", "peeking out", "still buried", "still buried",
  ]
  expect tab.count(css(".chart li")) == 10
  expect heading(tab) == ["Heap 1", "Best: 0 toys"]
}

test "after ten throws, the page shows the rescued toys and charts the avalanches" {
  set_time_limit(3m)
  var (tab, game) = start()
  tab.store(:local, "scores", `{"best":[[1,4]]}`)
  for pebble in mixed_throws() {
    expect not tab.is_visible("See the results")
    throw(tab, edit game, pebble)
  }

  click_on(tab, game, at(0, 10))
  wait(3s)
  expect pebbles_left(tab) == "0 pebbles left"
  expect results_title(tab) == "2 of 6 toys rescued"
  expect tab.texts(css(".rescued b")) == ["robot", "teddy"]
  expect tab.texts(css(".missed b")) == ["boat", "duck", "rocket", "car"]
  expect tab.texts(css(".missed small"))
    == ["peeking out", "buried again", "peeking out", "buried again"]

  expect game.avalanches.map(it => it.cells) == [445, 321, 15, 31, 0, 12, 0, 78, 107, 1]
  expect charted(tab) == "0 0 1 12 15 31 78 107 321 445"
  expect tab.texts(css(".chart li small")).join(" ") == "5 7 10 6 3 4 8 9 2 1"
  expect tab.name_of(css(".chart li:last-child")) == "Throw 1: 445 cells, enormous"

  // Each bar reaches the line of its own magnitude, and not the next.
  lines = tab.bounding_boxes(css(".band")).map(band => band.y + band.height)
  tops = tab.bounding_boxes(css(".chart li b")).map(label => label.y + label.height)
  expect tops.map(top => lines.count(line => top <= line + 0.1)) == [0, 0, 1, 2, 2, 3, 3, 4, 5, 5]

  tab.click("Close")
  wait(3s)
  expect tab.count(role(:dialog)) == 0
  tab.click("See the results")
  tab.click("Try again")
  expect pebbles_left(tab) == "10 pebbles left" and tab.count(role(:dialog)) == 0

  // The earlier score was better, so it stands.
  expect heading(tab) == ["Heap 1", "Best: 4 toys"]
}

test "starting over in the middle of a flight or a slide leaves nothing of it behind" {
  set_time_limit(2m)
  (tab, game) = start()
  fresh = tab.screen()
  click_on(tab, game, at(6, 13))
  wait(each(500ms, 2500ms))
  tab.click("Start over")
  wait(5s)
  expect tab.screen() == fresh
}

// Ends a game in a window of this size, and returns as soon as "See the results" appears, with its
// box.
fn reach_the_button(width: Int, height: Int) -> (BrowserTab, BoundingBox) {
  (tab, _) = start_after(9)
  tab.resize(width, height)
  throw_tenth(tab)
  wait_for_slide(tab)
  expect not are_results_open(tab)
  (tab, tab.bounding_box("See the results"))
}

test "a late click on See the results leaves them open, and their buttons work soon after" {
  set_time_limit(3m)
  (width, height) = each((1366, 625), (1280, 800))
  (tab, button) = reach_the_button(width, height)
  expect becomes_true(2s, () => are_results_open(tab))
  wait(250ms)
  press_at(tab, css("dialog"), middle_of(button), false)
  wait(1750ms)
  expect results_title(tab) == "2 of 6 toys rescued"
  expect charted(tab) == "0 0 1 12 15 31 78 107 321 445"
  tab.click("Show me how")
  expect tab.is_visible("Here’s one way to rescue them all.")
}

test "a second click on See the results leaves them open, and Escape closes them at once" {
  set_time_limit(3m)
  (tab, button) = reach_the_button(1366, 625)
  tab.click("See the results")
  wait(600ms)
  press_at(tab, css("dialog"), middle_of(button), false)
  expect are_results_open(tab)
  tab.press("escape")
  expect not are_results_open(tab) and tab.is_visible("See the results")
}

test "closing the results ends the wait, so See the results opens them again within that second" {
  set_time_limit(3m)
  (tab, _) = start()
  tab.resize(1366, 625)
  throw_first(tab, 10)
  expect becomes_true(2s, () => are_results_open(tab))
  wait(200ms)
  tab.press("escape")
  expect not are_results_open(tab)
  wait(200ms)
  press_at(tab, css("main"), middle_of(tab.bounding_box("See the results")), false)
  expect are_results_open(tab)
}

fn reopen(tab: BrowserTab) {
  wait(1s)
  if are_results_open(tab) { tab.press("escape") }
  tab.press_in("See the results", "enter")
}

test "for a second after the results open, no press where their button was does anything" {
  set_time_limit(4m)
  (width, height) = each((1366, 625), (1024, 700), (1280, 800), (390, 844), (844, 390))
  (tab, button) = reach_the_button(width, height)
  expect becomes_true(2s, () => are_results_open(tab))
  results = tab.screen()
  var rng = random.new(width)
  for turn in 0..8 {
    place = Point {
      x: button.x + 1.0 + (button.width - 2.0) * rng.float(),
      y: button.y + 1.0 + (button.height - 2.0) * rng.float(),
    }

    // The first press comes after they've opened by themselves.
    if turn > 0 { reopen(tab) }
    wait(Duration.from_ms(if turn == 7 { 900 } else { rng.below(700) }))
    press_at(tab, css("dialog"), place, turn % 2 == 1)
    wait(1s)
    expect tab.screen() == results and tab.is_focused(css("dialog h2"))
  }
}

test "a press there does nothing even if it began before the results opened, or ends after that second" {
  set_time_limit(4m)
  (width, height) = each((1366, 625), (1280, 800))
  (tab, button) = reach_the_button(width, height)
  wait(700ms)
  tab.finger_down("See the results", button.width / 2.0, button.height / 2.0)
  expect becomes_true(1s, () => are_results_open(tab))
  results = tab.screen()
  tab.finger_up()
  expect tab.screen() == results

  reopen(tab)
  wait(900ms)
  dialog = tab.bounding_box(css("dialog"))
  tab.point_at(css("dialog"), middle_of(button).x - dialog.x, middle_of(button).y - dialog.y)
  tab.pointer_down()
  wait(300ms)
  tab.pointer_up()
  expect tab.screen() == results
}

test "keys and presses elsewhere work at once, and a press there works after the second" {
  set_time_limit(4m)
  (tab, button) = reach_the_button(1280, 800)
  for is_finger in [false, true] {
    for (delay, place) in [
      (0ms, Point { ..middle_of(button), x: button.x - 3.0 }),
      (0ms, Point { ..middle_of(button), x: button.x + button.width + 3.0 }),
      (0ms, Point { ..middle_of(button), y: button.y - 3.0 }),
      (0ms, Point { ..middle_of(button), y: button.y + button.height + 3.0 }),
      (1050ms, middle_of(button)),
    ] {
      reopen(tab)
      wait(delay)
      press_at(tab, css("dialog"), place, is_finger)
      expect not are_results_open(tab)
    }
  }

  // A press that did nothing holds up neither the keys nor the next press.
  for is_key in [false, true] {
    reopen(tab)
    press_at(tab, css("dialog"), middle_of(button), false)
    expect are_results_open(tab)
    if is_key { tab.press_in("Close", "enter") } else { tab.click("Close") }
    expect not are_results_open(tab)
  }
}
