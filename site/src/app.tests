import test_tabs { BrowserTab, css, open_tab, wait }
import ./helpers { at, mixed_throws }
import ./player {
  ask, point_at, press_at, start, start_after, start_on_phone, throw, throw_first, wait_for_slide,
}
import ./readings { hints_left, middle_of, pebbles_and_hints, pebbles_left, scene, words }

with test_tabs

test "the page opens on a heap of sand" {
  tab = open_tab("/")
  wait(100ms)
  box = tab.bounding_box(css("#scene"))
  sand = tab.color_at(css("#scene"), box.width / 2.0, box.height / 2.0)
  expect sand.a == 255 and sand.r > sand.g > sand.b
  expect tab.color_at(css("#scene"), 30.0, 30.0).a == 0
  expect tab.attribute(css("#scene"), "width") == box.width.to_fixed(0)
}

test "the example in README.md goes just as it's shown" {
  set_time_limit(2m)
  (tab, _) = start()
  expect hints_left(tab) == "3 hints left"
  ask(tab, 1)
  expect words(tab) == "Hint: stand in the middle. A throw at the blue ring uncovers toy 1."
  tab.click("Throw it")
  wait_for_slide(tab)
  expect pebbles_and_hints(tab) == "9 pebbles left, 2 hints left"
  expect words(tab)
    == "An enormous avalanche! 401 cells gave way, 35% of the heap. You uncovered the boat."
}

test "the help opens and closes, and Space on its button throws nothing" {
  (tab, game) = start()
  point_at(tab, game, at(0, 10))
  tab.press_in("How to play", "space")
  expect tab.is_visible("How the heap works")
  tab.click("Got it")
  expect not tab.is_visible("How the heap works")
  expect pebbles_left(tab) == "10 pebbles left"
}

test "the page fits a phone" {
  (tab, _) = start()
  tab.resize(340, 700)
  expect not tab.overflows_horizontally(css("html"))
}

// Each is wholly in the window, and none is on top of another.
fn expect_seen_together(tab: BrowserTab, width: Int, height: Int, targets: [Text]) {
  boxes = targets.map(target => tab.bounding_box(target))
  for i, box in boxes {
    expect box.x >= 0.0 and box.x + box.width <= F64(width)
    expect box.y >= 0.0 and box.y + box.height <= F64(height)
    expect not boxes[..i].any(other => other.overlaps(box))
  }

  expect not tab.overflows_horizontally(css("html"))
}

test "a phone shows the picture, the pebbles, the places and a hint together, whichever way up it is" {
  set_time_limit(3m)
  (width, height) = each((390, 844), (844, 390), (932, 430), (667, 375))
  (tab, _) = start_after(2)
  tab.store(:local, "scores", `{"best":[[1,2]],"with_hints":[[1,3]]}`)
  tab.resize(width, height)
  always_there = [
    scene(), css("#pebbles-left"), css(".segmented"), css(".commentary"), "Take back",
    css("#take-back-state"),
  ]
  expect_seen_together(
    tab,
    width,
    height,
    always_there + [css(".asks"), css("h1"), css(".toolbar")],
  )
  for number in [1, 3] {
    ask(tab, number)
    expect_seen_together(tab, width, height, always_there + [css(".throw-it"), css("#hint-status")])
  }
}

test "a phone of 360 by 640 shows the picture and Take back without scrolling" {
  set_time_limit(3m)
  var (tab, game) = start_on_phone(360, 640)
  tab.store(:local, "scores", `{"best":[[1,2]],"with_hints":[[1,3]]}`)
  for pebble in mixed_throws()[..4] {
    throw(tab, edit game, pebble)
    expect_seen_together(tab, 360, 640, [css(".toolbar"), scene(), "Take back"])
  }
}

test "nothing that's done at random breaks the page" {
  set_time_limit(4m)
  (tab, _) = start()
  tab.run_random_steps(40)
}

test "a phone shows Take back with the picture, and a second quick press on it does nothing" {
  set_time_limit(4m)
  (width, height) = each((390, 844), (844, 390))
  (tab, _) = start()
  tab.resize(width, height)
  throw_first(tab, 3)
  expect_seen_together(tab, width, height, [scene(), "Take back"])

  // The second press lands on whatever is there by then.
  place = middle_of(tab.bounding_box("Take back"))
  is_finger = each(false, true)
  press_at(tab, "Take back", place, is_finger)
  once = tab.screen()
  press_at(tab, css("main"), place, is_finger)
  wait(1s)
  expect pebbles_left(tab) == "8 pebbles left" and tab.screen() == once
  expect_seen_together(tab, width, height, [scene(), "Take back", css(".commentary")])
}
