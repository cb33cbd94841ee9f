import json { Json }
import random
import test_tabs { BrowserTab, becomes_true, css, open_tab, role, wait }
import ./grid { box_cells }
import ./helpers { after_throws, mixed_throws }
import ./hint { Hint }
import ./hint_search { best_hint }
import ./pebble { Pebble, Stance }
import ./player {
  ask, click_on, keep_first, start, start_after, throw, throw_each, throw_first, throw_tenth,
  wait_for_slide,
}
import ./readings {
  charted, clear_toys, grains, heading, hints_left, pebbles_and_hints, pebbles_left, picture,
  results_title, take_back_state, words,
}

with test_tabs

fn standing(tab: BrowserTab) -> Text {
  "{pebbles_left(tab)}, {grains(tab).spilled} spilled, {tab.texts(css("#toys-clear"))[0]}"
}

const fresh = "10 pebbles left, 0 spilled, 0 of 6 toys clear"

test "a game goes on after a reload, and ends as it would have" {
  set_time_limit(4m)
  var (tab, game) = start()
  throw_each(tab, edit game, mixed_throws()[..3])
  tab.reload()
  expect standing(tab) == "7 pebbles left, 4,800 spilled, 2 of 6 toys clear"
  expect grains(tab).on_heap == "75,231"
  expect tab.texts(css(".commentary > *"))
    == ["A small slip: 15 cells gave way.", "Oh no, you buried the car."]

  throw_each(tab, edit game, mixed_throws()[3..])
  wait(2s)
  expect tab.texts(css(".rescued b")) == ["robot", "teddy"]
  expect grains(tab).spilled == "5,273"
  expect charted(tab) == "0 0 1 12 15 31 78 107 321 445"
}

test "each heap keeps its own game through Back and Forward, until it's started over" {
  set_time_limit(4m)
  (tab, first) = start()
  click_on(tab, first, mixed_throws()[0].target)
  tab.click("Go to the next heap")
  expect standing(tab) == fresh and grains(tab).on_heap == "81,959"
  throw_first(tab, 2, heap_number: 2)
  tab.back()
  expect standing(tab) == "9 pebbles left, 3,665 spilled, 2 of 6 toys clear"
  tab.forward()
  expect standing(tab) == "8 pebbles left, 2,553 spilled, 1 of 6 toys clear"
  tab.click("Start over")
  tab.reload()
  expect heading(tab) == ["Heap 2"] and standing(tab) == fresh
  tab.click("Go to the previous heap")
  expect standing(tab) == "9 pebbles left, 3,665 spilled, 2 of 6 toys clear"
}

test "a game that's left during its tenth throw is recorded on coming back, and then forgotten" {
  set_time_limit(4m)
  (tab, _) = start()
  throw_first(tab, 9)
  throw_tenth(tab)
  tab.click("Go to the next heap")
  wait(5s)
  expect heading(tab) == ["Heap 2"] and standing(tab) == fresh
  tab.click("Go to the previous heap")
  wait(2s)
  expect results_title(tab) == "2 of 6 toys rescued"
  expect tab.stored(:local, "scores") == `{"best":[[1,2]]}`
  tab.click("Close")
  expect heading(tab) == ["Heap 1", "Best: 2 toys"]
  tab.reload()
  wait(2s)
  expect heading(tab) == ["Heap 1", "Best: 2 toys"] and standing(tab) == fresh
  expect tab.count(role(:dialog)) == 0
}

test "the demonstration isn't kept" {
  set_time_limit(4m)
  (tab, _) = start()
  throw_first(tab, 10)
  wait(2s)
  tab.click("Show me how")
  expect becomes_true(30s, () => pebbles_left(tab) == "7 pebbles left")
  wait_for_slide(tab)
  tab.reload()
  expect heading(tab) == ["Heap 1", "Best: 2 toys"] and standing(tab) == fresh
}

test "two tabs on one heap each play their own game, and the one that threw last is kept" {
  set_time_limit(4m)
  (one, _) = start()
  (other, _) = start()
  throw_first(one, 2)
  expect standing(other) == fresh
  throw_first(other, 1)
  expect pebbles_left(one) == "8 pebbles left"
  one.reload()
  expect standing(one) == "9 pebbles left, 3,665 spilled, 2 of 6 toys clear"
}

fn saved_throws(count: Int, stance: Str, x: Str, y: Str) -> Text {
  pebble = "\{\"stance\":\"{stance}\",\"target\":\{\"x\":{x},\"y\":{y}}}"
  "\{\"throws\":[{List.filled(count, pebble).join(",")}]}"
}

test "a damaged game opens its heap fresh and playable, and harms no other" {
  set_time_limit(6m)
  (tab, _) = start()
  throw_first(tab, 2)
  tab.click("Go to the next heap")
  throw_first(tab, 2, heap_number: 2)
  damaged = [
    "sand",
    saved_throws(11, "middle", "6", "13"),
    saved_throws(2, "middle", "40", "40"),
    saved_throws(2, "middle", "26", "26"),
    saved_throws(2, "middle", "9223372036854775807", "13"),
    saved_throws(2, "behind", "6", "13"),
  ]

  for text in damaged {
    tab.store(:local, "game/1", text)
    tab.click("Go to the previous heap")
    expect heading(tab) == ["Heap 1"] and standing(tab) == fresh
    throw_first(tab, 1)
    expect standing(tab) == "9 pebbles left, 3,665 spilled, 2 of 6 toys clear"

    // The throw has replaced the damaged text, and in just the form that the others imitate.
    expect tab.stored(:local, "game/1") == saved_throws(1, "middle", "6", "13")
    tab.click("Go to the next heap")
    expect standing(tab) == "8 pebbles left, 2,553 spilled, 1 of 6 toys clear"
  }
}

test "tabs on different heaps that throw together leave each other's games alone" {
  set_time_limit(4m)
  (one, first) = start()
  var (other, second) = start(heap_number: 2)
  throw(other, edit second, mixed_throws()[0])
  click_on(one, first, mixed_throws()[0].target)
  click_on(other, second, mixed_throws()[1].target)
  one.visit("/?heap=2")
  other.visit("/?heap=1")
  expect standing(one) == "8 pebbles left, 2,553 spilled, 1 of 6 toys clear"
  expect standing(other) == "9 pebbles left, 3,665 spilled, 2 of 6 toys clear"
}

test "finishing a game, and what follows its results, leaves a game that another tab threw in later" {
  set_time_limit(4m)
  (other, _) = start()
  (one, _) = start_after(9)
  throw_tenth(one)
  throw_first(other, 1)
  wait(3s)
  expect results_title(one) == "2 of 6 toys rescued"
  if each(false, true) {
    one.click("Show me how")
    wait(3s)
    one.click("My turn")
  } else {
    one.click("Try again")
  }

  expect standing(one) == fresh
  other.reload()
  expect heading(other) == ["Heap 1", "Best: 2 toys"]
  expect standing(other) == "9 pebbles left, 3,665 spilled, 2 of 6 toys clear"
}

test "starting over forgets the heap's game, whichever tab threw last" {
  set_time_limit(4m)
  (one, _) = start()
  (other, _) = start()
  throw_first(one, 2)
  throw_first(other, 1)
  one.click("Start over")
  one.reload()
  expect standing(one) == fresh and pebbles_left(other) == "9 pebbles left"
}

test "the results open on going from one finished game straight to another" {
  set_time_limit(4m)
  (tab, _) = start()
  for heap_number in [1, 2] { keep_first(tab, 10, heap_number: heap_number) }
  tab.reload()
  wait(2s)
  tab.click("Close")
  tab.click("Go to the next heap")
  wait(2s)
  expect results_title(tab) == "4 of 6 toys rescued"
  expect tab.stored(:local, "scores") == `{"best":[[1,2],[2,4]]}`
}

test "play goes on if the browser won't save, and an earlier save doesn't give a pebble back" {
  set_time_limit(4m)
  var (tab, game) = start()
  throw(tab, edit game, mixed_throws()[0])
  tab.set_storage_full(true)
  throw_each(tab, edit game, mixed_throws()[1..3])
  expect standing(tab) == "7 pebbles left, 4,800 spilled, 2 of 6 toys clear"
  tab.reload()
  expect standing(tab) == fresh
}

test "after a throw that the browser wouldn't save, the next that it does keeps the whole game" {
  set_time_limit(4m)
  var (tab, game) = start()
  throw(tab, edit game, mixed_throws()[0])
  tab.set_storage_full(true)
  throw(tab, edit game, mixed_throws()[1])
  expect tab.stored(:local, "game/1") is none
  tab.set_storage_full(false)
  throw(tab, edit game, mixed_throws()[2])
  tab.reload()
  expect pebbles_left(tab) == "7 pebbles left"
  expect grains(tab).on_heap == "75,231" and grains(tab).spilled == "4,800"
}

test "a finished game is kept until its score could be saved" {
  set_time_limit(4m)
  (tab, _) = start_after(9)
  throw_tenth(tab)
  tab.set_storage_full(true)
  wait(5s)
  expect results_title(tab) == "2 of 6 toys rescued"
  expect tab.stored(:local, "scores") is none
  tab.set_storage_full(false)
  tab.reload()
  expect tab.stored(:local, "scores") == `{"best":[[1,2]]}`
  tab.reload()
  expect heading(tab) == ["Heap 1", "Best: 2 toys"] and standing(tab) == fresh
}

fn hinting(tab: BrowserTab) -> Text {
  showing = tab.texts(css(".asks .showing")).first() else "none"
  "{pebbles_and_hints(tab)}, showing {showing}"
}

// A kept game without its limits.
data Unchecked is Json { throws: List<Pebble>, hints: List<Hint>, showing: Int }

test "a game that's damaged to have four hints, or a false one, opens fresh" {
  set_time_limit(4m)
  (tab, game) = start_after(1)
  hints = [0, 1, 2, 3].map(toy => best_hint(game, toy) else panic("each of these has a hint"))
  kept = Moves { throws: mixed_throws()[..1], standing_hints: hints[..3], showing: 2 }
  tab.store(:local, "game/1", json.encode(kept))
  tab.reload()
  expect hinting(tab) == "9 pebbles left, 0 hints left, showing 3"

  damaged = [
    json.encode(Unchecked { throws: kept.throws, hints, showing: 3 }),
    json.encode(Moves { ..kept, standing_hints: [Hint { ..hints[2], depth: 1 }] }),
    json.encode(Moves { ..kept, standing_hints: [Hint { ..hints[2], pebble: mixed_throws()[3] }] }),
    json.encode(Moves { ..kept, showing: 3 }),
  ]

  for text in damaged {
    tab.store(:local, "game/1", text)
    tab.reload()
    expect standing(tab) == fresh and hinting(tab) == "10 pebbles left, 3 hints left, showing none"
  }
}

test "of two tabs, the one that last threw or spent a hint is kept whole" {
  set_time_limit(4m)
  (one, game) = start_after(2)
  (other, _) = start()
  for number in [1, 4] { ask(one, number) }
  expect hinting(other) == "8 pebbles left, 3 hints left, showing none"
  ask(other, 3)

  // Looking again at a paid hint spends nothing.
  ask(one, 1)
  expect hinting(one) == "8 pebbles left, 1 hint left, showing 1"
  expect hinting(start().0) == "8 pebbles left, 2 hints left, showing 3"
  click_on(one, game, mixed_throws()[2].target)
  ask(other, 3)
  expect hinting(start().0) == "7 pebbles left, 1 hint left, showing none"
  ask(other, 4)
  one.reload()
  expect hinting(one) == "8 pebbles left, 1 hint left, showing 4"
}

test "a game that ends leaves another tab's, which has the same throws and a hint too" {
  set_time_limit(4m)
  (other, game) = start_after(9)
  ask(other, 1)
  (one, _) = start_after(9)
  throw_tenth(one)
  click_on(other, game, mixed_throws()[9].target)
  other.close()
  wait(5s)
  expect heading(one) == ["Heap 1", "Best: 2 toys"]
  one.reload()
  wait(2s)
  expect results_title(one) == "2 of 6 toys rescued, with 1 hint"
}

test "if the browser won't save a hint, an earlier save doesn't give it back" {
  set_time_limit(4m)
  (tab, _) = start_after(2)
  for number in [1, 4] { ask(tab, number) }
  tab.set_storage_full(true)
  ask(tab, 1)
  expect hinting(start().0) == "8 pebbles left, 1 hint left, showing 4"
  ask(tab, 3)
  expect words(tab).contains("leaves the rocket") and hints_left(tab) == "0 hints left"
  tab.reload()
  expect standing(tab) == fresh and hints_left(tab) == "3 hints left"
}

test "a game from before there was a take-back has one, and each heap keeps its own" {
  set_time_limit(4m)
  (tab, _) = start_after(3)
  tab.click("Take back")
  expect standing(tab) == "8 pebbles left, 4,800 spilled, 3 of 6 toys clear"
  expect clear_toys(tab).has("5. car")
  tab.click("Go to the next heap")
  throw_first(tab, 1, heap_number: 2)
  tab.click("Take back")
  expect standing(tab) == fresh and grains(tab).on_heap == "81,959"
  tab.click("Go to the previous heap")
  expect pebbles_left(tab) == "8 pebbles left" and take_back_state(tab) == "Used, disabled"
}

test "of two tabs, one that takes back last is kept whole" {
  set_time_limit(4m)
  (one, game) = start_after(3)
  (other, _) = start()
  click_on(one, game, mixed_throws()[3].target)
  other.click("Take back")
  wait_for_slide(one)
  expect pebbles_left(one) == "6 pebbles left" and take_back_state(one) == "Not used, enabled"
  (next, _) = start()
  expect pebbles_left(next) == "8 pebbles left" and take_back_state(next) == "Used, disabled"
  expect clear_toys(next).has("5. car")
}

test "looking again at a hint doesn't undo another tab's take-back, though the same throws stand" {
  set_time_limit(4m)
  (one, game) = start_after(2)
  ask(one, 1)
  (other, _) = start()
  click_on(other, game, mixed_throws()[2].target)
  wait_for_slide(other)
  other.click("Take back")
  ask(one, 1)
  expect words(start().0).starts_with("That throw was taken back.")
}

test "if the browser won't save a take-back, an earlier save doesn't give it again" {
  set_time_limit(4m)
  (tab, _) = start_after(3)
  tab.set_storage_full(true)
  tab.click("Take back")
  expect pebbles_left(tab) == "8 pebbles left" and take_back_state(tab) == "Used, disabled"
  tab.reload()
  expect standing(tab) == fresh
}

fn saved_take_back(turn: Int, x: Int) -> Text {
  pebble = "\{\"stance\":\"middle\",\"target\":\{\"x\":{x},\"y\":13}}"
  "\{\"throws\":[],\"taken_back\":\{\"turn\":{turn},\"pebble\":{pebble},\"hints\":[]}}"
}

test "a game with a damaged take-back opens fresh" {
  set_time_limit(4m)
  (tab, _) = start_after(1)
  tab.click("Take back")
  expect tab.stored(:local, "game/1") == saved_take_back(0, 6)
  for (turn, x) in [(1, 6), (-1, 6), (Int.max_value(), 6), (0, 99)] {
    tab.store(:local, "game/1", saved_take_back(turn, x))
    tab.reload()
    expect standing(tab) == fresh and take_back_state(tab) == "Not used, disabled"
  }
}

test "hints are saved and read in this form, on either side of a take-back" {
  set_time_limit(4m)
  (tab, _) = start_after(1)
  ask(tab, 3)
  tab.click("Throw it")
  wait_for_slide(tab)
  ask(tab, 4)
  tab.click("Take back")
  ask(tab, 3)
  expect tab.stored(:local, "game/1")
    == [
      `{"throws":[{"stance":"middle","target":{"x":6,"y":13}}],`,
      `"hints":[{"turn":1,"toy":2,"pebble":{"stance":"right","target":{"x":-5,"y":11}},"depth":0}],`,
      `"showing":2,"taken_back":{"turn":1,"pebble":{"stance":"right","target":{"x":-5,"y":11}},`,
      `"hints":[{"turn":2,"toy":3,"pebble":{"stance":"right","target":{"x":3,"y":15}},"depth":0}]}}`,
    ].join("")

  tab.reload()
  expect hinting(tab) == "9 pebbles left, 1 hint left, showing 3"
  expect take_back_state(tab) == "Used, disabled"
}

type Route = reload | arrows | back | link | new_tab

// Leaves a heap and comes back to it, and returns the tab that it's in now.
fn leave_and_return(tab: BrowserTab, heap_number: Int, route: Route) -> BrowserTab {
  match route {
    :reload => tab.reload()
    :arrows => for way in ["next", "previous"] { tab.click("Go to the {way} heap") }
    :back => {
      tab.click("Go to the next heap")
      tab.back()
    }

    :link => for number in [1, heap_number] { tab.visit("/?heap={number}") }
    :new_tab => {
      tab.close()
      return start(heap_number: heap_number).0
    }
  }

  tab
}

test "a player who leaves during or after every throw sees just what one who stays does" {
  set_time_limit(8m)
  heap_number = each(3, 4)
  var rng = random.new(heap_number)
  var (leaver, game) = start(heap_number: heap_number)
  stayer = open_tab("/?heap={heap_number}", browser: "another")
  stayer.set_frame_rate(4)
  for i in 0..10 {
    target = box_cells[rng.below(box_cells.size)]
    pebble = Pebble { stance: Stance.all[rng.below(3)], target }
    for tab in [leaver, stayer] {
      tab.click(pebble.stance.label)
      click_on(tab, game, target)
    }

    // The pebble is in the air, has just landed, or has had time to finish. A game that had
    // finished would be recorded, and not kept.
    if i < 9 { wait([0ms, 1200ms, 8s][rng.below(3)]) }
    leaver = leave_and_return(leaver, heap_number, Route.all[(i + heap_number) % 5])
    game.play(pebble)

    // It's at rest straight away, with nothing played again.
    expect grains(leaver).spilled == game.heap.spilled.with_commas()
    expect not leaver.is_visible("There it goes…")
    at_once = picture(leaver, game)
    stayer.hover(css("h1"))
    wait_for_slide(stayer)
    wait(2s)
    expect leaver.screen() == stayer.screen()
    expect at_once == picture(stayer, game)
  }

  expect leaver.count(role(:dialog)) == 1
}

test "a player who leaves after each question sees just what one who stays does" {
  set_time_limit(6m)
  var leaver = start(heap_number: 3).0
  stayer = open_tab("/?heap=3", browser: "another")
  stayer.set_frame_rate(4)

  // Two are paid for before the first throw and one after it, and the rest are asked again.
  for i, number in [2, 5, 2, 0, 3, 3] {
    for tab in [leaver, stayer] {
      if number == 0 { tab.click("Throw it") } else { ask(tab, number) }
    }

    leaver = leave_and_return(leaver, 3, Route.all[i % 5])
    wait_for_slide(stayer)
    wait(2s)
    expect leaver.screen() == stayer.screen() and hinting(leaver) == hinting(stayer)
  }

  expect hinting(leaver) == "9 pebbles left, 0 hints left, showing 3"
}

test "a player who leaves after taking back sees just what one who stays does" {
  set_time_limit(6m)
  var leaver = start(heap_number: 3).0
  stayer = open_tab("/?heap=3", browser: "another")
  stayer.set_frame_rate(4)
  for tab in [leaver, stayer] {
    var game = after_throws(0, heap_number: 3)
    throw_each(tab, edit game, [mixed_throws()[0], Pebble { ..mixed_throws()[1], stance: :left }])
    tab.click("Take back")
  }

  rested = after_throws(1, heap_number: 3)
  seen = picture(stayer, rested)
  for route in Route.all {
    leaver = leave_and_return(leaver, 3, route)
    expect leaver.screen() == stayer.screen() and picture(leaver, rested) == seen
  }

  expect pebbles_left(leaver) == "9 pebbles left" and take_back_state(leaver) == "Used, disabled"
}
