import json { Json }
import test_tabs { BrowserTab, TestColor, css, role, wait }
import ./camera { Point, top_of }
import ./flight
import ./game { Game }
import ./helpers { after_throws, at, lob, mixed_throws }
import ./pebble { Pebble, Stance }
import ./player {
  ask, ask_button, click_on, start, start_after, throw, throw_each, throw_first, throw_tenth,
  wait_for_slide,
}
import ./readings {
  charted, clear_toys, color_at, grains, heading, hints_left, pebbles_and_hints, pebbles_left,
  results_title, scene, words,
}

with test_tabs

fn from(stance: Stance, x: Int, y: Int) -> Pebble { Pebble { stance, target: at(x, y) } }

fn status(tab: BrowserTab) -> Text { tab.texts(css("#hint-status")).join("") }

fn askable(tab: BrowserTab) -> List<Int> {
  [1, 2, 3, 4, 5, 6].filter(number => tab.is_enabled(ask_button(number)))
}

fn is_blue(tab: BrowserTab, point: Point, x: F64 = 0.0) -> Bool {
  color_at(tab, Point { ..point, x: point.x + x }) == TestColor { r: 18, g: 89, b: 214, a: 255 }
}

// Whether there's a ring round the aim, an arrow that reaches well out of it, and a ring at the
// place to stand.
fn marks(tab: BrowserTab, game: Game, pebble: Pebble) -> List<Bool> {
  aim = top_of(game.heap, pebble.target)
  tip = top_of(game.heap, pebble.arrow().1)
  [
    is_blue(tab, aim, x: -24.0) and is_blue(tab, aim, x: 24.0),
    is_blue(tab, tip) and is_blue(tab, aim.toward(tip, 50.0 / aim.distance_to(tip))),
    is_blue(tab, flight.feet(pebble.stance), x: -45.0),
  ]
}

fn expect_hint(tab: BrowserTab, game: Game, pebble: Pebble, effect: Str) {
  expect marks(tab, game, pebble) == [true, true, true]
  expect Stance.all.count(stance => is_blue(tab, flight.feet(stance), x: -45.0)) == 1
  place = if pebble.stance == :middle { "in the middle" } else { "on the {pebble.stance.name}" }
  expect words(tab) == "Hint: stand {place}. A throw at the blue ring {effect}."
  expect tab.is_visible("Throw it")
}

fn has_no_hint(tab: BrowserTab) -> Bool {
  not words(tab).contains("Hint") and not tab.is_visible("Throw it")
}

data KeptThrows is Json { throws: List<Pebble> }

// Presses "Throw it", which has to make this throw.
fn follow(tab: BrowserTab, edit game: Game, pebble: Pebble) {
  tab.click("Throw it")
  expect has_no_hint(tab) and askable(tab).is_empty()
  expect marks(tab, game, pebble) == [false, false, false]
  expect tab.texts(css(".segmented [aria-pressed=true]")) == [pebble.stance.label]
  kept = tab.stored_keys(:local).filter(key => key.starts_with("game/"))[0]
  expect json.decode<KeptThrows>(tab.stored(:local, kept) else "").throws.last() == pebble
  wait_for_slide(tab)
  game.play(pebble)
}

test "a hint before any throw moves nothing, names no hidden toy, outlasts a reload and comes true" {
  set_time_limit(3m)
  var (tab, game) = start()
  expect pebbles_and_hints(tab) == "10 pebbles left, 3 hints left" and tab.is_disabled("Start over")
  ask(tab, 3)
  for _ in 0..2 {
    expect_hint(tab, game, from(:right, -5, 11), "leaves toy 3 at 1 grain deep")
    expect not tab.screen().lower_ascii().contains("rocket")
    expect pebbles_and_hints(tab) == "10 pebbles left, 2 hints left"
      and tab.is_enabled("Start over")
    expect grains(tab).on_heap == "80,031"
    tab.reload()
  }

  follow(tab, edit game, from(:right, -5, 11))
  expect words(tab).contains(" 381 cells gave way") and grains(tab).spilled == "2,864"
  expect clear_toys(tab) == ["1. boat", "2. duck"]
  expect tab.texts(css(".shelf small"))[2] == "Peeking out, 1 grain deep"
  expect tab.screen().contains("rocket")
}

test "two hints clear every toy, and then there's none to ask about" {
  set_time_limit(3m)
  var (tab, game) = start_after(1)
  ask(tab, 3)
  expect_hint(tab, game, from(:right, -5, 11), "uncovers toy 3")
  follow(tab, edit game, from(:right, -5, 11))
  expect words(tab).contains(" 328 cells gave way") and tab.is_visible("5 of 6 toys clear")
  expect askable(tab) == [4] and tab.name_of(ask_button(4)) == "Ask about toy 4, the robot"
  ask(tab, 4)
  expect_hint(tab, game, from(:right, 3, 15), "uncovers the robot")
  follow(tab, edit game, from(:right, 3, 15))
  expect words(tab).starts_with("Thud. The slope held.") and tab.is_visible("6 of 6 toys clear")
  expect pebbles_and_hints(tab) == "7 pebbles left, 1 hint left" and askable(tab).is_empty()
  expect status(tab) == "There’s nothing to ask about now."
}

test "a game that's won with hints says so, offers no demonstration and leaves Best unset" {
  set_time_limit(4m)
  var (tab, game) = start()
  throw(tab, edit game, mixed_throws()[0])
  for (number, pebble) in [(3, from(:right, -5, 11)), (4, from(:right, 3, 15))] {
    ask(tab, number)
    follow(tab, edit game, pebble)
  }

  throw_each(tab, edit game, List.filled(7, lob(0, 26)))
  wait(2s)
  expect tab.texts(css("dialog hgroup > *"))
    == ["6 of 6 toys rescued, with 2 hints", "Everyone’s home for tea!"]
  expect charted(tab) == "0 18 24 31 35 42 51 59 328 445"
  expect tab.texts(css("dialog button")) == ["Close", "Try again", "Next heap"]
  expect heading(tab) == ["Heap 1", "With hints: 6 toys"]
}

test "a toy that no safe throw helps costs no hint, even with pebbles to spare" {
  set_time_limit(3m)
  (tab, _) = start(heap_number: 32)
  throw_first(tab, 1, heap_number: 32)
  ask(tab, 2)
  expect status(tab) == "No safe throw nearby helps toy 2, so no hint was spent."
  expect has_no_hint(tab) and hints_left(tab) == "3 hints left"
}

test "a hint spares a toy that's clear" {
  set_time_limit(3m)
  var (tab, game) = start_after(1, heap_number: 29)
  ask(tab, 5)
  follow(tab, edit game, from(:left, 13, 7))
  expect words(tab).contains(" 121 cells gave way") and grains(tab).spilled == "5,263"
  expect clear_toys(tab).map(name => name.first_bytes(1)).join("") == "3456"
}

test "a hint that's paid for is free until the next throw, even with none left" {
  set_time_limit(3m)
  var (tab, game) = start_after(2)
  ask(tab, 1)
  expect_hint(tab, game, from(:left, -14, 10), "uncovers the boat")
  expect hints_left(tab) == "2 hints left"
  ask(tab, 3)
  expect_hint(tab, game, from(:left, -4, 7), "leaves the rocket at 5 grains deep")
  expect hints_left(tab) == "1 hint left"
  ask(tab, 1)
  expect_hint(tab, game, from(:left, -14, 10), "uncovers the boat")
  expect hints_left(tab) == "1 hint left"
  ask(tab, 4)
  for _ in 0..2 {
    expect_hint(tab, game, from(:right, 3, 15), "uncovers the robot")
    expect hints_left(tab) == "0 hints left" and tab.texts(css(".asks .paid")) == ["1", "3", "4"]
    tab.reload()
  }

  ask(tab, 1)
  for _ in 0..2 {
    expect_hint(tab, game, from(:left, -14, 10), "uncovers the boat")
    tab.reload()
  }

  throw(tab, edit game, mixed_throws()[2])
  expect has_no_hint(tab) and askable(tab).is_empty()
  tab.click("Start over")
  expect pebbles_and_hints(tab) == "10 pebbles left, 3 hints left" and askable(tab).size == 6
}

test "a question with no answer costs nothing, and a game with a hint has a best of its own" {
  set_time_limit(5m)
  var (tab, game) = start_after(9)
  ask(tab, 3)
  expect status(tab) == "No safe throw nearby uncovers the rocket, so no hint was spent."
  expect has_no_hint(tab) and hints_left(tab) == "3 hints left"
  throw(tab, edit game, mixed_throws()[9])
  expect not status(tab).contains("No safe throw")
  wait(2s)
  expect results_title(tab) == "2 of 6 toys rescued" and heading(tab) == ["Heap 1", "Best: 2 toys"]

  tab.click("Try again")
  throw_first(tab, 9)
  ask(tab, 1)
  expect_hint(tab, after_throws(9), from(:left, -14, 10), "uncovers the boat")

  // The boat's hint stays while another question goes unanswered.
  ask(tab, 3)
  expect status(tab).starts_with("No safe throw") and hints_left(tab) == "2 hints left"
  tab.click("Throw it")
  wait_for_slide(tab)
  wait(2s)
  expect results_title(tab) == "3 of 6 toys rescued, with 1 hint"
  expect tab.texts(css(".rescued b")) == ["boat", "robot", "teddy"]
  expect heading(tab) == ["Heap 1", "Best: 2 toys", "With hints: 3 toys"]
  tab.click("Try again")
  expect pebbles_and_hints(tab) == "10 pebbles left, 3 hints left"
  tab.reload()
  expect heading(tab) == ["Heap 1", "Best: 2 toys", "With hints: 3 toys"]
}

test "a hint that's ignored still counts, in a game that's left during its last throw" {
  set_time_limit(5m)
  (tab, game) = start()
  ask(tab, 1)
  expect_hint(tab, game, from(:middle, -13, 10), "uncovers toy 1")
  throw_first(tab, 9)
  throw_tenth(tab)
  tab.click("Go to the next heap")
  wait(2s)
  expect hints_left(tab) == "3 hints left" and heading(tab) == ["Heap 2"]
  tab.click("Go to the previous heap")
  wait(2s)
  expect results_title(tab) == "2 of 6 toys rescued, with 1 hint"
  expect heading(tab) == ["Heap 1", "With hints: 2 toys"]

  tab.click("Show me how")
  expect tab.count(css("#hints-left")) == 0 and tab.count(css(".asks button")) == 0
  tab.click("My turn")
  expect hints_left(tab) == "3 hints left"
}

test "a game and a score from before there were hints count as without them" {
  set_time_limit(4m)
  var (tab, game) = start_after(3)
  tab.store(:local, "scores", `{"best":[[1,4]]}`)
  expect pebbles_and_hints(tab) == "7 pebbles left, 3 hints left"
  throw_each(tab, edit game, mixed_throws()[3..9])
  ask(tab, 1)
  tab.click("Throw it")
  wait_for_slide(tab)
  expect heading(tab) == ["Heap 1", "Best: 4 toys"]
  expect tab.stored(:local, "scores") == `{"best":[[1,4]],"with_hints":[[1,3]]}`
}

type Interruption = throw | take_back | start_over | next_heap | reload

test "a question is dropped, and costs nothing, if the player moves on before its answer" {
  set_time_limit(3m)
  (tab, game) = start_after(2)
  tab.click(ask_button(3))
  expect status(tab) == "Looking for a throw for the rocket…"
  interruption = each(Interruption.all)
  match interruption {
    :throw => click_on(tab, game, mixed_throws()[2].target)
    :take_back => tab.click("Take back")
    :start_over => tab.click("Start over")
    :next_heap => tab.click("Go to the next heap")
    :reload => tab.reload()
  }

  for _ in 0..2 {
    expect has_no_hint(tab) and hints_left(tab) == "3 hints left"
    expect status(tab) == "Stuck? Ask about a toy by its number."
    wait(4s)
  }

  tab.visit("/")
  expect has_no_hint(tab) and hints_left(tab) == "3 hints left"
  expect pebbles_left(tab) == match interruption {
    :throw => "7 pebbles left"
    :take_back => "9 pebbles left"
    :start_over => "10 pebbles left"
    :next_heap | :reload => "8 pebbles left"
  }
}

test "of several questions in a row, only the last is answered and paid for" {
  set_time_limit(3m)
  (tab, game) = start_after(2)
  for number in [3, 4, 1, 1] { tab.click(ask_button(number)) }
  wait(1s)
  expect_hint(tab, game, from(:left, -14, 10), "uncovers the boat")

  // A paid hint comes at once, and the search that it interrupts doesn't replace it later.
  for number in [4, 1] { tab.click(ask_button(number)) }
  wait(1s)
  expect_hint(tab, game, from(:left, -14, 10), "uncovers the boat")
  expect hints_left(tab) == "2 hints left"
}

test "a hint can be asked for and thrown by keyboard or by finger, and a double press throws once" {
  set_time_limit(3m)
  (tab, _) = start_after(2)
  tab.press_in(ask_button(4), "enter")
  wait(1s)
  expect tab.is_focused(ask_button(4))
  tab.press_in("Throw it", "space")
  expect tab.is_focused(scene())
  wait_for_slide(tab)
  expect pebbles_and_hints(tab) == "7 pebbles left, 2 hints left"
    and tab.is_visible("4 of 6 toys clear")
  tab.tap(ask_button(1))
  wait(1s)
  tab.double_click("Throw it")
  wait_for_slide(tab)
  expect pebbles_and_hints(tab) == "6 pebbles left, 1 hint left"
    and tab.is_visible("5 of 6 toys clear")
}

test "the player's own aim is marked apart from the hint, and isn't what Throw it throws" {
  set_time_limit(3m)
  var (tab, game) = start_after(2)
  ask(tab, 1)
  tab.press_in(scene(), "up")
  expect color_at(tab, top_of(game.heap, at(0, 13))) == TestColor { r: 255, g: 255, b: 255, a: 255 }
  expect_hint(tab, game, from(:left, -14, 10), "uncovers the boat")
  follow(tab, edit game, from(:left, -14, 10))
}

test "a hint goes with the throw that's taken back, but stays spent and keeps the game from Best" {
  set_time_limit(5m)
  (tab, later) = start_after(9)
  ask(tab, 1)
  expect_hint(tab, later, from(:left, -14, 10), "uncovers the boat")
  tab.click("Take back")
  var game = after_throws(8)
  for _ in 0..2 {
    expect has_no_hint(tab) and marks(tab, game, from(:left, -14, 10)) == [false, false, false]
    expect pebbles_and_hints(tab) == "2 pebbles left, 2 hints left"
      and tab.count(css(".asks .paid")) == 0
    tab.reload()
  }

  throw(tab, edit game, from(:left, -14, 10))
  tab.reload()
  expect pebbles_and_hints(tab) == "1 pebble left, 2 hints left"
    and tab.count(css(".asks .paid")) == 0
  throw(tab, edit game, mixed_throws()[9])
  wait(2s)
  expect results_title(tab) == "4 of 6 toys rescued, with 1 hint"
  expect heading(tab) == ["Heap 1", "With hints: 4 toys"]
}

test "the hints from before a throw that's taken back are free to see again, and come true" {
  set_time_limit(4m)
  var (tab, game) = start_after(2)
  for number in [1, 3] { ask(tab, number) }
  throw(tab, edit game, mixed_throws()[2])
  ask(tab, 4)
  tab.click("Take back")
  for _ in 0..2 {
    expect has_no_hint(tab) and pebbles_and_hints(tab) == "8 pebbles left, 0 hints left"
    expect askable(tab) == [1, 3] and status(tab) == "The blue ones are free to see again."
    tab.reload()
  }

  game = after_throws(2)
  ask(tab, 1)
  tab.reload()
  expect_hint(tab, game, from(:left, -14, 10), "uncovers the boat")
  follow(tab, edit game, from(:left, -14, 10))
  expect clear_toys(tab).has("1. boat")
  expect status(tab) == "You’re on your own now."
}

test "the help explains hints" {
  (tab, _) = start()
  tab.click("How to play")
  expect tab.has_text(role(:dialog), "You have three hints.")
}
