import test_tabs { BrowserTab, becomes_true, css, role, wait }
import ./helpers { after_throws, at, mixed_throws }
import ./pebble { Pebble }
import ./player {
  ask_button, click_on, start, start_after, throw, throw_each, throw_first, wait_for_slide,
}
import ./readings {
  Grains, charted, clear_toys, grains, heading, pebbles_left, picture, scene, take_back_state,
  words,
}

with test_tabs

const taken_back =
  "That throw was taken back. You have the pebble again. Every throw from here is final."

fn at_the_boat() -> Pebble { Pebble { stance: :left, target: at(-14, 10) } }

fn pebbles_and_grains(tab: BrowserTab) -> Text {
  Grains { on_heap, spilled, .. } = grains(tab)
  "{pebbles_left(tab)}, {on_heap} on the heap, {spilled} spilled"
}

test "a throw that buried a toy is taken back, and the next one can't be" {
  set_time_limit(3m)
  (tab, _) = start()
  throw_first(tab, 3)
  expect tab.texts(css(".shelf small"))[4] == "Buried again, 3 grains deep"
  expect take_back_state(tab) == "Not used, enabled"
  tab.click("Take back")
  expect pebbles_and_grains(tab) == "8 pebbles left, 75,231 on the heap, 4,800 spilled"
  expect clear_toys(tab) == ["2. duck", "5. car", "6. teddy"]
  expect words(tab) == taken_back and take_back_state(tab) == "Used, disabled"

  var game = after_throws(2)
  throw(tab, edit game, at_the_boat())
  expect words(tab).contains(" 23 cells gave way") and pebbles_left(tab) == "7 pebbles left"
  expect clear_toys(tab) == ["1. boat", "2. duck", "5. car", "6. teddy"]
    and take_back_state(tab) == "Used, disabled"
}

fn named_toys(tab: BrowserTab) -> List<Text> {
  screen = tab.screen().lower_ascii()
  ["robot", "car", "teddy"].filter(name => screen.contains(name)).map(name => Text(name))
}

test "taking back the first throw hides its toys again, and stays used after a reload" {
  set_time_limit(3m)
  (tab, game) = start()
  before = picture(tab, game)
  throw_first(tab, 1)
  expect named_toys(tab) == ["robot", "car", "teddy"]
  tab.click("Take back")
  for _ in 0..2 {
    expect pebbles_and_grains(tab) == "10 pebbles left, 80,031 on the heap, 0 spilled"
    expect picture(tab, game) == before and named_toys(tab).is_empty()
    expect tab.texts(css(".shelf strong")).all(name => name.ends_with("hidden"))
    expect tab.texts(css(".shelf small")).map(depth => Text(depth.cut(' ').0)).join(" ")
      == "14 1 20 6 9 3"
    expect words(tab) == taken_back and take_back_state(tab) == "Used, disabled"
    tab.reload()
  }

  throw_first(tab, 1)
  expect words(tab).contains(" 445 cells gave way") and take_back_state(tab) == "Used, disabled"
  expect pebbles_and_grains(tab) == "9 pebbles left, 76,366 on the heap, 3,665 spilled"
}

test "starting over with no throw standing gives a new take-back" {
  set_time_limit(3m)
  (tab, _) = start()
  throw_first(tab, 1)
  tab.click("Take back")
  tab.click("Start over")
  expect take_back_state(tab) == "Not used, disabled" and tab.stored(:local, "game/1") is none
  throw_first(tab, 2)
  tab.click("Take back")
  expect pebbles_and_grains(tab) == "9 pebbles left, 76,366 on the heap, 3,665 spilled"
  expect clear_toys(tab) == ["5. car", "6. teddy"]
  expect tab.texts(css(".shelf strong"))[..3] == ["1. hidden", "2. hidden", "3. hidden"]
}

test "a game is charted and scored on the ten throws that stand, and the next has its own take-back" {
  set_time_limit(4m)
  (tab, _) = start()
  throw_first(tab, 9)
  expect words(tab).contains("buried the duck")
  tab.click("Take back")
  expect pebbles_and_grains(tab) == "2 pebbles left, 74,966 on the heap, 5,065 spilled"
  var game = after_throws(8)
  throw_each(tab, edit game, [at_the_boat(), mixed_throws()[9]])
  wait(2s)
  expect tab.texts(css(".rescued b")) == ["boat", "duck", "robot", "teddy"]
  expect heading(tab) == ["Heap 1", "Best: 4 toys"]
  expect charted(tab) == "0 0 1 12 15 23 31 78 321 445"
  expect tab.stored(:local, "game/1") is none

  tab.click("Try again")
  throw_first(tab, 1)
  expect take_back_state(tab) == "Not used, enabled"
}

test "there's no taking back before a throw, during one, after the tenth, or in the demonstration" {
  set_time_limit(4m)
  var (tab, game) = start()
  expect take_back_state(tab) == "Not used, disabled"
  click_on(tab, game, mixed_throws()[0].target)
  expect pebbles_and_grains(tab) == "9 pebbles left, 80,031 on the heap, 0 spilled"
  expect take_back_state(tab) == "Not used, disabled"
  expect becomes_true(30s, () => grains(tab).spilled != "0")
  expect tab.is_visible("There it goes…") and take_back_state(tab) == "Not used, disabled"
  wait_for_slide(tab)

  game = after_throws(1)
  for pebble in mixed_throws()[1..] {
    expect take_back_state(tab) == "Not used, enabled"
    throw(tab, edit game, pebble)
  }

  expect take_back_state(tab) == "Not used, disabled"
  wait(2s)
  expect heading(tab) == ["Heap 1", "Best: 2 toys"]
  tab.click("Show me how")
  expect tab.count(css(".take-back")) == 0 and not tab.screen().contains("Take back")
}

test "the picture goes back at once, piles and all, and the child stays put" {
  set_time_limit(3m)
  var (tab, game) = start_after(1)
  tab.click("Right")
  before = picture(tab, game)
  throw(tab, edit game, Pebble { ..mixed_throws()[1], stance: :left })
  tab.click("Right")
  expect picture(tab, after_throws(1)) != before
  tab.click("Take back")
  expect picture(tab, after_throws(1)) == before
}

test "a keyboard can take a throw back and keeps its aim, and a second press throws nothing" {
  set_time_limit(3m)
  (tab, _) = start()
  for key in ["up", "left", "space"] { tab.press_in(scene(), key) }
  wait_for_slide(tab)
  (thrown, said) = (pebbles_and_grains(tab), words(tab))
  key = each("space", "enter")
  tab.press_in("Take back", key)
  tab.press(key)
  expect pebbles_left(tab) == "10 pebbles left" and words(tab) == taken_back
  tab.press("tab")
  expect tab.is_focused(ask_button(1))

  tab.press_in(scene(), "space")
  wait_for_slide(tab)
  expect pebbles_and_grains(tab) == thrown and words(tab) == said
}

test "the help explains taking back" {
  (tab, _) = start()
  tab.click("How to play")
  expect tab.has_text(role(:dialog), "You can take back one throw.")
}
