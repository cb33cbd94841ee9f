// What a player does with the page, for the page tests.
import test_tabs { BrowserTab, becomes_true, css, open_blank_tab, wait }
import ./camera { Point }
import ./game { Game }
import ./grid { Cell }
import ./helpers { after_throws, mixed_throws }
import ./pebble { Pebble }
import ./readings { in_scene, scene }

// Opens the page, along with a copy of its game for the test to keep in step.
pub fn start(heap_number: Int = 1) -> (BrowserTab, Game) {
  tab = open_blank_tab()
  visit_heap(tab, heap_number)
  (tab, after_throws(0, heap_number: heap_number))
}

// A touch screen makes the buttons larger.
pub fn start_on_phone(width: Int, height: Int, heap_number: Int = 1) -> (BrowserTab, Game) {
  tab = open_blank_tab()
  tab.add_touch_screen()
  tab.resize(width, height)
  visit_heap(tab, heap_number)
  (tab, after_throws(0, heap_number: heap_number))
}

// Opens the page on a kept game, which saves the wait of making its throws.
pub fn start_after(count: Int, heap_number: Int = 1) -> (BrowserTab, Game) {
  tab = open_blank_tab()
  keep_first(tab, count, heap_number: heap_number)
  visit_heap(tab, heap_number)
  (tab, after_throws(count, heap_number: heap_number))
}

fn visit_heap(tab: BrowserTab, heap_number: Int) {
  tab.visit(if heap_number == 1 { "/" } else { "/?heap={heap_number}" })
  tab.set_frame_rate(4)
  wait(500ms)
}

// Saves the first few of the mixed throws. The text is spelled out, since every version of the page
// has written it this way and has to go on reading it.
pub fn keep_first(tab: BrowserTab, count: Int, heap_number: Int = 1) {
  throws = mixed_throws()[..count].map(pebble => {
    "\{\"stance\":\"middle\",\"target\":\{\"x\":{pebble.target.x},\"y\":{pebble.target.y}}}"
  })

  tab.store(:local, "game/{heap_number}", "\{\"throws\":[{throws.join(",")}]}")
}

pub fn point_at(tab: BrowserTab, game: Game, cell: Cell) {
  (x, y) = in_scene(tab, camera.top_of(game.heap, cell))
  tab.point_at(scene(), x, y)
}

pub fn click_on(tab: BrowserTab, game: Game, cell: Cell) {
  point_at(tab, game, cell)
  tab.pointer_down()
  tab.pointer_up()
}

// `place` is measured from the window's corner, and `target` is what's on top there.
pub fn press_at(tab: BrowserTab, target: Str, place: Point, is_finger: Bool) {
  box = tab.bounding_box(target)
  if is_finger {
    tab.finger_down(target, place.x - box.x, place.y - box.y)
    tab.finger_up()
  } else {
    tab.point_at(target, place.x - box.x, place.y - box.y)
    tab.pointer_down()
    tab.pointer_up()
  }
}

pub fn wait_for_slide(tab: BrowserTab) {
  expect becomes_true(30s, () => tab.attribute(scene(), "aria-busy") != "true")
}

// Makes the throw on the page and in `game`, and waits for the sand to stop.
pub fn throw(tab: BrowserTab, edit game: Game, pebble: Pebble) {
  tab.click(pebble.stance.label)
  click_on(tab, game, pebble.target)
  wait_for_slide(tab)
  game.play(pebble)
}

pub fn throw_each(tab: BrowserTab, edit game: Game, pebbles: [Pebble]) {
  for pebble in pebbles { throw(tab, edit game, pebble) }
}

// Makes the first few of the mixed throws, on a heap that has had none.
pub fn throw_first(tab: BrowserTab, count: Int, heap_number: Int = 1) {
  var game = after_throws(0, heap_number: heap_number)
  throw_each(tab, edit game, mixed_throws()[..count])
}

// Makes the last of the mixed throws, after the other nine, and returns while it's in the air.
pub fn throw_tenth(tab: BrowserTab, heap_number: Int = 1) {
  click_on(tab, after_throws(9, heap_number: heap_number), mixed_throws()[9].target)
}

// Toys go by the numbers on their flags.
pub fn ask_button(number: Int) -> Text { css(".asks button:nth-child({number})") }

pub fn ask(tab: BrowserTab, number: Int) {
  tab.click(ask_button(number))
  expect becomes_true(5s, () => not tab.has_text(css("#hint-status"), "Looking"))
}
