// What a player does with the page, for the page tests.
import test_tabs { BrowserTab, becomes_true, css, open_blank_tab, open_tab, wait }
import ./camera { Point }
import ./game { Game }
import ./grid { Cell }
import ./helpers { lob }
import ./pebble { Pebble }
import ./puzzle { Puzzle }
import ./readings { in_scene, scene }

// Opens the page, along with a copy of its game for the test to keep in step.
pub fn start(heap_number: Int = 1) -> (BrowserTab, Game) {
  tab = open_tab(if heap_number == 1 { "/" } else { "/?heap={heap_number}" })
  tab.set_frame_rate(4)
  wait(500ms)
  (tab, Puzzle.numbered(heap_number).start)
}

// A touch screen makes the buttons larger.
pub fn start_on_phone(width: Int, height: Int, heap_number: Int = 1) -> (BrowserTab, Game) {
  tab = open_blank_tab()
  tab.add_touch_screen()
  tab.resize(width, height)
  tab.visit("/?heap={heap_number}")
  tab.set_frame_rate(4)
  wait(500ms)
  (tab, Puzzle.numbered(heap_number).start)
}

pub fn point_at(tab: BrowserTab, game: Game, cell: Cell) {
  (x, y) = in_scene(tab, camera.top_of(game.heap, cell))
  tab.point_at(scene(), x, y)
}

pub fn click_on(tab: BrowserTab, game: Game, cell: Cell) {
  point_at(tab, game, cell)
  tab.pointer_down()
  tab.pointer_up()
}

// `place` is measured from the window's corner, and `target` is what's on top there.
pub fn press_at(tab: BrowserTab, target: Str, place: Point, is_finger: Bool) {
  box = tab.bounding_box(target)
  if is_finger {
    tab.finger_down(target, place.x - box.x, place.y - box.y)
    tab.finger_up()
  } else {
    tab.point_at(target, place.x - box.x, place.y - box.y)
    tab.pointer_down()
    tab.pointer_up()
  }
}

pub fn wait_for_slide(tab: BrowserTab) {
  expect becomes_true(30s, () => tab.attribute(scene(), "aria-busy") != "true")
}

pub fn throw(tab: BrowserTab, edit game: Game, pebble: Pebble) {
  tab.click(pebble.stance.label)
  click_on(tab, game, pebble.target)
  wait_for_slide(tab)
  game.play(pebble)
}

// A game on the first heap that goes only partly well.
pub fn mixed_throws() -> List<Pebble> {
  targets = [
    (6, 13), (-14, 13), (7, 10), (0, 25), (-4, 18), (22, 8), (-21, 4), (12, 20), (-9, 21),
    (-22, 10),
  ]
  targets.map(((x, y)) => lob(x, y))
}

// The game after the first few of the mixed throws.
pub fn after_throws(count: Int, heap_number: Int = 1) -> Game {
  var game = Puzzle.numbered(heap_number).start
  for pebble in mixed_throws()[..count] { game.play(pebble) }
  game
}

// Opens the page on those throws, kept in the form that it had before there were hints.
pub fn start_after(count: Int, heap_number: Int = 1) -> (BrowserTab, Game) {
  tab = open_blank_tab()
  keep_old_throws(tab, count, heap_number)
  tab.visit("/?heap={heap_number}")
  tab.set_frame_rate(4)
  wait(500ms)
  (tab, after_throws(count, heap_number: heap_number))
}

pub fn keep_old_throws(tab: BrowserTab, count: Int, heap_number: Int) {
  throws = mixed_throws()[..count].map(pebble => {
    "\{\"stance\":\"middle\",\"target\":\{\"x\":{pebble.target.x},\"y\":{pebble.target.y}}}"
  })

  tab.store(:local, "game/{heap_number}", "\{\"throws\":[{throws.join(",")}]}")
}

// Toys go by the numbers on their flags.
pub fn ask_button(number: Int) -> Text { css(".asks button:nth-child({number})") }

pub fn ask(tab: BrowserTab, number: Int) {
  tab.click(ask_button(number))
  expect becomes_true(5s, () => not tab.has_text(css("#hint-status"), "Looking"))
}
