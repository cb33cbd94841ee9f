import random
import test_tabs { BrowserTab, becomes_true, css, wait }
import ./commentary
import ./game { Game }
import ./grid { Cell, box_cells, patch }
import ./helpers { at, lob }
import ./player { click_on, point_at, start, start_on_phone, throw, wait_for_slide }
import ./readings { Grains, color_at, grains, in_scene, pebbles_left, scene }

with test_tabs

test "a click throws one pebble, and the grains still add up" {
  set_time_limit(2m)
  var (tab, game) = start()
  total = box_cells.sum(cell => game.heap.height(cell))
  throw(tab, edit game, lob(10, 8))
  left = box_cells.sum(cell => game.heap.height(cell))
  expect left < total
  expect grains(tab) == Grains {
    on_heap: left.with_commas(),
    spilled: (total - left).with_commas(),
    in_all: total.with_commas(),
  }

  expect pebbles_left(tab) == "9 pebbles left" and tab.count(css(".pebble.thrown")) == 1
}

test "clicks during a flight or a slide cost nothing" {
  set_time_limit(2m)
  (tab, game) = start()
  click_on(tab, game, at(10, 8))
  click_on(tab, game, at(10, 8))
  wait(1500ms)
  click_on(tab, game, at(-10, 8))
  tab.pointer_down()
  wait_for_slide(tab)
  tab.pointer_up()
  expect pebbles_left(tab) == "9 pebbles left"
}

test "letting go off the sand, or a right click, throws nothing" {
  (tab, game) = start()
  point_at(tab, game, at(0, 10))
  tab.pointer_down()
  tab.point_at(scene(), 40.0, 40.0)
  tab.pointer_up()
  tab.right_click(scene())
  expect pebbles_left(tab) == "10 pebbles left"
}

test "a finger throws where it's lifted, and not if it's interrupted or is a second finger" {
  set_time_limit(2m)
  var (tab, game) = start()
  (x, y) = in_scene(tab, camera.top_of(game.heap, at(10, 8)))
  tab.finger_down(scene(), x, y)
  tab.cancel_touch()
  tab.finger_down(scene(), x - 200.0, y)
  tab.finger_move(scene(), x, y)
  tab.finger_down(scene(), x - 100.0, y, finger: 2)
  tab.finger_up(finger: 2)
  expect pebbles_left(tab) == "10 pebbles left"
  tab.finger_up()
  wait_for_slide(tab)
  game.play(lob(10, 8))
  expect grains(tab).spilled == game.heap.spilled.with_commas()
  expect pebbles_left(tab) == "9 pebbles left"
}

test "the aim stays under a pointer that rests while the sand slides" {
  set_time_limit(2m)
  (tab, first) = start()
  var game = copy first
  click_on(tab, game, at(6, 13))
  point_at(tab, game, at(8, 4))
  wait_for_slide(tab)
  wait(2s)
  game.play(lob(6, 13))

  // The slide has lowered the sand here, so the pointer is now two rows farther back.
  expect camera.cell_at(game.heap, camera.top_of(first.heap, at(8, 4))) == at(8, 2)
  expect color_at(tab, camera.top_of(game.heap, at(7, 1))).b == 255
  expect color_at(tab, camera.top_of(game.heap, at(7, 5))).b < 200
}

test "whenever the pointer last moved, a click throws at the cells that are marked" {
  set_time_limit(4m)
  (tab, first) = start()
  var game = copy first, rng = random.new(each(1, 2))
  var point = camera.top_of(game.heap, at(6, 13))
  point_at(tab, game, at(6, 13))
  for _ in 0..5 {
    // The sand may have sunk from under the pointer altogether.
    target = camera.cell_at(game.heap, point)
    expect tab.count(css("#scene.aiming")) == (if target is none { 0 } else { 1 })
    marks = patch.map(step => camera.top_of(game.heap, (target else at(0, 0)).plus(step)))
    shown = marks.map(mark => color_at(tab, mark))
    tab.pointer_down()
    expect marks.map(mark => color_at(tab, mark)) == shown
    tab.pointer_up()
    if target is some(cell) {
      expect shown[4].b == 255
      game.play(lob(cell.x, cell.y))
    }

    // The pointer goes to its next place during the flight, during the slide, or after both.
    wait(Duration.from_ms(rng.below(2500)))
    point = camera.top_of(first.heap, at(rng.between(-12, 12), rng.between(0, 8)))
    (x, y) = in_scene(tab, point)
    tab.point_at(scene(), x, y)
    wait_for_slide(tab)
    wait(2s)
    expect tab.texts(css(".commentary strong")) == [commentary.headline(game)]
  }
}

// A mark is white, or gray where the arrow's outline crosses it. Sand is far more red than blue.
fn is_marked(tab: BrowserTab, game: Game, cell: Cell) -> Bool {
  cells = patch.map(step => cell.plus(step)).filter(it => it.is_in_box())
  colors = cells.map(it => color_at(tab, camera.top_of(game.heap, it)))
  colors.all(color => color.a > 0 and color.r - color.b < 60)
}

fn expect_only_throw_at(tab: BrowserTab, cell: Cell) {
  target = "\{\"x\":{cell.x},\"y\":{cell.y}}"
  expect tab.stored(:local, "game/1")
    == "\{\"throws\":[\{\"stance\":\"middle\",\"target\":{target}}]}"
}

// Turns the wheel without moving the mouse.
fn turn_wheel(tab: BrowserTab, pixels: F64) {
  tab.scroll_by(css("main"), 0.0, pixels)
  wait(500ms)
}

test "after a scroll, the marks are under the pointer, and a click lands on them" {
  set_time_limit(2m)
  (tab, game) = start()
  tab.resize(1366, 625)
  point_at(tab, game, at(0, 11))
  expect is_marked(tab, game, at(0, 11))
  turn_wheel(tab, 100.0)
  marked = (is_marked(tab, game, at(0, 11)), is_marked(tab, game, at(0, 16)))
  tab.pointer_down()
  tab.pointer_up()
  expect_only_throw_at(tab, at(0, 16))
  expect marked == (false, true)
}

// Scrolls the page by the wheel or by the keys, or changes the window's size.
fn move_picture(tab: BrowserTab, edit rng: random.Rng) {
  match rng.below(4) {
    0 => tab.resize(rng.between(620, 1400), rng.between(490, 700))
    1 => tab.press(if rng.chance(0.5) { "pagedown" } else { "home" })
    else => tab.scroll_by(css("main"), 0.0, F64(rng.between(-250, 250)))
  }

  wait(500ms)
}

// `mouse` is measured from the window's corner.
fn cell_under(tab: BrowserTab, game: Game, mouse: Point) -> Cell? {
  box = tab.bounding_box(scene())
  scale = 1000.0 / box.width
  camera.cell_at(game.heap, Point { x: (mouse.x - box.x) * scale, y: (mouse.y - box.y) * scale })
}

test "however the picture moves under a still mouse, the marks are on the cell under it or nowhere" {
  set_time_limit(4m)
  (tab, game) = start()
  tab.resize(800, 600)

  // The mouse starts low on the sand, above the picture, or near its left edge.
  mouse =
    each(Point { x: 420.0, y: 400.0 }, Point { x: 380.0, y: 125.0 }, Point { x: 250.0, y: 330.0 })
  tab.point_at(css("main"), mouse.x, mouse.y)
  var rng = random.new(3), seen = Set<Cell?>()
  for _ in 0..25 {
    move_picture(tab, edit rng)
    under = cell_under(tab, game, mouse)
    expect tab.count(css("#scene.aiming")) == (if under is none { 0 } else { 1 })
    if under is some(cell) { expect is_marked(tab, game, cell) }
    seen.add(under)
  }

  expect seen.has(none) and seen.size > 3
}

fn aim_by_keyboard(tab: BrowserTab, game: Game) {
  point_at(tab, game, at(2, 11))
  tab.focus(scene())
  for _ in 0..2 { tab.press("left") }
}

test "an aim that's made by keyboard stays on its cell, wherever the picture goes under the mouse" {
  set_time_limit(4m)
  (tab, game) = start()
  tab.resize(1366, 625)
  aim_by_keyboard(tab, game)
  turn_wheel(tab, 100.0)
  if each(false, true) {
    // This takes the whole picture out from under the mouse, and brings it back.
    tab.resize(700, 625)
    for pixels in [600.0, -600.0] { turn_wheel(tab, pixels) }
    var rng = random.new(3)
    for _ in 0..15 {
      expect is_marked(tab, game, at(0, 11))
      move_picture(tab, edit rng)
    }
  }

  tab.press("space")
  expect_only_throw_at(tab, at(0, 11))
}

test "moving the mouse onto the sand takes the aim from the keyboard" {
  set_time_limit(2m)
  (tab, game) = start()
  tab.resize(1366, 625)
  tab.press_in(scene(), "up")
  expect is_marked(tab, game, at(0, 13))
  point_at(tab, game, at(0, 11))
  tab.press("space")
  expect_only_throw_at(tab, at(0, 11))
}

test "a finger that comes down during a slide aims, but doesn't throw" {
  set_time_limit(2m)
  var (tab, game) = start_on_phone(390, 844)
  click_on(tab, game, at(6, 13))
  game.play(lob(6, 13))
  expect becomes_true(30s, () => grains(tab).spilled != "0")
  (x, y) = in_scene(tab, camera.top_of(game.heap, at(0, 20)))
  tab.finger_down(scene(), x - 20.0, y)
  expect tab.is_visible("There it goes…")
  wait_for_slide(tab)
  tab.finger_move(scene(), x, y)
  expect is_marked(tab, game, at(0, 20))
  tab.finger_up()
  expect pebbles_left(tab) == "9 pebbles left"
  tab.tap(scene())
  expect pebbles_left(tab) == "8 pebbles left"
}
