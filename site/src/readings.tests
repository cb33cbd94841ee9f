// What a player sees on the page, for the page tests.
import math { pi }
import test_tabs { BoundingBox, BrowserTab, TestColor, css, role }
import ./camera { Point }
import ./flight
import ./game { Game }
import ./grid { box_cells }
import ./pebble { Stance }
import ./puzzle { Puzzle }

pub fn scene() -> Text { css("#scene") }

// Where a point of the picture is, in pixels from the picture's corner.
pub fn in_scene(tab: BrowserTab, point: Point) -> (F64, F64) {
  scale = tab.bounding_box(scene()).width / 1000.0
  (point.x * scale, point.y * scale)
}

// The same, from the window's corner.
pub fn in_window(tab: BrowserTab, point: Point) -> Point {
  box = tab.bounding_box(scene())
  (x, y) = in_scene(tab, point)
  Point { x: box.x + x, y: box.y + y }
}

pub fn middle_of(box: BoundingBox) -> Point {
  Point { x: box.x + box.width / 2.0, y: box.y + box.height / 2.0 }
}

pub fn color_at(tab: BrowserTab, point: Point) -> TestColor {
  (x, y) = in_scene(tab, point)
  tab.color_at(scene(), x, y)
}

// The colors of the sand, the toys, the piles on the lawn and the places where the child can stand.
pub fn picture(tab: BrowserTab, game: Game) -> List<TestColor> {
  cells = List.filled_by(8, i => box_cells[140 * i]) + game.toys.map(toy => toy.place)
  lawn = List.filled_by(16, i => {
    (angle, reach) = (pi * (F64(i) + 0.5) / 16.0, camera.rim_radius + 1.7)
    foot = camera.project(reach * angle.cos(), reach * angle.sin(), 0.0)
    Point { ..foot, y: foot.y + camera.lawn_drop }
  })

  shirts = Stance.all.map(it => Point { ..flight.feet(it), y: flight.feet(it).y - 55.0 })
  points = cells.map(cell => camera.top_of(game.heap, cell)) + lawn + shirts
  points.map(point => color_at(tab, point))
}

// The heap's name in the toolbar, and then each best score that it shows.
pub fn heading(tab: BrowserTab) -> List<Text> { tab.texts(css(".heap-name > *")) }

pub data Grains { on_heap: Text, spilled: Text, in_all: Text }

pub fn grains(tab: BrowserTab) -> Grains {
  [on_heap, spilled, in_all] = tab.texts(css(".grains dd")) else panic("there are three counts")
  Grains { on_heap, spilled, in_all }
}

pub fn pebbles_left(tab: BrowserTab) -> Text { tab.texts(css("#pebbles-left"))[0] }

pub fn hints_left(tab: BrowserTab) -> Text { tab.texts(css("#hints-left"))[0] }

pub fn pebbles_and_hints(tab: BrowserTab) -> Text { "{pebbles_left(tab)}, {hints_left(tab)}" }

pub fn words(tab: BrowserTab) -> Text { tab.texts(css(".commentary > *")).join(" ") }

pub fn take_back_state(tab: BrowserTab) -> Text {
  state = tab.texts(css("#take-back-state"))[0]
  "{state}, {if tab.is_disabled("Take back") { "disabled" } else { "enabled" }}"
}

pub fn clear_toys(tab: BrowserTab) -> List<Text> { tab.texts(css(".shelf .clear strong")) }

pub fn are_results_open(tab: BrowserTab) -> Bool { tab.count(role(:dialog, "Results")) == 1 }

pub fn results_title(tab: BrowserTab) -> Text { tab.texts(css("dialog h2")).join(", ") }

// The number of cells on each of the chart's bars.
pub fn charted(tab: BrowserTab) -> Text { tab.texts(css(".chart li b")).join(" ") }

pub fn shows_fresh_heap(tab: BrowserTab, heap_number: Int) -> Bool {
  all = Puzzle.numbered(heap_number).start.heap.starting_count.with_commas()
  heading(tab) == ["Heap {heap_number}"]
    and grains(tab) == Grains { on_heap: all, spilled: "0", in_all: all }
    and pebbles_left(tab) == "10 pebbles left"
}
