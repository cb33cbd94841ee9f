import test_tabs { css, wait }
import ./camera { Point }
import ./helpers { at, lob }
import ./player { point_at, start, throw }
import ./readings { color_at }

with test_tabs

test "the heap's outline follows its sand, before a slide and after" {
  set_time_limit(2m)
  (tab, first) = start()
  var game = copy first
  for _ in 0..2 {
    for x in [-15, 3, 12] {
      top = camera.top_of(game.heap, at(x, 0))
      expect color_at(tab, Point { ..top, y: top.y + 4.0 }).a == 255
      expect color_at(tab, Point { ..top, y: top.y - 4.0 }).a == 0
    }

    throw(tab, edit game, lob(10, 8))
    tab.hover(css("h1"))
    wait(2s)
    expect game.heap.height(at(3, 0)) < first.heap.height(at(3, 0)) - 8
  }
}

test "a steep slope is drawn red, and is yellow once it has slid" {
  set_time_limit(2m)
  var (tab, game) = start()
  steep = at(-15, 13)
  expect game.heap.slope(steep) >= 98
  before = color_at(tab, camera.top_of(game.heap, steep))
  throw(tab, edit game, lob(-14, 13))
  tab.hover(css("h1"))
  wait(2s)
  after = color_at(tab, camera.top_of(game.heap, steep))
  expect before.r - before.g > 70 and after.r - after.g < 45
}

test "the aim marks the cells that will be hit and where their grains will go, until the pointer leaves" {
  (tab, game) = start()
  corner = camera.top_of(game.heap, at(-1, 21))
  point_at(tab, game, at(0, 20))
  expect color_at(tab, corner).b == 255
  expect color_at(tab, camera.top_of(game.heap, at(0, 17))).b == 255
  tab.hover(css("h1"))
  expect color_at(tab, corner).b < 200
}

test "spilled sand piles up on its own side of the lawn, until the game starts over" {
  set_time_limit(2m)
  var (tab, game) = start()
  (left, right) = (Point { x: 234.0, y: 577.0 }, Point { x: 766.0, y: 577.0 })
  throw(tab, edit game, lob(6, 13))
  expect color_at(tab, right).a == 255 and color_at(tab, left).a == 0
  tab.click("Start over")
  expect color_at(tab, right).a == 0
}

test "at the summit, the arrow points at the fence and not along it" {
  (tab, game) = start()
  point_at(tab, game, at(0, 0))

  // Its barbs trail down both sides of the tip.
  tip = camera.top_of(game.heap, at(0, 0))
  expect [-4.7, 4.7].map(x => color_at(tab, Point { x: tip.x + x, y: tip.y + 7.7 }).b) == [255, 255]
}
