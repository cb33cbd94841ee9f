import test_tabs { TestColor, css, wait }
import ./camera { Point, top_of }
import ./helpers { at, heap_of, lob }
import ./player { click_on, start, throw, wait_for_slide }
import ./readings { clear_toys, color_at }

test "a toy's condition follows the sand" {
  duck = Toy.buried(:duck, heap_of(_ => 8), at(0, 10), 3)
  expect condition(duck, heap_of(_ => 8)) == "3 grains deep"
  expect condition(duck, heap_of(cell => if cell.x == 1 { 6 } else { 5 }))
    == "Peeking out, 1 grain deep"
  expect condition(duck, heap_of(_ => 5)) == "Clear of sand"
  expect condition(duck.settled(heap_of(_ => 5)), heap_of(_ => 7)) == "Buried again, 2 grains deep"
}

test "at first each toy is a white flag in the picture, and a depth in the list" with test_tabs {
  (tab, game) = start()
  expect tab.texts(css("#toys-clear")) == ["0 of 6 toys clear"]
  expect tab.count(css(".cover .sandy")) == 54
  for i, toy in game.toys {
    depth = game.heap.height(toy.place) - toy.levels[4]
    expect tab.texts(css(".shelf strong"))[i] == "{i + 1}. hidden"
    expect tab.texts(css(".shelf small"))[i].starts_with("{depth} grain")
    foot = top_of(game.heap, toy.place)
    expect color_at(tab, Point { x: foot.x + 23.0, y: foot.y - 29.0 })
      == TestColor { r: 255, g: 255, b: 255, a: 255 }
  }
}

test "the list holds still during a slide, and then it and the picture show what's been bared"
    with test_tabs {
  set_time_limit(2m)
  (tab, first) = start()
  before = tab.texts(css(".shelf li"))
  click_on(tab, first, at(6, 13))
  tab.hover(css("h1"))
  wait(2500ms)
  expect tab.texts(css(".shelf li")) == before
  wait_for_slide(tab)
  wait(1s)
  expect tab.texts(css("#toys-clear")) == ["2 of 6 toys clear"]
  expect tab.texts(css(".shelf strong"))[2..] == ["3. hidden", "4. robot", "5. car", "6. teddy"]
  expect clear_toys(tab) == ["5. car", "6. teddy"]
  robot_cells = List.filled_by(9, i => css(".shelf li:nth-child(4) .sandy:nth-child({i + 1})"))
  expect robot_cells.map(cell => tab.count(cell)) == [0, 0, 0, 0, 0, 0, 1, 1, 0]

  var game = copy first
  game.play(lob(6, 13))
  car = top_of(game.heap, game.toys[4].place)
  expect color_at(tab, Point { ..car, y: car.y + 5.0 })
    == TestColor { r: 229, g: 56, b: 59, a: 255 }
  expect color_at(tab, Point { x: car.x + 56.0, y: car.y - 23.0 })
    == TestColor { r: 29, g: 122, b: 62, a: 255 }

  // The robot's steel head shows, but there's still sand where its left leg would be.
  robot = top_of(game.heap, game.toys[3].place)
  head = color_at(tab, Point { x: robot.x - 8.0, y: robot.y - 6.0 })
  leg = color_at(tab, Point { x: robot.x - 7.0, y: robot.y + 23.0 })
  expect head.b > head.r and leg.r > leg.b
}

test "a toy that's been glimpsed keeps its name once it's covered up" with test_tabs {
  set_time_limit(2m)
  var (tab, game) = start()
  throw(tab, edit game, lob(-13, 17))
  throw(tab, edit game, lob(-11, 19))
  expect tab.count(css(".shelf li:nth-child(2) .sandy")) == 9
  expect tab.texts(css(".shelf strong"))[1] == "2. duck"
}
