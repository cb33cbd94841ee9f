import test_tabs { TestColor, css }
import ./camera { Point, top_of }
import ./helpers { at, heap_of }
import ./player { color_at, start }

test "a toy's condition follows the sand" {
  duck = Toy.buried(:duck, heap_of(_ => 8), at(0, 10), 3)
  expect condition(duck, heap_of(_ => 8)) == "3 grains deep"
  expect condition(duck, heap_of(cell => if cell.x == 1 { 6 } else { 5 }))
    == "Peeking out, 1 grain deep"
  expect condition(duck, heap_of(_ => 5)) == "Clear! Keep it that way"
  expect condition(duck.settled(heap_of(_ => 5)), heap_of(_ => 7)) == "Buried again, 2 grains deep"
}

test "at first each toy is a white flag in the picture, and a depth in the list" with test_tabs {
  (tab, game) = start()
  expect tab.texts(css("#toys-clear")) == ["0 of 6 toys clear"]
  expect tab.count(css(".cover .sandy")) == 54
  for i, toy in game.toys {
    depth = game.heap.height(toy.place) - toy.levels[4]
    expect tab.texts(css(".shelf strong"))[i] == "{i + 1}. hidden"
    expect tab.texts(css(".shelf small"))[i].starts_with("{depth} grain")
    foot = top_of(game.heap, toy.place)
    expect color_at(tab, Point { x: foot.x + 23.0, y: foot.y - 29.0 })
      == TestColor { r: 255, g: 255, b: 255, a: 255 }
  }
}
