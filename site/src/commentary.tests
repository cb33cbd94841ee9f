import test_tabs { css }
import ./helpers { at, heap_of, lob, mixed_throws }
import ./player { start, throw }
import ./toy { Toy }

test "the news names every toy that changed" {
  avalanche = Avalanche {
    throw_number: 1,
    cells: 5,
    uncovered: [:duck, :car, :boat],
    buried: [:ball],
  }

  expect toy_news(avalanche) == "You uncovered the duck, the car and the boat, but buried the ball."
}

test "the words follow a game" {
  heap = heap_of(_ => 6)
  var game = Game(heap, [Toy.buried(:duck, heap, at(0, 10), 1)])
  expect headline(game) == "Click or tap the sand to lob a pebble."
  game.play(lob(12, 10))
  expect headline(game) == "Thud. The slope held." and detail(game) == tips[0]
  game.play(lob(0, 10))
  expect detail(game).starts_with("Every toy is clear!")
  game.play(lob(0, 13))
  expect detail(game) == "Oh no, you buried the duck."
}

test "the page reports how many different cells gave way" with test_tabs {
  set_time_limit(2m)
  (tab, first) = start()
  var game = copy first, heap = copy first.heap, shed = Set<Int>()
  _ = heap.strike(lob(6, 13))
  for _ in 0..1000 {
    for fall in heap.slide() { shed.add(fall.from.index()) }
  }

  throw(tab, edit game, lob(6, 13))
  percent = (F64(shed.size) / 11.35).to_fixed(0)
  expect tab.texts(css(".commentary > *")) == [
    "An enormous avalanche! {shed.size} cells gave way, {percent}% of the heap.",
    "You uncovered the car and the teddy.",
  ]
}

test "the words give each slide's size, and then its news or the next tip" with test_tabs {
  set_time_limit(3m)
  var (tab, game) = start(), said = List<List<Text>>()
  for pebble in mixed_throws() {
    throw(tab, edit game, pebble)
    said.push(tab.texts(css(".commentary > *")))
  }

  uphill = "A slide eats its way uphill, so try red sand just below a flag."
  expect said[3] == ["A medium slide: 31 cells gave way.", uphill]
  expect said[4] == [
    "Thud. The slope held.",
    "The arrow shows where the grains will go. Stand elsewhere to turn it.",
  ]
  expect said[5]
    == ["A small slip: 12 cells gave way.", "A direct hit can knock the last few grains off a toy."]
  expect said[6] == ["Thud. The slope held.", uphill]
  expect said[7] == ["A medium slide: 78 cells gave way.", "You uncovered the robot."]
  expect said[8]
    == ["A large avalanche! 107 cells gave way, 9% of the heap.", "Oh no, you buried the duck."]
  expect said[9] == ["A tiny trickle: 1 cell gave way.", "That was the last pebble."]
}
