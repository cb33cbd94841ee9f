import test_tabs { css, role, wait }
import ./helpers { at, lob, mixed_throws }
import ./player { click_on, start, throw, throw_each }
import ./readings { charted, heading, pebbles_left, results_title }

with test_tabs

test verdict {
  0 => "The heap keeps its secrets"
  1 => "It’s a start"
  2 => "It’s a start"
  3 => "A good day’s digging"
  4 => "A good day’s digging"
  5 => "So close!"
  6 => "Everyone’s home for tea!"
}

test "a game that clears no toy still gets its results, its chart and a score" {
  set_time_limit(3m)
  var (tab, game) = start()
  throw_each(tab, edit game, List.filled(10, lob(0, 26)))
  wait(2s)
  expect results_title(tab) == "0 of 6 toys rescued" and tab.count(css(".rescued")) == 0
  expect tab.texts(css(".missed small")) == [
    "still buried", "still buried", "still buried", "peeking out", "still buried", "still buried",
  ]
  expect tab.count(css(".chart li")) == 10
  expect heading(tab) == ["Heap 1", "Best: 0 toys"]
}

test "after ten throws, the page shows the rescued toys and charts the avalanches" {
  set_time_limit(3m)
  var (tab, game) = start()
  tab.store(:local, "scores", `{"best":[[1,4]]}`)
  for pebble in mixed_throws() {
    expect not tab.is_visible("See the results")
    throw(tab, edit game, pebble)
  }

  click_on(tab, game, at(0, 10))
  wait(3s)
  expect pebbles_left(tab) == "0 pebbles left"
  expect results_title(tab) == "2 of 6 toys rescued"
  expect tab.texts(css(".rescued b")) == ["robot", "teddy"]
  expect tab.texts(css(".missed b")) == ["boat", "duck", "rocket", "car"]
  expect tab.texts(css(".missed small"))
    == ["peeking out", "buried again", "peeking out", "buried again"]

  expect game.avalanches.map(it => it.cells) == [445, 321, 15, 31, 0, 12, 0, 78, 107, 1]
  expect charted(tab) == "0 0 1 12 15 31 78 107 321 445"
  expect tab.texts(css(".chart li small")).join(" ") == "5 7 10 6 3 4 8 9 2 1"
  expect tab.name_of(css(".chart li:last-child")) == "Throw 1: 445 cells, enormous"

  // Each bar reaches the line of its own magnitude, and not the next.
  lines = tab.bounding_boxes(css(".band")).map(band => band.y + band.height)
  tops = tab.bounding_boxes(css(".chart li b")).map(label => label.y + label.height)
  expect tops.map(top => lines.count(line => top <= line + 0.1)) == [0, 0, 1, 2, 2, 3, 3, 4, 5, 5]

  tab.click("Close")
  wait(3s)
  expect tab.count(role(:dialog)) == 0
  tab.click("See the results")
  tab.click("Try again")
  expect pebbles_left(tab) == "10 pebbles left" and tab.count(role(:dialog)) == 0

  // The earlier score was better, so it stands.
  expect heading(tab) == ["Heap 1", "Best: 4 toys"]
}
