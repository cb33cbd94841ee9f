import ./helpers { at, heap_of, lob }

// A flat bed of six grains, with a duck one grain down. No shove is enough to start a slide here.
fn flat_game() -> Game {
  heap = heap_of(_ => 6)
  Game(heap, [Toy.buried(:duck, heap, at(0, 10), 1)])
}

// Throws the rest of the pebbles well away from the duck.
fn use_up_pebbles(edit game: Game) {
  for x in [-20, -16, -12, -8, -4, 4, 8, 12, 16, 20] { game.play(lob(x, 4)) }
}

test "a toy that's clear isn't rescued until the tenth throw is over" {
  var game = flat_game()
  game.play(lob(0, 10))
  expect game.avalanches == [Avalanche { throw_number: 1, cells: 0, uncovered: [:duck] }]
  expect game.clear_toys().size == 1 and game.rescued().is_empty()
  use_up_pebbles(edit game)
  expect game.rescued().map(toy => toy.kind) == [:duck]
}

test "a toy that's found and then buried again isn't rescued" {
  var game = flat_game()
  game.play(lob(0, 10))
  game.play(lob(0, 13))
  expect game.avalanches[1] == Avalanche { throw_number: 2, cells: 0, buried: [:duck] }
  use_up_pebbles(edit game)
  expect game.is_over() and game.toys[0].was_found and game.rescued().is_empty()
}

test "there's no eleventh throw" {
  var game = flat_game()
  use_up_pebbles(edit game)
  expect game.avalanches.size == 10
  expect game.throw(lob(0, 10)).is_empty() and not game.is_sliding()
}

test "a pebble can't be thrown while the sand is sliding" {
  var game = flat_game()
  expect game.throw(lob(5, 5)).size == 9
  expect game.throw(lob(0, 10)).is_empty()
}

test "an avalanche counts the cells that gave way, and its own spill" {
  // Each pebble shoves three grains along the rim onto a stack of ten, which then spills half.
  heap = heap_of(cell => match (cell.x, cell.y) {
    (-5, 26) | (0, 26) => 4
    (-2, 26) | (3, 26) => 10
    else => 0
  })

  var game = Game(heap, [])
  game.play(Pebble { stance: :left, target: at(-5, 26) })
  game.play(Pebble { stance: :left, target: at(0, 26) })
  expect game.avalanches.map(it => (it.cells, it.spilled)) == [(1, 6), (1, 6)]
}
