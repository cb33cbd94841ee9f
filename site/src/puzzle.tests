import ./avalanche { Avalanche, Magnitude }
import ./helpers { at }

test "a heap starts at rest, with much of it at the limit" {
  var rng = random.new(each(1..=5))
  heap = pile_up(edit rng)
  expect box_cells.all(cell => heap.slope(cell) <= 100)
  expect box_cells.count(cell => heap.slope(cell) >= 90) > box_cells.size / 5
  expect heap.height(at(0, 0)) > 150
}

test "six different toys start hidden at six different depths" {
  game = Puzzle.numbered(each(1..=5)).start
  expect Set.of(game.toys.map(toy => toy.kind)).size == 6
  expect game.toys.map(toy => toy.depth(game.heap)).sorted() == [1, 3, 6, 9, 14, 20]
  expect not game.toys.any(toy => toy.is_showing(game.heap))
  expect game.heap.spilled == 0
}

test "the solution rescues every toy" {
  set_time_limit(120s)
  expect Puzzle.numbered(each(1..=100)).solved().rescued().size == 6
}

test "a number always gives the same heap, and another number gives another" {
  expect Puzzle.numbered(7) == Puzzle.numbered(7)
  expect Puzzle.numbered(7).start.heap != Puzzle.numbered(8).start.heap
}

test "throws give avalanches of every magnitude, up to half the heap and more" {
  set_time_limit(120s)
  var avalanches = List<Avalanche>()
  for number in 1..=10 {
    avalanches.extend(Puzzle.numbered(number).solved().avalanches)
  }

  expect Magnitude.all.all(magnitude => avalanches.count(it => it.magnitude() == magnitude) >= 5)
  expect avalanches.any(it => 2 * it.cells > box_cells.size)
}
