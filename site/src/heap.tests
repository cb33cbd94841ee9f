import random
import ./grid { box_cells, grid_cells }
import ./helpers { at, heap_of, tower }

expect box_cells.size == 1135
expect grid_cells.all(cell => grid_cells[cell.index()] == cell)

test "a cell that's exactly at the limit holds" {
  var heap = tower(at(0, 5), 10)
  expect heap.slope(at(0, 5)) == 100
  expect heap.slide().is_empty()
}

test "with one grain more, it sheds half of the drop" {
  var heap = tower(at(0, 5), 11)
  expect heap.slide() == [Fall { from: at(0, 5), to: at(0, 6), grains: 5 }]
  expect heap.height(at(0, 5)) == 6 and heap.height(at(0, 6)) == 5
  expect heap.slide().is_empty()
}

test "a corner can hold a drop of 14 grains, but not 15" {
  hollow = at(1, 6)
  expect not heap_of(cell => if cell == hollow { 0 } else { 14 }).is_too_steep(at(0, 5))
  expect heap_of(cell => if cell == hollow { 0 } else { 15 }).is_too_steep(at(0, 5))
}

test "the fence holds sand back" { expect heap_of(_ => 50).slope(at(0, 0)) == 0 }

test "sand that crosses the rim is spilled" {
  var heap = tower(at(0, 26), 13)
  _ = heap.slide()
  expect (heap.grain_count(), heap.spilled, heap.starting_count) == (7, 6, 13)
}

test "a jagged heap comes to rest with every grain in the box or spilled" {
  var rng = random.new(each(0..5))
  var heap = heap_of(_ => rng.below(60))
  before = box_cells.sum(cell => heap.height(cell))
  heap.settle()
  expect box_cells.all(cell => heap.slope(cell) <= 100)
  expect heap.spilled > 0 and box_cells.sum(cell => heap.height(cell)) + heap.spilled == before
}

test "a pebble shoves 15 grains three cells along its flight" {
  var heap = heap_of(_ => 5)
  falls = heap.strike(Pebble { stance: :middle, target: at(0, 10) })
  expect falls.sum(fall => fall.grains) == 15
  expect [11, 10, 9, 8, 7, 6, 5].map(y => heap.height(at(0, y))) == [3, 2, 3, 7, 8, 7, 5]
}

test "it can't shove grains that aren't there" {
  var heap = tower(at(0, 10), 1)
  falls = heap.strike(Pebble { stance: :left, target: at(0, 10) })
  expect falls == [Fall { from: at(0, 10), to: at(3, 8), grains: 1 }]
}

test "grains that are shoved at the fence stay in the box, and those past the rim are spilled" {
  var heap = heap_of(_ => 5)
  _ = heap.strike(Pebble { stance: :middle, target: at(0, 1) })
  expect heap.spilled == 0 and heap.height(at(0, 0)) == 10
  _ = heap.strike(Pebble { stance: :left, target: at(25, 3) })
  expect heap.spilled == 15
}
