import ./helpers { at, heap_of }
import ./puzzle { Puzzle }

expect top_of(heap_of(_ => 8), at(-2, 10)) == Point { x: 467.0, y: 418.0 }
expect cell_at(heap_of(_ => 8), Point { x: 500.0, y: 100.0 }) is none

test "every cell can be pointed at" {
  heap = Puzzle.numbered(1).start.heap
  expect box_cells.all(cell => cell_at(heap, top_of(heap, cell)) == cell)
}
