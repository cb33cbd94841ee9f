import ./game { Game }
import ./grid { Cell, grid_cells }
import ./heap { Heap }
import ./pebble { Pebble }
import ./puzzle { Puzzle }

pub fn at(x: Int, y: Int) -> Cell { Cell { x, y } }

pub fn heap_of(height: fn(Cell) -> Size) -> Heap { Heap(grid_cells.map(cell => height(cell))) }

// An empty box with one stack of grains in it.
pub fn tower(place: Cell, grains: Size) -> Heap {
  heap_of(cell => if cell == place { grains } else { 0 })
}

pub fn lob(x: Int, y: Int) -> Pebble { Pebble { stance: :middle, target: at(x, y) } }

// A game on the first heap that goes only partly well.
pub fn mixed_throws() -> List<Pebble> {
  targets = [
    (6, 13), (-14, 13), (7, 10), (0, 25), (-4, 18), (22, 8), (-21, 4), (12, 20), (-9, 21),
    (-22, 10),
  ]
  targets.map(((x, y)) => lob(x, y))
}

// The game after the first few of the mixed throws.
pub fn after_throws(count: Int, heap_number: Int = 1) -> Game {
  var game = Puzzle.numbered(heap_number).start
  for pebble in mixed_throws()[..count] { game.play(pebble) }
  game
}
