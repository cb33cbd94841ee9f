import ./grid { Cell, grid_cells }
import ./heap { Heap }
import ./pebble { Pebble }

pub fn at(x: Int, y: Int) -> Cell { Cell { x, y } }

pub fn heap_of(height: fn(Cell) -> Size) -> Heap { Heap(grid_cells.map(cell => height(cell))) }

// An empty box with one stack of grains in it.
pub fn tower(place: Cell, grains: Size) -> Heap {
  heap_of(cell => if cell == place { grains } else { 0 })
}

pub fn lob(x: Int, y: Int) -> Pebble { Pebble { stance: :middle, target: at(x, y) } }
