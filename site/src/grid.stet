// The floor of the sandbox, which is half a circle of square cells with a fence along its back.

pub const radius = 26
pub const columns = 2 * radius + 1
pub const rows = radius + 1

// x counts to the right from the middle of the fence, and y counts from the fence toward the
// player. A cell may lie outside the box, on the lawn.
pub data Cell { x: Int, y: Int }

// The way from one cell to another.
pub data Step { x: Int, y: Int }

pub fn Cell.plus(self, step: Step) -> Cell { Cell { x: @x + step.x, y: @y + step.y } }

// The steps to a patch of three cells by three, from its middle, in reading order.
pub const patch: List<Step> = List.filled_by(9, i => Step { x: i % 3 - 1, y: i / 3 - 1 })

pub fn Cell.is_on_grid(self) -> Bool { -radius <= @x <= radius and 0 <= @y <= radius }

// Adding the radius rounds the circle out by half a cell, so that no cell sticks out alone.
pub fn Cell.is_in_box(self) -> Bool {
  @is_on_grid() and @x * @x + @y * @y <= radius * radius + radius
}

pub fn Cell.is_behind_fence(self) -> Bool { @y < 0 }

pub fn distance_squared(a: Cell, b: Cell) -> Int {
  proved require a.is_in_box() and b.is_in_box()

  (a.x - b.x) * (a.x - b.x) + (a.y - b.y) * (a.y - b.y)
}

// Where the cell comes in a list that has an item for each cell of the grid.
pub fn Cell.index(self) -> Int { @y * columns + @x + radius }

pub fn Cell.at_index(index: Int) -> Cell {
  Cell { x: index % columns - radius, y: index / columns }
}

// The grid is the rectangle around the box.
pub const grid_cells: List<Cell> = List.filled_by(columns * rows, Cell.at_index)
pub const box_cells: List<Cell> = grid_cells.filter(cell => cell.is_in_box())
