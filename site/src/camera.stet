// Where things in the sandbox appear in the picture, which is seen from the front and above.
import ./grid { Cell, box_cells, radius }
import ./heap { Heap }

// The picture has these units, whatever its size on the screen.
pub const width = 1000
pub const height = 720

pub const cell_width = 16.5
pub const cell_depth = 9.2
const grain_height = 1.25

// Where the middle of the fence meets the floor of the box.
pub const origin = Point { x: 500.0, y: 336.0 }

// The rim is this many cells from the origin, and the lawn is this many units below it.
pub const rim_radius = F64(radius) + 0.9
pub const lawn_drop = 24.0

pub data Point { x: F64, y: F64 }

pub fn project(x: F64, y: F64, grains: F64) -> Point {
  Point { x: origin.x + x * cell_width, y: origin.y + y * cell_depth - grains * grain_height }
}

pub fn top_of(heap: Heap, cell: Cell) -> Point {
  project(F64(cell.x), F64(cell.y), F64(heap.height(cell)))
}

pub fn mix(from: F64, to: F64, part: F64) -> F64 { from + (to - from) * part }

pub fn Point.toward(self, other: Point, part: F64) -> Point {
  Point { x: mix(@x, other.x, part), y: mix(@y, other.y, part) }
}

pub fn Point.distance_to(self, other: Point) -> F64 { (@x - other.x).hypot(@y - other.y) }

// The cell that shows at a point, or none if the point is off the sand.
pub fn cell_at(heap: Heap, point: Point) -> Cell? {
  nearest =
    box_cells.min_by(cell => top_of(heap, cell).distance_to(point)) else panic("the box has cells")
  if top_of(heap, nearest).distance_to(point) <= cell_width { nearest } else { none }
}
