// The color of the sand in each cell: sunlight, and a blush where it's close to giving way.
import ./camera { mix }
import ./grid { Cell, box_cells, grid_cells, patch }
import ./heap { Heap, slope_limit }

pub data Color { red: F64, green: F64, blue: F64 }

pub fn Color.toward(self, other: Color, part: F64) -> Color {
  Color {
    red: mix(@red, other.red, part),
    green: mix(@green, other.green, part),
    blue: mix(@blue, other.blue, part),
  }
}

const sunlit = Color { red: 255.0, green: 228.0, blue: 160.0 }
const shaded = Color { red: 178.0, green: 136.0, blue: 78.0 }
const strained_sunlit = Color { red: 250.0, green: 142.0, blue: 88.0 }
const strained_shaded = Color { red: 198.0, green: 80.0, blue: 44.0 }
const dusty = Color { red: 255.0, green: 250.0, blue: 232.0 }

// A slide leaves about this slope behind it, so only what's steeper is worth a warning.
const spent_slope = 78

// How close each cell of the grid is to giving way, from 0 to 1. One steep cell can't carry a slide
// by itself, so this goes by the average slope of the patch around it.
pub fn strains(heap: Heap) -> List<F64> {
  slopes = grid_cells.map(cell => heap.slope(cell))
  var found = List.filled(grid_cells.size, 0.0)
  for cell in box_cells {
    around = patch.map(step => cell.plus(step)).filter(other => other.is_in_box())
    average = F64(around.sum(other => slopes[other.index()])) / F64(around.size)
    found[cell.index()] =
      ((average - F64(spent_slope)) / F64(slope_limit - spent_slope)).clamp(0.0, 1.0)
  }

  found
}

// Sand that has just moved is paler, by `streak`.
pub fn sand_color(heap: Heap, cell: Cell, strain: F64, streak: F64) -> Color {
  light = sunlight(heap, cell)
  warning = strained_shaded.toward(strained_sunlit, light)
  shaded.toward(sunlit, light).toward(warning, strain * strain).toward(dusty, 0.5 * streak)
}

// How squarely the sand faces the sun, which is high on the left, from 0 to 1.
fn sunlight(heap: Heap, cell: Cell) -> F64 {
  var rise_right = 0.0, rise_forward = 0.0
  for step in patch {
    // The row at the fence has nothing behind it, so it's lit like the next one.
    neighbor = Cell { x: cell.x + step.x, y: max(cell.y, 1) + step.y }
    rise_right += F64(step.x * heap.height(neighbor)) / 60.0
    rise_forward += F64(step.y * heap.height(neighbor)) / 60.0
  }

  length = (rise_right * rise_right + rise_forward * rise_forward + 1.0).sqrt()
  ((0.68 * rise_right - 0.2 * rise_forward + 0.7) / length).clamp(0.0, 1.0)
}
