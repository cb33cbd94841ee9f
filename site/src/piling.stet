// Piles up a heap that's on the verge of sliding.
import random { Rng }
import ./grid { Cell, box_cells, grid_cells, patch, radius }
import ./heap { Heap, slope_limit, slope_per_grain }

// A firm patch is about this many cells across.
const patch_width = 5
const knots_per_row = 2 * radius / patch_width + 2

// The heap flattens out over this many cells before the rim.
const foot_width = 4.0

pub fn pile_up(edit rng: Rng) -> Heap {
  knots = List.filled_by(knots_per_row * knots_per_row, _ => rng.float())
  slopes = grid_cells.map(cell => slope_at(cell, firmness(knots, cell), rng.float()))
  Heap(tallest_heights(slopes))
}

// The child has patted the heap down in places. Those patches can stop a slide, and without them
// the first pebble would bring down everything.
fn slope_at(cell: Cell, firmness: F64, roughness: F64) -> Int {
  slope = min(F64(slope_limit) + 9.0 - 30.0 * firmness - 10.0 * roughness, F64(slope_limit))
  to_rim = F64(radius + 1) - F64(cell.x * cell.x + cell.y * cell.y).sqrt()
  (slope * min(0.35 + 0.65 * to_rim / foot_width, 1.0)).to_int_clamped(0, slope_limit)
}

// Blends the four random knots around a cell, and stretches that so that it often reaches 0 and 1.
fn firmness(knots: [F64], cell: Cell) -> F64 {
  x = cell.x + radius
  first = cell.y / patch_width * knots_per_row + x / patch_width
  back = blend(knots[first], knots[first + 1], x)
  front = blend(knots[first + knots_per_row], knots[first + knots_per_row + 1], x)
  ((blend(back, front, cell.y) - 0.3) / 0.4).clamp(0.0, 1.0)
}

fn blend(from: F64, to: F64, position: Int) -> F64 {
  part = F64(position % patch_width) / F64(patch_width)
  from + (to - from) * part * part * (3.0 - 2.0 * part)
}

// Starts too high, and trims each cell until none is steeper than its entry in `slopes`.
fn tallest_heights(slopes: [Int]) -> List<Size> {
  var heights: List<Size> =
    grid_cells.map(cell => if cell.is_in_box() { radius * slope_limit } else { 0 })
  loop {
    var was_trimmed = false
    for cell in reverse box_cells {
      tallest = tallest_at(heights, cell, slopes[cell.index()])
      if tallest < heights[cell.index()] {
        heights[cell.index()] = tallest
        was_trimmed = true
      }
    }

    if not was_trimmed { return heights }
  }
}

fn tallest_at(heights: [Size], cell: Cell, slope: Int) -> Int {
  var tallest: Int = heights[cell.index()]
  for step in patch {
    neighbor = cell.plus(step)
    if neighbor.is_behind_fence() { continue }
    support = if neighbor.is_in_box() { heights[neighbor.index()] } else { 0 }
    tallest = min(tallest, support + slope / slope_per_grain(step))
  }

  tallest
}
