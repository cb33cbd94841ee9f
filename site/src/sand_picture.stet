// Turns the heap into pixels, as a smooth surface through the tops of its cells.
import random
import ./camera { cell_width, mix, origin, rim_radius }
import ./grid { Cell, radius }
import ./heap { Heap }
import ./shading { Color }

// The surface runs one cell past the grid, so that it comes down to the rim.
const reach = radius + 1

// Each pixel is made a little lighter or darker by one of these, so that it looks like a grain.
const speckle_count = 8192
const speckles: List<F64> = make_speckles()

fn make_speckles() -> List<F64> {
  var rng = random.new(1)
  List.filled_by(speckle_count, _ => if rng.chance(0.02) { -30.0 } else { F64(rng.between(-9, 9)) })
}

// A point on the surface, with how far down the picture it is.
data Spot { y: F64, color: Color }

fn Spot.toward(self, other: Spot, part: F64) -> Spot {
  Spot { y: mix(@y, other.y, part), color: @color.toward(other.color, part) }
}

// `pixels` has the red, green, blue and opacity of each unit of the picture.
pub fn paint(edit pixels: [u8], heap: Heap, streaks: Map<Cell, F64>) {
  pixels.fill(0)
  slices = surface(heap, streaks)
  for column in 0..camera.width {
    x = (F64(column) + 0.5 - origin.x) / cell_width
    if x.abs() >= rim_radius { continue }
    left = x.floor().to_int_clamped() + reach
    slice =
      List.filled_by(reach + 1, y => slices[left][y].toward(slices[left + 1][y], x - x.floor()))
    paint_column(edit pixels, column, slice, (rim_radius * rim_radius - x * x).sqrt())
  }
}

// The surface in slices from left to right, each of which runs from the fence to the front.
fn surface(heap: Heap, streaks: Map<Cell, F64>) -> List<List<Spot>> {
  strains = shading.strains(heap)
  List.filled_by(2 * reach + 1, column => List.filled_by(reach + 1, y => {
    cell = Cell { x: column - reach, y }
    strain = if cell.is_on_grid() { strains[cell.index()] } else { 0.0 }
    color = shading.sand_color(heap, cell, strain, streaks.get(cell) else 0.0)
    Spot { y: camera.top_of(heap, cell).y, color }
  }))
}

// Paints from the fence forward to the rim, so that nearer sand hides what's behind it.
fn paint_column(edit pixels: [u8], column: Int, slice: [Spot], rim: F64) {
  paint_skyline(edit pixels, column, slice[0])
  for y in 0..rim.ceil().to_int_clamped(0, reach) {
    front = slice[y].toward(slice[y + 1], min(rim - F64(y), 1.0))
    paint_span(edit pixels, column, slice[y], front)
  }
}

// The top pixel is only partly covered, and fading it keeps the outline from looking jagged.
fn paint_skyline(edit pixels: [u8], column: Int, top: Spot) {
  row = top.y.floor().to_int_clamped(0, camera.height - 1)
  set_pixel(edit pixels, column, row, top.color, 0.0, byte(255.0 * (F64(row + 1) - top.y)))
}

fn paint_span(edit pixels: [u8], column: Int, back: Spot, front: Spot) {
  // The speckles depend on the sand's height, so they shimmer wherever it's moving.
  first_speckle = column * (column * 31 + 977) + (7.0 * back.y).to_int_clamped(0, speckle_count)
  for row in row_below(back)..row_below(front) {
    color = back.color.toward(front.color, (F64(row) - back.y) / (front.y - back.y))
    set_pixel(edit pixels, column, row, color, speckles[(first_speckle + row) % speckle_count], 255)
  }
}

fn row_below(spot: Spot) -> Int { spot.y.ceil().to_int_clamped(0, camera.height) }

fn set_pixel(edit pixels: [u8], column: Int, row: Int, color: Color, speckle: F64, opacity: u8) {
  at = (row * camera.width + column) * 4
  pixels[at] = byte(color.red + speckle)
  pixels[at + 1] = byte(color.green + speckle)
  pixels[at + 2] = byte(color.blue + speckle)
  pixels[at + 3] = opacity
}

fn byte(value: F64) -> u8 { u8(value.to_int_clamped(0, 255)) }
