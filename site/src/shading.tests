import ./helpers { at, heap_of, lob }
import ./puzzle { Puzzle }

fn strain_on_ramp(drop: Size) -> F64 {
  strains(heap_of(cell => drop * (26 - cell.y)))[at(0, 10).index()]
}

expect strain_on_ramp(7) == 0.0
expect 0.0 < strain_on_ramp(8) < strain_on_ramp(9) < 1.0
expect strain_on_ramp(10) == 1.0

// The average avalanche from a first pebble, over a sample of the cells with a strain in this
// range.
fn average_slide(low: F64, high: F64) -> Int {
  var sizes = List<Int>()
  for number in 1..=6 {
    start = Puzzle.numbered(number).start
    strain = strains(start.heap)
    for cell in box_cells {
      if cell.index() % 23 != 0 or not (low <= strain[cell.index()] <= high) { continue }
      var game = copy start
      game.play(lob(cell.x, cell.y))
      sizes.push(game.avalanches[0].cells)
    }
  }

  sizes.sum() / sizes.size
}

test "the shading is an honest hint: the reddest sand starts far larger slides than the palest" {
  set_time_limit(120s)
  expect average_slide(0.8, 1.0) > 2 * average_slide(0.0, 0.1)
}
