import ./grid { box_cells }
import ./helpers { at, heap_of }

expect Pebble { stance: :middle, target: at(0, 10) }.forward() == Step { x: 0, y: -3 }
expect Pebble { stance: :left, target: at(0, 10) }.forward() == Step { x: 3, y: -2 }
expect Pebble { stance: :right, target: at(0, 10) }.forward() == Step { x: -3, y: -2 }
expect Pebble { stance: :left, target: at(0, 26) }.forward() == Step { x: 3, y: 0 }

test "from any stance to any cell, the arrow runs between two cells that grains really go between" {
  stance = each(Stance.all)
  flat = heap_of(_ => 5)
  for target in box_cells {
    pebble = Pebble { stance, target }
    var heap = copy flat
    moves = heap.strike(pebble).filter(fall => fall.to != fall.from)
    expect moves.any(fall => (fall.from, fall.to) == pebble.arrow())
  }
}
