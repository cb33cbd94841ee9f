import ./helpers { at, heap_of }

// Its level is 5 in every cell.
fn duck() -> Toy { Toy.buried(:duck, heap_of(_ => 8), at(0, 10), 3) }

test "a toy is clear once the sand is down to its level" {
  expect duck().depth(heap_of(_ => 8)) == 3
  expect not duck().is_showing(heap_of(_ => 6))
  expect duck().is_clear(heap_of(_ => 5))
}

test "one grain on any of its cells stops it from being clear" {
  covered = at(each(-1, 0, 1), each(9, 10, 11))
  heap = heap_of(cell => if cell == covered { 6 } else { 0 })
  expect duck().is_showing(heap) and not duck().is_clear(heap)
  expect duck().depth(heap) == 1
}

test "sand beside it doesn't matter" {
  expect duck().is_clear(heap_of(cell => if cell == at(2, 10) { 9 } else { 5 }))
}

test "a toy that's undermined sinks, and can be buried where it lies" {
  sunk = duck().settled(heap_of(_ => 2))
  expect sunk.was_found
  expect sunk.depth(heap_of(_ => 4)) == 2
  expect sunk.settled(heap_of(_ => 4)) == sunk
}
