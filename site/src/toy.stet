// The toys, and how much sand lies on them.
import ./grid { Cell, patch }
import ./heap { Heap }

pub type Kind = duck | car | robot | ball | boat | dinosaur | rocket | teddy

// A height less a depth, which is below the floor if the sand is too shallow.
type Level = Int where it >= -Size.largest()

// A toy lies along the slope, under the patch of nine cells around `place`. `levels` has its height
// in each of them, in grains from the floor. It's too light to hold the sand back.
pub data Toy {
  key kind: Kind,
  place: Cell,
  levels: List<Level>,
  was_seen: Bool = false,
  was_found: Bool = false,
} where place.is_in_box() and levels.size == 9

pub fn Toy.buried(kind: Kind, heap: Heap, place: Cell, depth: Size) -> Toy {
  claim result.kind == kind and result.place == place
  claim every i in 0..9 { result.surface(heap, i) - result.levels[i] == depth }

  Toy { kind, place, levels: patch.map(step => heap.height(place.plus(step)) - depth) }
}

// The height of the sand in one of the toy's cells, which are counted in reading order.
pub spec fn Toy.surface(self, heap: Heap, i: Int) -> Int {
  heap.height(Cell { x: @place.x - 1 + i % 3, y: @place.y - 1 + i / 3 })
}

// How many grains lie on each of the toy's cells.
pub fn Toy.cover(self, heap: Heap) -> List<Int> {
  claim never panics
  claim result.size == 9
  claim every i in 0..9 { result[i] == max(@surface(heap, i) - @levels[i], 0) }

  List.filled_by(9, i => max(heap.height(@place.plus(patch[i])) - @levels[i], 0))
}

// How many grains lie on it at the deepest.
pub fn Toy.depth(self, heap: Heap) -> Int {
  claim every i in 0..9 { @surface(heap, i) - @levels[i] <= result }
  claim result == 0 or any i in 0..9 { @surface(heap, i) - @levels[i] == result }
  claim result >= 0 and (result == 0) == @has_no_sand_above(heap)

  @cover(heap).max() else panic("a toy has nine cells")
}

pub spec fn Toy.has_no_sand_above(self, heap: Heap) -> Bool {
  every i in 0..9 { @surface(heap, i) <= @levels[i] }
}

pub fn Toy.is_clear(self, heap: Heap) -> Bool {
  claim result == @has_no_sand_above(heap)

  @cover(heap).all(grains => grains == 0)
}

pub fn Toy.is_showing(self, heap: Heap) -> Bool { @cover(heap).has(0) }

// Until then it's hidden, and the page mustn't name it.
pub fn Toy.is_known(self, heap: Heap) -> Bool { @was_seen or @is_showing(heap) }

// This is the same toy in the same place. It has stayed put in each cell where there's sand on it,
// and lies on the surface in the others. It remembers having been seen or found.
pub spec fn Toy.has_settled_from(self, before: Toy, heap: Heap) -> Bool {
  @kind == before.kind
    and @place == before.place
    and @was_found == (before.was_found or before.has_no_sand_above(heap))
    and @was_seen
      == (before.was_seen or any i in 0..9 { before.surface(heap, i) <= before.levels[i] })
    and every i in 0..9 { @levels[i] == min(before.levels[i], before.surface(heap, i)) }
}

// The toy as a slide leaves it. If the sand has gone from under it, it sinks onto what's left,
// where the next slide can bury it.
pub fn Toy.settled(self, heap: Heap) -> Toy {
  claim result.has_settled_from(self, heap)

  // It never rises, and sinking neither frees it nor buries it.
  claim every i in 0..9 { result.levels[i] <= @levels[i] }
  claim result.has_no_sand_above(heap) == @has_no_sand_above(heap)

  Toy {
    ..self,
    levels: List.filled_by(9, i => min(@levels[i], heap.height(@place.plus(patch[i])))),
    was_seen: @was_seen or @is_showing(heap),
    was_found: @was_found or @is_clear(heap),
  }
}
