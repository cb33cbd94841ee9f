// The toys, and how much sand lies on them.
import ./grid { Cell, patch }
import ./heap { Heap }

pub type Kind = duck | car | robot | ball | boat | dinosaur | rocket | teddy

// A toy lies along the slope, under the patch of nine cells around `place`. `levels` has its height
// in each of them, in grains from the floor. It's too light to hold the sand back.
pub data Toy {
  key kind: Kind,
  place: Cell,
  levels: List<Int>,
  was_seen: Bool = false,
  was_found: Bool = false,
} where levels.size == 9

pub fn Toy.buried(kind: Kind, heap: Heap, place: Cell, depth: Int) -> Toy {
  Toy { kind, place, levels: patch.map(step => heap.height(place.plus(step)) - depth) }
}

// How many grains lie on each of the toy's cells.
pub fn Toy.cover(self, heap: Heap) -> List<Int> {
  List.filled_by(9, i => max(heap.height(@place.plus(patch[i])) - @levels[i], 0))
}

// How many grains lie on it at the deepest.
pub fn Toy.depth(self, heap: Heap) -> Int { @cover(heap).max() else panic("a toy has nine cells") }

pub spec fn Toy.has_no_sand_above(self, heap: Heap) -> Bool {
  every i in 0..9 {
    heap.height(Cell { x: @place.x - 1 + i % 3, y: @place.y - 1 + i / 3 }) <= @levels[i]
  }
}

pub fn Toy.is_clear(self, heap: Heap) -> Bool {
  claim result == @has_no_sand_above(heap)

  @cover(heap).all(grains => grains == 0)
}

pub fn Toy.is_showing(self, heap: Heap) -> Bool { @cover(heap).has(0) }

// The toy as a slide leaves it. If the sand has gone from under it, it sinks onto what's left,
// where the next slide can bury it.
pub fn Toy.settled(self, heap: Heap) -> Toy {
  claim result.has_no_sand_above(heap) == @has_no_sand_above(heap)

  Toy {
    ..self,
    levels: List.filled_by(9, i => min(@levels[i], heap.height(@place.plus(patch[i])))),
    was_seen: @was_seen or @is_showing(heap),
    was_found: @was_found or @is_clear(heap),
  }
}
