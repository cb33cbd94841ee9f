// Makes each numbered heap, with toys that can all be rescued.
//
// Toys don't affect the sand. So this plays ten throws on the bare heap first, and then hides the
// toys only where those throws leave them clear.
import random { Rng }
import ./game { Game, throws_per_game }
import ./grid { Cell, box_cells, distance_squared, radius }
import ./heap { Heap }
import ./pebble { Pebble, Stance }
import ./piling { pile_up }
import ./toy { Kind, Toy }

// Heaps are numbered from 1. The limit keeps the number short enough for the toolbar.
pub const last_number = 9999

// There's one toy at each of these depths, in grains.
pub const toy_depths = [20, 14, 9, 6, 3, 1]

// Toys are at least this many cells apart.
const toy_spacing = 6

// These are far enough from the fence and the rim for a toy to be easy to see.
const inner_cells: List<Cell> =
  box_cells.filter(cell => cell.y >= 3 and are_closer_than(radius - 3, cell, Cell { x: 0, y: 0 }))

pub type Puzzle {
  pub readonly number: Int,
  pub readonly start: Game,
  pub readonly solution: List<Pebble>,
}
  claim @start.throws_taken() == 0

pub fn Puzzle.numbered(number: Int) -> Puzzle {
  claim result.number == number
  claim result.start.toys.size == 6 and result.start.throws_taken() == 0
  claim hides_its_toys(result.start)

  // This offset makes the first heap a gentle one.
  var rng = random.new(number + 1)
  loop {
    if attempt(number, edit rng) is some(puzzle) { return puzzle }
  }
}

// No part of any toy shows, and there's one at each of six different depths.
spec fn hides_its_toys(game: Game) -> Bool {
  is_covered = every toy in game.toys {
    every i in 0..9 { toy.surface(game.heap, i) > toy.levels[i] }
  }

  is_covered and every depth in [1, 3, 6, 9, 14, 20] {
    any toy in game.toys { toy.surface(game.heap, 4) - toy.levels[4] == depth }
  }
}

// The game as the solution leaves it.
pub fn Puzzle.solved(self) -> Game {
  var game = @start
  for pebble in @solution { game.play(pebble) }
  game
}

// Gives none if the throws didn't bare enough of the heap for all the toys.
fn attempt(number: Int, edit rng: Rng) -> Puzzle? {
  claim if result is some(puzzle) { hides_its_toys(puzzle.start) }

  // A game starts at rest, so that's the surface that the toys have to lie under.
  var heap = pile_up(edit rng)
  heap.settle()
  solution = List.filled_by(throws_per_game, _ => any_pebble(edit rng))
  stages = heaps_after_each(heap, solution)
  var places = inner_cells, toys = List<Toy>()
  rng.shuffle(edit places)
  for i, kind in rng.sample(Kind.all, toy_depths.size) {
    invariant toys.size == i
    invariant every j, toy in toys {
      every cell in 0..9 { toy.surface(heap, cell) - toy.levels[cell] == toy_depths[j] }
    }

    place = try places.first_where(cell => {
      has_room(cell, toys) and ends_clear(Toy.buried(kind, heap, cell, toy_depths[i]), stages)
    })

    toys.push(Toy.buried(kind, heap, place, toy_depths[i]))
  }

  spec deepest_first = toys
  toys.sort_by(toy => toy.place.x)
  prove every i in 0..6 { toys.has(deepest_first[i]) }
  Puzzle { number, start: Game(heap, toys), solution }
}

fn any_pebble(edit rng: Rng) -> Pebble {
  stance = Stance.all[rng.below(Stance.all.size)]
  Pebble { stance, target: inner_cells[rng.below(inner_cells.size)] }
}

fn heaps_after_each(take heap: Heap, pebbles: [Pebble]) -> List<Heap> {
  var stages = List<Heap>()
  for pebble in pebbles {
    _ = heap.strike(pebble)
    heap.settle()
    stages.push(heap)
  }

  stages
}

fn ends_clear(take toy: Toy, stages: [Heap]) -> Bool {
  last = stages[stages.size - 1]

  // A toy only ever sinks, so most places can be ruled out without following it down.
  if not toy.is_clear(last) { return false }
  for stage in stages { toy = toy.settled(stage) }
  toy.is_clear(last)
}

fn has_room(cell: Cell, toys: [Toy]) -> Bool {
  require cell.is_in_box()

  not toys.any(toy => are_closer_than(toy_spacing, cell, toy.place))
}

// Unlike a hint's reach, this bound is strict. Changing that would change the numbered heaps.
fn are_closer_than(distance: Int, a: Cell, b: Cell) -> Bool {
  proved require a.is_in_box() and b.is_in_box()

  distance_squared(a, b) < distance * distance
}
