// Finds the best hint for a toy, by trying every throw near it.
import ./game { Game }
import ./grid { Cell, box_cells }
import ./hint { Hint, distance_squared, reach }
import ./pebble { Pebble, Stance }
import ./puzzle { Puzzle }

// A game can't be passed to Wasm, so this plays it again from its heap's number and its throws.
export fn best_hint_after(heap_number: Int, throws: [Pebble], toy: Int) -> Hint? {
  var game = Puzzle.numbered(heap_number).start
  for pebble in throws { game.play(pebble) }
  best_hint(game, toy)
}

// Gives none if no throw qualifies.
pub fn best_hint(game: Game, toy: Int) -> Hint? {
  require 0 <= toy < game.toys.size

  var best: Hint? = none
  for pebble in throws_near(game.toys[toy].place) {
    found = Hint.for_throw(game, toy, pebble) else continue
    if found.depth == 0 { return found }
    if best is some(earlier) and earlier.depth <= found.depth { continue }
    best = found
  }

  best
}

// They're in order, so that a tie goes to the earlier.
fn throws_near(middle: Cell) -> List<Pebble> {
  var throws = List<Pebble>()
  for target in box_cells {
    if distance_squared(target, middle) > reach * reach { continue }
    for stance in Stance.all { throws.push(Pebble { stance, target }) }
  }

  throws.sort_by(pebble => {
    (distance_squared(pebble.target, middle), pebble.target.y, pebble.target.x, rank(pebble.stance))
  })

  throws
}

table rank(stance: Stance) -> Int {
  :middle => 0
  :left   => 1
  :right  => 2
}
