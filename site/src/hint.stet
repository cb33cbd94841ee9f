// A throw that helps with one toy, and what it takes to count as one.
import ./game { Game }
import ./grid { Cell }
import ./pebble { Pebble }

// How far from the toy's middle cell a hint may aim, in a straight line.
pub const reach = 6

// After `turn` throws, `pebble` leaves the toy at index `toy` under `depth` grains.
pub data Hint { turn: Int, toy: Int, pebble: Pebble, depth: Int }

// Tries the throw on a copy of the game, and gives none if it doesn't qualify.
pub fn Hint.for_throw(game: Game, toy: Int, pebble: Pebble) -> Hint? {
  if not game.can_throw() { return none }
  before = try game.toys.get(toy)
  if distance_squared(pebble.target, before.place) > reach * reach { return none }

  var after = copy game
  after.play(pebble)
  for i, other in game.toys {
    if other.is_clear(game.heap) and not after.toys[i].is_clear(after.heap) { return none }
  }

  depth = after.toys[toy].depth(after.heap)
  if depth >= before.depth(game.heap) or (game.is_last_pebble() and depth > 0) { return none }
  Hint { turn: game.avalanches.size, toy, pebble, depth }
}

pub fn distance_squared(a: Cell, b: Cell) -> Int {
  (a.x - b.x) * (a.x - b.x) + (a.y - b.y) * (a.y - b.y)
}
