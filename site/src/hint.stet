// A throw that helps with one toy, and what it takes to count as one.
import ./game { Game, after_throw }
import ./grid { distance_squared }
import ./pebble { Pebble }

// A hint aims at most this far from the toy's middle cell, in a straight line.
pub const reach = 6

// After `turn` throws, `pebble` leaves the toy at index `toy` under `depth` grains.
pub data Hint { turn: Int, toy: Int, pebble: Pebble, depth: Int }

// The hint's toy is as deep as it said, and every toy that was clear still is.
pub spec fn Hint.came_true(self, before: Game, after: Game) -> Bool {
  0 <= @toy < before.toys.size
    and after.toys.size == before.toys.size
    and after.toys[@toy].depth(after.heap) == @depth
    and every i, other in before.toys {
      not other.has_no_sand_above(before.heap) or after.toys[i].has_no_sand_above(after.heap)
    }
}

// It's true of this game, aims near its toy and gains something, which with the last pebble has to
// be the toy itself.
pub spec fn Hint.qualifies_in(self, game: Game) -> Bool {
  after = after_throw(game, @pebble) else return false
  asked = game.toys.get(@toy) else return false
  (across, along) = (@pebble.target.x - asked.place.x, @pebble.target.y - asked.place.y)
  @came_true(game, after)
    and @turn == game.throws_taken() < 10
    and not game.is_sliding()
    and across * across + along * along <= 36
    and @depth < asked.depth(game.heap)
    and (@turn < 9 or @depth == 0)
}

// Tries the throw on a copy of the game, and gives none if it doesn't qualify.
pub fn Hint.for_throw(game: Game, toy: Int, pebble: Pebble) -> Hint? {
  claim every hint: Hint {
    (result == hint) == (hint.toy == toy and hint.pebble == pebble and hint.qualifies_in(game))
  }

  if not game.can_throw() { return none }
  before = try game.toys.get(toy)
  if distance_squared(pebble.target, before.place) > reach * reach { return none }

  var after = copy game
  after.play(pebble)
  for i, other in game.toys {
    if other.is_clear(game.heap) and not after.toys[i].is_clear(after.heap) { return none }
  }

  depth = after.toys[toy].depth(after.heap)
  if depth >= before.depth(game.heap) or (game.is_last_pebble() and depth > 0) { return none }
  Hint { turn: game.avalanches.size, toy, pebble, depth }
}
