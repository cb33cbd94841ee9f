// One go at a numbered heap: the pebbles that have left the hand, and the game that they've made.
import ./game { Game, throws_per_game }
import ./heap { Fall }
import ./pebble { Pebble }
import ./puzzle { Puzzle }

pub type Round {
  pub readonly puzzle: Puzzle,
  // While this is true, the page plays the heap's solution and the player only watches.
  pub readonly is_demo: Bool,
  // The last of these may still be in the air.
  pub readonly throws: List<Pebble> = [],
  pub readonly game: Game,
}
  claim @throws.size == @game.throws_taken()
    or (@throws.size == @game.throws_taken() + 1 and @game.can_throw())
  // The game is what these throws do to this heap, however far the last slide has got.
  claim identical(at_rest(@game), after(@puzzle.start, @throws[..@game.throws_taken()]))

pub fn Round.new(take puzzle: Puzzle, is_demo: Bool = false) -> Round {
  claim identical(result.puzzle, old puzzle) and identical(result.game, old puzzle.start)
  claim result.is_demo == is_demo and result.throws.is_empty()

  Round { game: puzzle.start, puzzle, is_demo }
}

// The round that these throws make, with its sand at rest, and all the grains that moved in it.
pub fn Round.resumed(puzzle: Puzzle, throws: [Pebble]) -> (Round, List<Fall>) {
  require throws.size <= throws_per_game
  claim identical(result.0.puzzle, puzzle) and result.0.throws == throws
  claim not result.0.is_busy() and not result.0.is_demo

  var round = Round(puzzle), falls = List<Fall>()
  for pebble in throws {
    round.release(pebble)
    falls.append(round.land())
    while round.is_busy() { falls.append(round.advance()) }
  }

  (round, falls)
}

// Whether a pebble is in the air or the sand is sliding.
pub fn Round.is_busy(self) -> Bool { @throws.size > @game.avalanches.size }

pub fn Round.can_throw(self) -> Bool {
  claim result == (@throws.size < 10 and not @is_busy())

  not @is_busy() and @game.can_throw()
}

// A throw counts from here, as the pebble leaves the hand.
pub fn Round.release(edit self, pebble: Pebble) {
  require @can_throw()
  claim identical(self, Round { ..old self, throws: old @throws + [pebble] })

  @throws.push(pebble)
}

// Lands the pebble that's in the air, and returns the grains that it shoved.
pub fn Round.land(edit self) -> List<Fall> {
  require @is_busy() and not @game.is_sliding()
  claim identical(self, Round { ..old self, game: @game })

  @game.throw(@throws[@throws.size - 1])
}

// Moves the slide on by one wave, and returns the grains that fell.
pub fn Round.advance(edit self) -> List<Fall> {
  claim identical(self, Round { ..old self, game: @game })

  @game.advance()
}

// A game depends on nothing but its heap and its throws. So one that's played again from its throws
// has every grain, toy and avalanche of one that was never left.
pub proof fn same_throws_make_the_same_game(stayed: Round, returned: Round) {
  require identical(stayed.puzzle.start, returned.puzzle.start) and stayed.throws == returned.throws
  require not stayed.is_busy() and not returned.is_busy()

  claim identical(stayed.game, returned.game)
}

// These four are for the claims. To a proof, they give none only if a call runs out of memory.
spec fn after(start: Game, throws: [Pebble]) -> Game? {
  last = throws.last() else return start
  at_rest(try struck(try after(start, throws[..throws.size - 1]), last))
}

spec fn at_rest(game: Game) -> Game? {
  decreases if game.is_sliding() { game.heap.energy() + 1 } else { 0 }

  if game.is_sliding() { at_rest(try advanced(game)) } else { game }
}

fn struck(take game: Game, pebble: Pebble) -> Game? {
  _ = game.throw(pebble)
  game
}

fn advanced(take game: Game) -> Game? {
  claim if result is some(next) and next.is_sliding() {
    0 <= next.heap.energy() < old game.heap.energy()
  }

  _ = game.advance()
  game
}
