// One go at a numbered heap: the pebbles that have left the hand, the game that they've made, and
// the hints that it was shown.
import ./game { Game, after_throw, at_rest, throws_per_game }
import ./heap { Fall }
import ./hint { Hint }
import ./pebble { Pebble }
import ./puzzle { Puzzle }

pub const hints_per_game = 3

pub type Round {
  pub readonly puzzle: Puzzle,
  // While this is true, the page plays the heap's solution and the player only watches.
  pub readonly is_demo: Bool,
  // The last of these may still be in the air.
  pub readonly throws: List<Pebble> = [],
  pub readonly game: Game,
  // Every hint that has been shown, in the order that they were paid for.
  pub readonly hints: List<Hint> = [],
  pub readonly showing: Hint? = none,
}
  claim @throws.size == @game.throws_taken()
    or (@throws.size == @game.throws_taken() + 1 and @game.can_throw())
  // The game is what these throws do to this heap, however far the last slide has got.
  claim identical(at_rest(@game), after(@puzzle.start, @throws[..@game.throws_taken()]))
  // No more than three hints are ever shown, and none in the demonstration.
  claim @hints.size <= (if @is_demo { 0 } else { 3 })
  claim if @showing is some(hint) { @hints.has(hint) and hint.turn == @throws.size }
  // One that can still be shown is true of the sand as it lies.
  claim every hint in @hints {
    hint.turn < @throws.size or (hint.turn == @throws.size and hint.qualifies_in(@game))
  }
  // These two are why a round is never refused when it's resumed.
  claim could_be_shown(@hints, @puzzle.start, @throws)
  claim (@showing is none) == every hint in @hints { hint.turn < @throws.size }
  // A hint can't be given back, so as to have another or to count toward "Best".
  claim every method {
    @hints.size >= old @hints.size and @hints[..old @hints.size] == old @hints
  }

pub fn Round.new(take puzzle: Puzzle, is_demo: Bool = false) -> Round {
  claim identical(result.puzzle, old puzzle) and identical(result.game, old puzzle.start)
  claim result.is_demo == is_demo and result.throws.is_empty() and result.hints.is_empty()

  Round { game: puzzle.start, puzzle, is_demo }
}

// The round that these throws and hints make, with its sand at rest, and all the grains that moved
// in it. `showing` is the toy whose hint is on the page. Gives none if no game has those hints.
pub fn Round.resumed(
  puzzle: Puzzle,
  throws: [Pebble],
  hints: [Hint],
  showing: Int?,
) -> (Round, List<Fall>)? {
  require throws.size <= throws_per_game
  spec is_real = hints.size <= 3
    and could_be_shown(hints, puzzle.start, throws)
    and if showing is some(toy) {
      any hint in hints { hint.turn == throws.size and hint.toy == toy }
    } else {
      every hint in hints { hint.turn < throws.size }
    }

  claim (result is not none) == is_real
  claim if result is some((round, _)) {
    identical(round.puzzle, puzzle)
      and round.throws == throws
      and round.hints == hints
      and round.showing?.toy == showing
      and not round.is_busy()
      and not round.is_demo
  }

  var (round, falls) = try Round.replayed(puzzle, throws, hints)
  if showing is some(toy) { _ = round.show_again(toy) }
  if round.showing?.toy != showing { return none }
  (round, falls)
}

// Makes these throws from the start, and pays for each hint on its turn. Gives none if one of the
// hints is refused.
fn Round.replayed(puzzle: Puzzle, throws: [Pebble], hints: [Hint]) -> (Round, List<Fall>)? {
  require throws.size <= throws_per_game
  spec is_real = hints.size <= 3 and could_be_shown(hints, puzzle.start, throws)
  claim (result is not none) == is_real
  claim if result is some((round, _)) {
    identical(round.puzzle, puzzle)
      and round.throws == throws
      and round.hints == hints
      and not round.is_busy()
      and not round.is_demo
  }

  var round = Round(puzzle), falls = List<Fall>()
  for done, pebble in throws {
    invariant if is_real { round.has_spent_before(done, hints) }

    round.spend_those_due(hints, throws)
    falls.append(round.play(pebble))
  }

  round.spend_those_due(hints, throws)
  prove if is_real { round.hints == hints }

  // Whatever was refused along the way is missing now.
  if round.hints != hints { return none }
  (round, falls)
}

// A whole throw at once. It returns all the grains that moved.
fn Round.play(edit self, pebble: Pebble) -> List<Fall> {
  require @can_throw()
  claim identical(self, Round {
    ..old self,
    throws: old @throws + [pebble],
    game: @game,
    showing: none,
  })

  claim not @is_busy()

  @release(pebble)
  var falls = @land()
  while @is_busy() { falls.append(@advance()) }
  falls
}

// Spends the next of `hints`, for as long as they belong to this turn. `throws` is the whole
// game's, and only the claims need it.
fn Round.spend_those_due(edit self, hints: [Hint], throws: [Pebble]) {
  proved require not @is_demo and not @is_busy()
  proved require @throws.size <= throws.size and @throws == throws[..@throws.size]
  spec is_real = hints.size <= 3 and could_be_shown(hints, old @puzzle.start, throws)
  claim identical(self, Round { ..old self, hints: @hints, showing: @showing })
  claim if is_real and old @has_spent_before(@throws.size, hints) {
    @has_spent_before(@throws.size + 1, hints)
  }

  while hints.get(@hints.size) is some(hint) {
    invariant identical(self, Round { ..old self, hints: @hints, showing: @showing })
    invariant if is_real and old @has_spent_before(@throws.size, hints) {
      @hints.size <= hints.size and @hints == hints[..@hints.size]
    }

    if not @spend(hint) { return }
  }
}

spec fn Round.has_spent_before(self, turn: Int, hints: [Hint]) -> Bool {
  @hints.size <= hints.size
    and @hints == hints[..@hints.size]
    and every i, hint in hints { (i < @hints.size) == (hint.turn < turn) }
}

// Each hint qualified when it was shown. They're in order, and no toy has two on one turn.
spec fn could_be_shown(hints: [Hint], start: Game, throws: [Pebble]) -> Bool {
  every i, hint in hints {
    0 <= hint.turn <= throws.size
      and after(start, throws[..hint.turn]) is some(game)
      and hint.qualifies_in(game)
      and every earlier in hints[..i] {
        earlier.turn < hint.turn or (earlier.turn == hint.turn and earlier.toy != hint.toy)
      }
  }
}

// Whether a pebble is in the air or the sand is sliding.
pub fn Round.is_busy(self) -> Bool { @throws.size > @game.avalanches.size }

pub fn Round.can_throw(self) -> Bool {
  claim result == (@throws.size < 10 and not @is_busy())

  not @is_busy() and @game.can_throw()
}

// A throw counts from here, as the pebble leaves the hand.
pub fn Round.release(edit self, pebble: Pebble) {
  require @can_throw()
  claim identical(self, Round { ..old self, throws: old @throws + [pebble], showing: none })

  @throws.push(pebble)
  @showing = none
}

// Lands the pebble that's in the air, and returns the grains that it shoved.
pub fn Round.land(edit self) -> List<Fall> {
  require @is_busy() and not @game.is_sliding()
  claim identical(self, Round { ..old self, game: @game })

  @game.throw(@throws[@throws.size - 1])
}

// Moves the slide on by one wave, and returns the grains that fell.
pub fn Round.advance(edit self) -> List<Fall> {
  claim identical(self, Round { ..old self, game: @game })

  @game.advance()
}

pub fn Round.hints_left(self) -> Int { hints_per_game - @hints.size }

// The hint about this toy that's been paid for since the last throw.
pub fn Round.paid_for(self, toy: Int) -> Hint? {
  @hints.first_where(hint => hint.turn == @throws.size and hint.toy == toy)
}

pub fn Round.can_ask(self, toy: Int) -> Bool {
  asked = @game.toys.get(toy) else return false
  if @is_demo or not @can_throw() or asked.is_clear(@game.heap) { return false }
  @hints_left() > 0 or @paid_for(toy) is not none
}

// Pays for a new hint and shows it. A hint may come from saved text, so this tries its throw, and
// returns false if it isn't true or can't be had now.
pub fn Round.spend(edit self, hint: Hint) -> Bool {
  spec is_paid = any other in old @hints { other.turn == hint.turn and other.toy == hint.toy }
  spec is_free_to_ask = not old @is_demo and old @can_throw() and old @hints.size < 3
  claim result == (is_free_to_ask and not is_paid and hint.qualifies_in(@game))

  // It moves no grain and uses no pebble.
  claim if result {
    identical(self, Round { ..old self, hints: old @hints + [hint], showing: hint })
  } else {
    identical(self, old self)
  }

  if hint.turn != @throws.size or not @can_ask(hint.toy) { return false }
  if @paid_for(hint.toy) is not none { return false }
  if Hint.for_throw(@game, hint.toy, hint.pebble) != hint { return false }
  @hints.push(hint)
  @showing = hint
  true
}

// Returns false if no hint about this toy has been paid for since the last throw.
pub fn Round.show_again(edit self, toy: Int) -> Bool {
  claim result == any hint in @hints { hint.turn == @throws.size and hint.toy == toy }
  claim if result { @showing?.toy == toy } else { @showing == old @showing }
  claim identical(self, Round { ..old self, showing: @showing })

  hint = @paid_for(toy) else return false
  @showing = hint
  true
}

// A game depends on nothing but its heap and its throws. So one that's played again from its throws
// has every grain, toy and avalanche of one that was never left.
pub proof fn same_throws_make_the_same_game(stayed: Round, returned: Round) {
  require identical(stayed.puzzle.start, returned.puzzle.start) and stayed.throws == returned.throws
  require not stayed.is_busy() and not returned.is_busy()

  claim identical(stayed.game, returned.game)
}

// No round that was really played is refused on coming back, and it has the same hints.
pub proof fn rounds_come_back(stayed: Round) {
  claim if Round.resumed(
    stayed.puzzle,
    stayed.throws,
    stayed.hints,
    stayed.showing?.toy,
  ) returns opened {
    opened is some((back, _)) and back.hints == stayed.hints and back.showing == stayed.showing
  }
}

// Throwing the hint that's showing does what it says, however the slide is spread over frames.
pub proof fn hints_come_true(before: Round, followed: Round, hint: Hint) {
  require before.showing == hint and identical(followed.puzzle.start, before.puzzle.start)
  require followed.throws == before.throws + [hint.pebble] and not followed.is_busy()

  claim hint.came_true(before.game, followed.game)
}

// The game that these throws make. To a proof, it's none only if a call runs out of memory.
spec fn after(start: Game, throws: [Pebble]) -> Game? {
  last = throws.last() else return start
  after_throw(try after(start, throws[..throws.size - 1]), last)
}
