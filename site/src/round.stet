// One go at a numbered heap: the pebbles that have left the hand, the game that they've made, the
// hints that it was shown, and the throw that was taken back.
import ./game { Game, after_throw, at_rest, throws_per_game }
import ./heap { Fall }
import ./hint { Hint }
import ./moves { Moves, TakeBack, hints_per_game }
import ./pebble { Pebble }
import ./puzzle { Puzzle }

part rebuilding

pub type Round {
  pub readonly puzzle: Puzzle,
  // While this is true, the page plays the heap's solution and the player only watches.
  pub readonly is_demo: Bool,
  // The throws that stand. The last of them may still be in the air.
  pub readonly throws: List<Pebble> = [],
  pub readonly game: Game,
  // The hints that have been shown, in the order that they were paid for, apart from those that
  // went with the throw that was taken back. `hints_used` counts both kinds.
  pub readonly standing_hints: List<Hint> = [],
  pub readonly showing: Hint? = none,
  pub readonly taken_back: TakeBack? = none,
}
  claim @throws.size == @game.throws_taken()
    or (@throws.size == @game.throws_taken() + 1 and @game.can_throw())
  // The game is what these throws do to this heap, however far the last slide has got.
  claim identical(at_rest(@game), after(@puzzle.start, @throws[..@game.throws_taken()]))
  // No more than three hints are ever shown, and none in the demonstration.
  claim @standing_hints.size + hints_in(@taken_back).size <= (if @is_demo { 0 } else { 3 })
  claim if @showing is some(hint) { @standing_hints.has(hint) and hint.turn == @throws.size }
  // One that can still be shown is true of the sand as it lies.
  claim every hint in @standing_hints {
    hint.turn < @throws.size or (hint.turn == @throws.size and hint.qualifies_in(@game))
  }
  // These three are why a round is never refused when it's resumed.
  claim could_be_shown(@standing_hints, @puzzle.start, @throws)
  claim if @taken_back is some(taken) {
    not @is_demo and could_be_taken_back(taken, @puzzle.start, @throws)
  }
  claim if @showing is none and @taken_back?.turn != @throws.size {
    every hint in @standing_hints { hint.turn < @throws.size }
  }
  // A hint can't be given back, so as to have another or to count toward "Best".
  claim every method {
    if @taken_back == old @taken_back {
      @standing_hints.size >= old @standing_hints.size
        and @standing_hints[..old @standing_hints.size] == old @standing_hints
    } else {
      @standing_hints + hints_in(@taken_back) == old @standing_hints
    }
  }
  // No game gets a second take-back, and a pebble comes back in no other way.
  claim every method { old @taken_back is none or @taken_back == old @taken_back }
  claim every method {
    if @taken_back == old @taken_back {
      @throws.size >= old @throws.size and @throws[..old @throws.size] == old @throws
    } else {
      @throws.size == old @throws.size - 1
    }
  }

pub fn Round.new(take puzzle: Puzzle, is_demo: Bool = false) -> Round {
  claim identical(result.puzzle, old puzzle) and identical(result.game, old puzzle.start)
  claim result.is_demo == is_demo and result.throws.is_empty() and result.standing_hints.is_empty()
  claim result.taken_back is none

  Round { game: puzzle.start, puzzle, is_demo }
}

// Whether a pebble is in the air or the sand is sliding.
pub fn Round.is_busy(self) -> Bool { @throws.size > @game.avalanches.size }

pub fn Round.can_throw(self) -> Bool {
  claim result == (@throws.size < 10 and not @is_busy())

  not @is_busy() and @game.can_throw()
}

// A throw counts from here, as the pebble leaves the hand.
pub fn Round.release(edit self, pebble: Pebble) {
  require @can_throw()
  claim identical(self, Round { ..old self, throws: old @throws + [pebble], showing: none })

  @throws.push(pebble)
  @showing = none
}

// Lands the pebble that's in the air, and returns the grains that it shoved.
pub fn Round.land(edit self) -> List<Fall> {
  require @is_busy() and not @game.is_sliding()
  claim identical(self, Round { ..old self, game: @game })

  @game.throw(@throws[@throws.size - 1])
}

// Moves the slide on by one wave, and returns the grains that fell.
pub fn Round.advance(edit self) -> List<Fall> {
  claim identical(self, Round { ..old self, game: @game })

  @game.advance()
}

pub fn Round.can_take_back(self) -> Bool {
  claim result
    == (1 <= @throws.size <= 9 and not @is_busy() and not @is_demo and @taken_back is none)

  @can_throw() and not @throws.is_empty() and not @is_demo and @taken_back is none
}

// Undoes the last throw, and returns all the grains that moved in those that stand.
pub fn Round.take_back(edit self) -> List<Fall> {
  require @can_take_back()
  claim @taken_back is some(taken)
    and @throws + [taken.pebble] == old @throws
    and taken.turn == @throws.size
  claim identical(@puzzle, old @puzzle) and @can_throw() and @showing is none
  claim @hints_used() == old @hints_used()

  turn = @throws.size - 1

  // Only the replay's sand is used, and a hint moves no grain, so it needs none of them. This
  // round's own are shared out below, and all stay spent.
  (earlier, falls) = Round.replayed(@puzzle, @throws[..turn], []) else panic("no hint is refused")
  first_lost = @standing_hints.find_where(hint => hint.turn > turn) else @standing_hints.size
  @taken_back = TakeBack { turn, pebble: @throws[turn], hints: @standing_hints[first_lost..] }
  @throws.truncate(turn)
  @standing_hints.truncate(first_lost)
  @game = earlier.game
  @showing = none
  falls
}

// The throw that was taken back, until another is made in its place.
pub fn Round.just_taken_back(self) -> Pebble? {
  taken = try @taken_back
  if taken.turn == @throws.size { taken.pebble } else { none }
}

pub fn Round.hints_used(self) -> Int {
  claim result == @standing_hints.size + hints_in(@taken_back).size

  @standing_hints.size + (@taken_back?.hints.size else 0)
}

pub fn Round.hints_left(self) -> Int { hints_per_game - @hints_used() }

// The hint about this toy that's been paid for on this turn.
pub fn Round.paid_for(self, toy: Int) -> Hint? {
  @standing_hints.first_where(hint => hint.turn == @throws.size and hint.toy == toy)
}

pub fn Round.can_ask(self, toy: Int) -> Bool {
  asked = @game.toys.get(toy) else return false
  if @is_demo or not @can_throw() or asked.is_clear(@game.heap) { return false }
  @hints_left() > 0 or @paid_for(toy) is not none
}

// Pays for a new hint and shows it. A hint may come from saved text, so this tries its throw, and
// returns false if it isn't true or can't be had now.
pub fn Round.spend(edit self, hint: Hint) -> Bool {
  spec is_paid = any other in old @standing_hints {
    other.turn == hint.turn and other.toy == hint.toy
  }

  spec is_free_to_ask = not old @is_demo and old @can_throw() and old @hints_used() < 3
  claim result == (is_free_to_ask and not is_paid and hint.qualifies_in(@game))

  // It moves no grain and uses no pebble.
  claim if result {
    identical(self, Round {
      ..old self,
      standing_hints: old @standing_hints + [hint],
      showing: hint,
    })
  } else {
    identical(self, old self)
  }

  if hint.turn != @throws.size or not @can_ask(hint.toy) { return false }
  if @paid_for(hint.toy) is not none { return false }
  if Hint.for_throw(@game, hint.toy, hint.pebble) != hint { return false }
  @standing_hints.push(hint)
  @showing = hint
  true
}

// Returns false if no hint about this toy has been paid for on this turn.
pub fn Round.show_again(edit self, toy: Int) -> Bool {
  claim result == any hint in @standing_hints { hint.turn == @throws.size and hint.toy == toy }
  claim if result { @showing?.toy == toy } else { @showing == old @showing }
  claim identical(self, Round { ..old self, showing: @showing })

  hint = @paid_for(toy) else return false
  @showing = hint
  true
}

// Taking back puts every grain and toy just where it was before the throw, returns just that
// pebble, and can't be done again.
pub proof fn taking_back_undoes_the_throw(before: Round, thrown: Round, pebble: Pebble) {
  require identical(thrown.puzzle.start, before.puzzle.start) and not before.is_busy()
  require thrown.throws == before.throws + [pebble] and thrown.can_take_back()

  claim if undone(thrown) returns back {
    identical(back.game, before.game) and back.throws == before.throws and not back.can_take_back()
  }
}

// This is for the claim above, which can't call a method that edits.
fn undone(take round: Round) -> Round {
  _ = round.take_back()
  round
}

// Throwing the hint that's showing does what it says, however the slide is spread over frames.
pub proof fn hints_come_true(before: Round, followed: Round, hint: Hint) {
  require before.showing == hint and identical(followed.puzzle.start, before.puzzle.start)
  require followed.throws == before.throws + [hint.pebble] and not followed.is_busy()

  claim hint.came_true(before.game, followed.game)
}

// The game that these throws make. To a proof, it's none only if a call runs out of memory.
spec fn after(start: Game, throws: [Pebble]) -> Game? {
  last = throws.last() else return start
  after_throw(try after(start, throws[..throws.size - 1]), last)
}

// Each hint qualified when it was shown. They're in order, and no toy has two on one turn.
spec fn could_be_shown(hints: [Hint], start: Game, throws: [Pebble]) -> Bool {
  every i, hint in hints {
    0 <= hint.turn <= throws.size
      and after(start, throws[..hint.turn]) is some(game)
      and hint.qualifies_in(game)
      and every earlier in hints[..i] {
        earlier.turn < hint.turn or (earlier.turn == hint.turn and earlier.toy != hint.toy)
      }
  }
}

// It was one of the first nine throws, and its hints were about the sand that it left.
spec fn could_be_taken_back(taken: TakeBack, start: Game, throws: [Pebble]) -> Bool {
  0 <= taken.turn <= throws.size
    and taken.turn < 9
    and could_be_shown(taken.hints, start, throws[..taken.turn] + [taken.pebble])
    and every hint in taken.hints { hint.turn == taken.turn + 1 }
}

spec fn hints_in(taken_back: TakeBack?) -> [Hint] {
  if taken_back is some(taken) { taken.hints } else { [] }
}
