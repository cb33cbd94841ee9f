// Rebuilding a round from its moves, by playing them again. It's a part of round.stet, since only
// that module can make a Round.
part of round

pub fn Round.moves(self) -> Moves {
  claim never panics

  Moves {
    throws: @throws,
    standing_hints: @standing_hints,
    showing: @showing?.toy,
    taken_back: @taken_back,
  }
}

// The round that these moves make, with its sand at rest, and all the grains that moved in the
// throws that stand. Gives none if no game has those hints or that take-back.
pub fn Round.resumed(puzzle: Puzzle, moves: Moves) -> (Round, List<Fall>)? {
  spec throws = moves.throws
  spec hints = moves.standing_hints
  spec is_real = hints.size + hints_in(moves.taken_back).size <= 3
    and could_be_shown(hints, puzzle.start, throws)
    and (if moves.taken_back is some(taken) { could_be_taken_back(taken, puzzle.start, throws) })
    and if moves.showing is some(toy) {
      any hint in hints { hint.turn == throws.size and hint.toy == toy }
    } else {
      moves.taken_back?.turn == throws.size or every hint in hints { hint.turn < throws.size }
    }

  claim (result is not none) == is_real
  claim if result is some((round, _)) {
    identical(round.puzzle, puzzle)
      and round.throws == throws
      and round.standing_hints == hints
      and round.showing?.toy == moves.showing
      and round.taken_back == moves.taken_back
      and not round.is_busy()
      and not round.is_demo
  }

  var (round, falls) = try Round.replayed(puzzle, moves.throws, moves.standing_hints)
  if moves.taken_back is some(taken) { round = try round.with_take_back(taken) }
  if moves.showing is some(toy) { _ = round.show_again(toy) }
  if round.showing?.toy != moves.showing { return none }
  (round, falls)
}

// Makes these throws from the start, and pays for each hint on its turn. Gives none if one of the
// hints is refused.
fn Round.replayed(puzzle: Puzzle, throws: [Pebble], hints: [Hint]) -> (Round, List<Fall>)? {
  require throws.size <= throws_per_game
  spec is_real = hints.size <= 3 and could_be_shown(hints, puzzle.start, throws)
  claim (result is not none) == is_real
  claim if result is some((round, _)) {
    identical(round.puzzle, puzzle)
      and round.throws == throws
      and round.standing_hints == hints
      and round.taken_back is none
      and not round.is_busy()
      and not round.is_demo
  }

  var round = Round(puzzle), falls = List<Fall>()
  for done, pebble in throws {
    invariant if is_real { round.has_spent_before(done, hints) }

    round.spend_those_due(hints, throws)
    falls.append(round.play(pebble))
  }

  round.spend_those_due(hints, throws)
  prove if is_real { round.standing_hints == hints }

  // Whatever was refused along the way is missing now.
  if round.standing_hints != hints { return none }
  (round, falls)
}

// Gives none if the throw couldn't have been taken back in this round, or its hints weren't true of
// the sand that it left.
fn Round.with_take_back(take self, taken: TakeBack) -> Round? {
  proved require not @is_demo and @taken_back is none

  if not (0 <= taken.turn <= @throws.size) or taken.turn >= throws_per_game - 1 { return none }
  if taken.hints.size > @hints_left() { return none }
  if taken.hints.any(hint => hint.turn != taken.turn + 1) { return none }
  _ = try Round.replayed(@puzzle, @throws[..taken.turn] + [taken.pebble], taken.hints)
  showing = if taken.turn == @throws.size { none } else { @showing }
  Round { ..self, taken_back: taken, showing }
}

// A whole throw at once. It returns all the grains that moved.
fn Round.play(edit self, pebble: Pebble) -> List<Fall> {
  require @can_throw()
  claim identical(self, Round {
    ..old self,
    throws: old @throws + [pebble],
    game: @game,
    showing: none,
  })

  claim not @is_busy()

  @release(pebble)
  var falls = @land()
  while @is_busy() { falls.append(@advance()) }
  falls
}

// Spends the next of `hints`, for as long as they belong to this turn. `throws` is the whole
// game's, and only the claims need it.
fn Round.spend_those_due(edit self, hints: [Hint], throws: [Pebble]) {
  proved require not @is_demo and not @is_busy() and @taken_back is none
  proved require @throws.size <= throws.size and @throws == throws[..@throws.size]
  spec is_real = hints.size <= 3 and could_be_shown(hints, old @puzzle.start, throws)
  claim identical(self, Round { ..old self, standing_hints: @standing_hints, showing: @showing })
  claim if is_real and old @has_spent_before(@throws.size, hints) {
    @has_spent_before(@throws.size + 1, hints)
  }

  while hints.get(@standing_hints.size) is some(hint) {
    invariant identical(self, Round {
      ..old self,
      standing_hints: @standing_hints,
      showing: @showing,
    })

    invariant if is_real and old @has_spent_before(@throws.size, hints) {
      @standing_hints.size <= hints.size and @standing_hints == hints[..@standing_hints.size]
    }

    if not @spend(hint) { return }
  }
}

spec fn Round.has_spent_before(self, turn: Int, hints: [Hint]) -> Bool {
  @standing_hints.size <= hints.size
    and @standing_hints == hints[..@standing_hints.size]
    and every i, hint in hints { (i < @standing_hints.size) == (hint.turn < turn) }
}

// A game depends on nothing but its heap and its throws. So one that's played again from its throws
// has every grain, toy and avalanche of one that was never left.
pub proof fn same_throws_make_the_same_game(stayed: Round, returned: Round) {
  require identical(stayed.puzzle.start, returned.puzzle.start) and stayed.throws == returned.throws
  require not stayed.is_busy() and not returned.is_busy()

  claim identical(stayed.game, returned.game)
}

// No round that was really played is refused on coming back. It has the same throws and hints, and
// its take-back is still used, or still to use.
pub proof fn rounds_come_back(stayed: Round) {
  claim if Round.resumed(stayed.puzzle, stayed.moves()) returns opened {
    opened is some((back, _))
      and back.throws == stayed.throws
      and back.standing_hints == stayed.standing_hints
      and back.showing == stayed.showing
      and back.taken_back == stayed.taken_back
  }
}
