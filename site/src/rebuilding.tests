import ./helpers { mixed_throws }

fn resumed_from(round: Round, hints: [Hint], showing: Int?) -> Round? {
  (try Round.resumed(round.puzzle, Moves { ..round.moves(), standing_hints: hints, showing })).0
}

test "a round comes back with the same hints spent, paid for and showing" {
  set_time_limit(2m)
  var round = hinted_round()
  expect resumed_from(round, round.standing_hints, robot) == round
  expect round.show_again(boat) and resumed_from(round, round.standing_hints, boat) == round
  _ = round.play(mixed_throws()[2])
  expect resumed_from(round, round.standing_hints, none) == round
}

test "a round doesn't come back with hints that nobody could have been shown" {
  set_time_limit(2m)
  round = hinted_round()
  (early, first, second) =
    (round.standing_hints[0], round.standing_hints[1], round.standing_hints[2])

  // `Moves` can't hold a fourth, so that's tried on the replay itself.
  four = round.standing_hints + [hint_for(round, rocket)]
  expect Round.replayed(round.puzzle, round.throws, four) is none

  impossible: List<List<Hint>> = [
    [first, first, second],
    [first, early, second],
    [Hint { ..early, depth: 1 }, first, second],
    [Hint { ..early, turn: -1 }, first, second],
    [first, second, Hint { ..early, turn: 3 }],
    [Hint { ..first, toy: Int.max_value() }, second],
  ]

  for hints in impossible { expect resumed_from(round, hints, robot) is none }
  for showing in [some(rocket), some(-1), none] {
    expect resumed_from(round, round.standing_hints, showing) is none
  }
}

fn comes_back(round: Round) -> Bool { Round.resumed(round.puzzle, round.moves())?.0 == round }

test "a round comes back with its take-back used, and the hints from both sides of it spent" {
  set_time_limit(2m)
  var round = round_after(1)
  expect round.spend(hint_for(round, rocket))
  _ = round.play(mixed_throws()[1])
  expect round.spend(hint_for(round, boat))
  _ = round.take_back()
  expect comes_back(round)
  expect round.show_again(rocket) and comes_back(round)
  _ = round.play(mixed_throws()[3])
  expect comes_back(round)
  expect round.spend(hint_for(round, boat)) and round.hints_left() == 0 and comes_back(round)
}

test "a round doesn't come back with a take-back that nobody could have made" {
  set_time_limit(2m)
  var round = hinted_round()
  third = hint_for(round, rocket)
  _ = round.take_back()
  taken = round.taken_back else panic("it has just been taken back")
  impossible: List<TakeBack> = [
    TakeBack { turn: 2, pebble: taken.pebble },
    TakeBack { turn: -1, pebble: taken.pebble },
    TakeBack { turn: Int.max_value(), pebble: taken.pebble },
    TakeBack { ..taken, pebble: taken.hints[0].pebble },
    TakeBack { ..taken, hints: taken.hints + [third] },
    TakeBack { ..taken, hints: [Hint { ..third, depth: 4 }] },
    TakeBack { ..taken, hints: [third, third] },
    TakeBack { ..taken, hints: round.standing_hints },
  ]

  for other in [taken] + impossible {
    opened =
      Round.resumed(round.puzzle, Moves { ..round.moves(), showing: rocket, taken_back: other })
    expect (opened is not none) == (other == taken)
  }

  for turn in [8, 9] {
    late = TakeBack { turn, pebble: taken.pebble }
    moves = Moves { throws: mixed_throws()[..9], taken_back: late }
    expect (Round.resumed(round.puzzle, moves) is none) == (turn == 9)
  }
}
