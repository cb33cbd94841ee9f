import ./helpers { mixed_throws }
import ./hint_search { best_hint }

// The first heap's toys.
const boat = 0
const duck = 1
const rocket = 2
const robot = 3
const car = 4

fn round_after(count: Int, is_demo: Bool = false) -> Round {
  var round = Round(Puzzle.numbered(1), is_demo: is_demo)
  for pebble in mixed_throws()[..count] { _ = round.play(pebble) }
  round
}

fn hint_for(round: Round, toy: Int) -> Hint {
  best_hint(round.game, toy) else panic("the test asks only where there's a hint")
}

fn askable(round: Round) -> List<Int> {
  List.filled_by(8, i => i - 1).filter(toy => round.can_ask(toy))
}

test "three hints can be spent, and each is free to see again until the next throw" {
  set_time_limit(2m)
  var round = round_after(2)
  before = copy round.game
  (first, second) = (hint_for(round, boat), hint_for(round, rocket))
  expect askable(round) == [boat, rocket, robot] and not round.show_again(boat)
  expect round.spend(first) and round.spend(second) and round.showing == second
  expect not round.spend(first) and round.hints_left() == 1
  expect round.show_again(boat) and round.showing == first and round.hints_left() == 1
  expect round.spend(hint_for(round, robot)) and round.hints_left() == 0
  expect askable(round) == [boat, rocket, robot] and round.game == before

  round.release(mixed_throws()[2])
  expect round.showing is none and not round.show_again(boat)
  _ = round.land()
  while round.is_busy() { _ = round.advance() }
  expect askable(round).is_empty() and not round.spend(hint_for(round, car))
}

test "a hint that isn't true of this position is refused" {
  set_time_limit(2m)
  var round = round_after(2)
  hint = hint_for(round, rocket)
  wrong = [
    Hint { ..hint, depth: 4 },
    Hint { ..hint, turn: 1 },
    Hint { ..hint, toy: duck },
    Hint { ..hint, toy: 6 },
    Hint { ..hint, pebble: mixed_throws()[2] },
  ]

  for other in wrong { expect not round.spend(other) }
  expect round.hints_left() == 3 and round.showing is none and round.spend(hint)
}

test "there's no asking during a throw, after the last one, or in the demonstration" {
  var flying = round_after(0)
  expect askable(flying) == [0, 1, 2, 3, 4, 5]
  flying.release(mixed_throws()[0])
  expect askable(flying).is_empty()
  expect askable(round_after(10)).is_empty() and askable(round_after(0, is_demo: true)).is_empty()
}

// It was shown the rocket's hint after one throw, and the boat's and the robot's after two.
fn hinted_round() -> Round {
  var round = round_after(1)
  expect round.spend(hint_for(round, rocket))
  _ = round.play(mixed_throws()[1])
  for toy in [boat, robot] { expect round.spend(hint_for(round, toy)) }
  round
}

test "taking back any of the first nine throws leaves the game as it was, and works once" {
  set_time_limit(2m)
  count = each(1..=9)
  var round = round_after(count)
  expect round.can_take_back()
  falls = round.take_back()
  before = round_after(count - 1)
  expect round.game == before.game and round.throws == before.throws
  expect falls.filter(fall => not fall.to.is_in_box()).sum(fall => Int(fall.grains))
    == before.game.heap.spilled

  expect round.just_taken_back() == mixed_throws()[count - 1]
  for pebble in mixed_throws()[count - 1..] {
    expect not round.can_take_back()
    _ = round.play(pebble)
    expect round.just_taken_back() is none
  }

  expect round.game == round_after(10).game
}

test "there's no taking back before a throw, during one, after the tenth, or in the demonstration" {
  var flying = round_after(1)
  flying.release(mixed_throws()[1])
  expect not flying.can_take_back()
  _ = flying.land()
  expect not flying.can_take_back()
  expect not round_after(0).can_take_back() and not round_after(10).can_take_back()
  expect not round_after(1, is_demo: true).can_take_back()
}

test "taking back gives no hint back, and only those from before the throw are still paid for" {
  set_time_limit(2m)
  var round = hinted_round()
  (early, late) = (round.standing_hints[0], round.standing_hints[1])
  _ = round.take_back()
  expect round.showing is none and round.hints_left() == 0 and askable(round) == [rocket]
  expect not round.spend(hint_for(round, boat))
  expect round.show_again(rocket) and round.showing == early

  // Another throw makes it the same turn again, with other sand.
  _ = round.play(mixed_throws()[3])
  expect not round.show_again(late.toy) and askable(round).is_empty()
}
