import ./helpers { after_throws, at, heap_of }
import ./toy { Toy }

// Toys go by the numbers on their flags here.
fn answer(game: Game, number: Int) -> Text {
  best = best_hint(game, number - 1) else return "none"
  target = best.pebble.target
  "{best.pebble.stance.name} at {target.x},{target.y} leaves {best.depth}"
}

test "the hint leaves the toy as shallow as any throw can" {
  set_time_limit(3m)
  expect answer(after_throws(0), 3) == "right at -5,11 leaves 1"
  expect answer(after_throws(1), 3) == "right at -5,11 leaves 0"
  expect answer(after_throws(2), 1) == "left at -14,10 leaves 0"
  expect answer(after_throws(2), 3) == "left at -4,7 leaves 5"
  expect answer(after_throws(2), 4) == "right at 3,15 leaves 0"
}

test "a throw that would bury a clear toy is passed over" {
  set_time_limit(3m)
  game = after_throws(1, heap_number: 29)
  var careless = copy game
  careless.play(Pebble { stance: :left, target: at(12, 7) })
  expect careless.toys[4].is_clear(careless.heap) and careless.avalanches[1].buried == [:dinosaur]
  expect answer(game, 5) == "left at 13,7 leaves 0"
}

test "with one pebble left, a hint has to uncover the toy" {
  set_time_limit(3m)
  game = after_throws(9)
  expect answer(game, 3) == "none"
  expect answer(game, 1) == "left at -14,10 leaves 0"

  // The same sand with more pebbles to come does have a hint for the rocket.
  expect answer(Game(game.heap, game.toys), 3).ends_with("leaves 5")
}

test "there's no hint for a toy that's clear, or that no throw makes shallower, or after the last throw" {
  set_time_limit(3m)
  bed = heap_of(_ => 6)
  game = Game(bed, [Toy.buried(:duck, bed, at(0, 10), 0)])
  expect answer(game, 1) == "none"

  // One of this toy's cells is on the lawn, where there's no sand to knock off.
  expect answer(Game(bed, [Toy.buried(:duck, bed, at(26, 3), 2)]), 1) == "none"
  expect answer(after_throws(10), 1) == "none"
}

// README.md's rules for a hint, one at a time. The loops run in the order of the last three tie
// breaks.
fn plain_answer(game: Game, number: Int) -> Text {
  toy = game.toys[number - 1]
  var said = "none", least = (toy.cover(game.heap).max() else 0, -1)
  for y in 0..=26 {
    for x in -26..=26 {
      distance = (x - toy.place.x).pow(2) + (y - toy.place.y).pow(2)
      if not at(x, y).is_in_box() or distance > 36 { continue }
      for stance in [Stance.middle, Stance.left, Stance.right] {
        var after = copy game
        after.play(Pebble { stance, target: at(x, y) })
        depth = after.toys[number - 1].cover(after.heap).max() else 0
        if not after.avalanches[game.avalanches.size].buried.is_empty() { continue }
        if after.is_over() and depth > 0 { continue }
        if (depth, distance) < least {
          least = (depth, distance)
          said = "{stance.name} at {x},{y} leaves {depth}"
        }
      }
    }
  }

  said
}

test "the search agrees with a plain reading of the rules" {
  set_time_limit(5m)
  (heap_number, throws) = each((2, 5), (3, 8), (29, 9))
  game = after_throws(throws, heap_number: heap_number)
  for number in 1..=6 { expect answer(game, number) == plain_answer(game, number) }
}
