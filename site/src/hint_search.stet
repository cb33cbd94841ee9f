// Finds the best hint for a toy, by trying every throw near it.
import ./game { Game }
import ./grid { Cell, columns, distance_squared, rows }
import ./hint { Hint, reach }
import ./pebble { Pebble, Stance }
import ./puzzle { Puzzle }

// A game can't be passed to Wasm, so this plays it again from its heap's number and its throws.
export fn best_hint_after(heap_number: Int, throws: [Pebble], toy: Int) -> Hint? {
  var game = Puzzle.numbered(heap_number).start
  for pebble in throws { game.play(pebble) }
  best_hint(game, toy)
}

// Gives none if no throw qualifies.
pub fn best_hint(game: Game, toy: Int) -> Hint? {
  require 0 <= toy < game.toys.size
  claim if result is some(found) { found.toy == toy and found.qualifies_in(game) }

  // No other throw that qualifies leaves the toy shallower, or wins a tie.
  claim every other: Hint {
    if other.toy == toy and other.qualifies_in(game) {
      result is some(found) and is_as_good(found, other, game.toys[toy].place)
    }
  }

  var best: Hint? = none
  middle = game.toys[toy].place
  throws = throws_near(middle)
  for done, pebble in throws {
    invariant if best is some(found) {
      found.toy == toy
        and found.qualifies_in(game)
        and found.depth > 0
        and every i in done..throws.size { not wins_tie(throws[i], found.pebble, middle) }
    }

    invariant every other: Hint {
      if other.toy == toy and other.qualifies_in(game) and throws[..done].has(other.pebble) {
        best is some(found) and is_as_good(found, other, middle)
      }
    }

    found = Hint.for_throw(game, toy, pebble) else continue
    if found.depth == 0 { return found }
    if best is some(earlier) and earlier.depth <= found.depth { continue }
    best = found
  }

  best
}

spec fn is_as_good(a: Hint, b: Hint, middle: Cell) -> Bool {
  a.depth < b.depth or (a.depth == b.depth and not wins_tie(b.pebble, a.pebble, middle))
}

spec fn wins_tie(a: Pebble, b: Pebble, middle: Cell) -> Bool {
  (here, there) = (a.target, b.target)
  near = (here.x - middle.x) * (here.x - middle.x) + (here.y - middle.y) * (here.y - middle.y)
  far = (there.x - middle.x) * (there.x - middle.x) + (there.y - middle.y) * (there.y - middle.y)
  if near != far { return near < far }
  if here.y != there.y { return here.y < there.y }
  if here.x != there.x { return here.x < there.x }
  a.stance != b.stance and (a.stance == :middle or b.stance == :right)
}

// They're in order, so that a tie goes to the earlier.
fn throws_near(middle: Cell) -> List<Pebble> {
  proved require middle.is_in_box()
  claim every pebble: Pebble {
    if distance_squared(pebble.target, middle) <= 36 { result.has(pebble) }
  }

  claim every later in 0..result.size {
    every earlier in 0..=later { not wins_tie(result[later], result[earlier], middle) }
  }

  var throws = List<Pebble>()
  for index in 0..columns * rows {
    invariant every pebble: Pebble {
      if distance_squared(pebble.target, middle) <= 36 and pebble.target.index() < index {
        throws.has(pebble)
      }
    }

    target = Cell.at_index(index)
    if not target.is_in_box() or distance_squared(target, middle) > reach * reach { continue }
    throws.extend(Stance.all.map(stance => Pebble { stance, target }))
  }

  throws.sort_by(pebble => {
    (distance_squared(pebble.target, middle), pebble.target.y, pebble.target.x, rank(pebble.stance))
  })

  throws
}

table rank(stance: Stance) -> Int {
  :middle => 0
  :left   => 1
  :right  => 2
}
