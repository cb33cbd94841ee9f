// The best score on each heap.
import json { Json }
import ./game { Game }
import ./puzzle { toy_depths }

// How many toys a game rescued.
pub type Score = Int where 0 <= it <= toy_depths.size

// This is saved in the browser, where anything may be written. It holds plain Ints, since with a
// narrower type one bad entry would make every heap's score unreadable.
pub type Scores { best: Map<Int, Int> = Map() }
pub Scores is Json

pub fn Scores.new() -> Scores { Scores {} }

pub fn Scores.from_text(text: Str) -> Scores? { json.try_decode<Scores>(text) }

// A saved number that no game could earn counts as no score.
pub fn Scores.best_on(self, heap: Int) -> Score? {
  claim if @best.get(heap) is some(saved) and 0 <= saved <= 6 {
    result == saved
  } else {
    result is none
  }

  Score.of(try @best.get(heap))
}

// It takes the game and not a number, so that nothing can save a score that wasn't earned.
pub fn Scores.record(edit self, heap: Int, game: Game) {
  require game.is_over()
  spec earned = game.toys.count(toy => toy.has_no_sand_above(game.heap))
  claim @best_on(heap) == max(earned, old @best_on(heap) else 0)
  claim every other: Int { other == heap or @best_on(other) == old @best_on(other) }

  rescued: Score = game.rescued().size
  @best[heap] = max(rescued, @best_on(heap) else 0)
}
