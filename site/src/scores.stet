// The best score on each heap.
import json { Json }
import ./puzzle { toy_depths }

// How many toys a game rescued.
pub type Score = Int where 0 <= it <= toy_depths.size

// This is saved in the browser, where anything may be written. It holds plain Ints, since with a
// narrower type one bad entry would make every heap's score unreadable.
pub type Scores { best: Map<Int, Int> = Map() }
pub Scores is Json

pub fn Scores.new() -> Scores { Scores {} }

// A saved number that no game could earn counts as no score.
pub fn Scores.best_on(self, heap: Int) -> Score? {
  claim if @best.get(heap) is some(saved) and 0 <= saved <= 6 {
    result == saved
  } else {
    result is none
  }

  Score.of(try @best.get(heap))
}

pub fn Scores.record(edit self, heap: Int, rescued: Score) {
  claim @best_on(heap) == max(rescued, old @best_on(heap) else 0)
  claim every other: Int { other == heap or @best_on(other) == old @best_on(other) }

  @best[heap] = max(rescued, @best_on(heap) else 0)
}
