// The best score on each heap.
import json { Json }
import ./puzzle { toy_depths }
import ./round { Round }

// How many toys a game rescued.
pub type Score = Int where 0 <= it <= toy_depths.size

// This is saved in the browser, where anything may be written, so read it with `from_text`.
pub type Scores { best: Map<Int, Int> = Map() }
pub Scores is Json

pub fn Scores.new() -> Scores { Scores {} }

// The saved text with its entries still unread, so that a bad one can't spoil the others.
data Listing is Json { best: List<json.RawJson> = [] }

// A damaged list is read an entry at a time. Gives none if the text isn't a list of scores at all.
pub fn Scores.from_text(text: Str) -> Scores? {
  if json.try_decode<Scores>(text) is some(scores) { return scores }
  listing = try json.try_decode<Listing>(text)
  Scores.of_entries(listing.best.filter_map(entry => json.try_decode<(Int, Int)>(entry.text())))
}

// Each entry is a heap's number and its score.
fn Scores.of_entries(entries: [(Int, Int)]) -> Scores {
  // No good entry is lost, whatever the others hold, and no heap gets a score that wasn't listed.
  claim every (heap, saved) in entries {
    if 0 <= saved <= 6 { result.best_on(heap) is some(best) and best >= saved }
  }

  claim every heap: Int {
    if result.best_on(heap) is some(best) { entries.has((heap, best)) }
  }

  var scores = Scores()
  for (heap, saved) in entries {
    if Score.of(saved) is some(score) { scores.raise(heap, score) }
  }

  scores
}

// A saved number that no game could earn counts as no score.
pub fn Scores.best_on(self, heap: Int) -> Score? {
  claim if @best.get(heap) is some(saved) and 0 <= saved <= 6 {
    result == saved
  } else {
    result is none
  }

  Score.of(try @best.get(heap))
}

// It takes the round and not numbers, so that nothing can save a score that wasn't earned, or save
// one under another heap.
pub fn Scores.record(edit self, round: Round) {
  require round.game.is_over() and not round.is_demo
  spec heap = round.puzzle.number
  spec earned = round.game.toys.count(toy => toy.has_no_sand_above(round.game.heap))
  claim @best_on(heap) == max(earned, old @best_on(heap) else 0)
  claim every other: Int { other == heap or @best_on(other) == old @best_on(other) }

  @raise(round.puzzle.number, round.game.rescued().size)
}

fn Scores.raise(edit self, heap: Int, score: Score) {
  @best[heap] = max(score, @best_on(heap) else 0)
}
