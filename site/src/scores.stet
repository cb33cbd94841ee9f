// The best scores on each heap, without hints and with them.
import json { Json }
import ./puzzle { toy_depths }
import ./round { Round }

// How many toys a game rescued.
pub type Score = Int where 0 <= it <= toy_depths.size

// A game counts toward one of these: "Best" or "With hints".
pub type Class = unaided | with_hints

// This is saved in the browser, where anything may be written, so read it with `from_text`.
pub type Scores { best: Map<Int, Int> = Map(), with_hints: Map<Int, Int> = Map() }
pub Scores is Json { omits_defaults = true }

pub fn Scores.new() -> Scores { Scores {} }

// The saved text with its lists still unread, so that a bad one can't spoil the other.
data Listing is Json { best: json.RawJson? = none, with_hints: json.RawJson? = none }

// A damaged list is read an entry at a time. Gives none if the text has no list of scores at all.
pub fn Scores.from_text(text: Str) -> Scores? {
  if json.try_decode<Scores>(text) is some(scores) { return scores }
  listing = try json.try_decode<Listing>(text)
  (unaided, with_hints) = (read_entries(listing.best), read_entries(listing.with_hints))
  if unaided is none and with_hints is none { return none }
  var scores = Scores()
  scores.add_entries(:unaided, unaided else [])
  scores.add_entries(:with_hints, with_hints else [])
  scores
}

// Each entry is a heap's number and its score.
fn read_entries(list: json.RawJson?) -> List<(Int, Int)>? {
  entries = try json.try_decode<List<json.RawJson>>((try list).text())
  entries.filter_map(entry => json.try_decode<(Int, Int)>(entry.text()))
}

fn Scores.add_entries(edit self, class: Class, entries: [(Int, Int)]) {
  // No good entry is lost, whatever the others hold, and no heap gets a score that wasn't listed.
  claim every (heap, saved) in entries {
    if 0 <= saved <= 6 { @best_on(heap, class) is some(best) and best >= saved }
  }

  claim every heap: Int {
    if @best_on(heap, class) is some(best) {
      entries.has((heap, best)) or old @best_on(heap, class) == best
    }
  }

  claim every heap: Int {
    every other: Class {
      other == class or @best_on(heap, other) == old @best_on(heap, other)
    }
  }

  for (heap, saved) in entries {
    if Score.of(saved) is some(score) { @raise(heap, class, score) }
  }
}

// A saved number that no game could earn counts as no score.
pub fn Scores.best_on(self, heap: Int, class: Class) -> Score? {
  spec listed = if class == :unaided { @best.get(heap) } else { @with_hints.get(heap) }
  claim if listed is some(saved) and 0 <= saved <= 6 { result == saved } else { result is none }

  match class {
    :unaided => Score.of(try @best.get(heap))
    :with_hints => Score.of(try @with_hints.get(heap))
  }
}

// The best with hints is only worth showing if they helped.
pub fn Scores.shown_with_hints(self, heap: Int) -> Score? {
  spec plain = @best_on(heap, :unaided)
  spec helped = @best_on(heap, :with_hints)
  claim result == (if (helped else -1) > (plain else -1) { helped } else { none })

  hinted = try @best_on(heap, :with_hints)
  if @best_on(heap, :unaided) is some(best) and best >= hinted { none } else { hinted }
}

// It takes the round and not numbers, so that nothing can save a score that wasn't earned, or save
// one under another heap or class.
pub fn Scores.record(edit self, round: Round) {
  require round.game.is_over() and not round.is_demo
  spec heap = round.puzzle.number
  spec earned = round.game.toys.count(toy => toy.has_no_sand_above(round.game.heap))
  claim every class: Class {
    if (class == :with_hints) == (round.hints_used() > 0) {
      @best_on(heap, class) == max(earned, old @best_on(heap, class) else 0)
    } else {
      @best_on(heap, class) == old @best_on(heap, class)
    }
  }

  claim every other: Int {
    every class: Class {
      other == heap or @best_on(other, class) == old @best_on(other, class)
    }
  }

  // A game that was shown a hint never changes "Best".
  claim if round.hints_used() > 0 { identical(@best, old @best) }

  class: Class = if round.hints_used() == 0 { :unaided } else { :with_hints }
  @raise(round.puzzle.number, class, round.game.rescued().size)
}

fn Scores.raise(edit self, heap: Int, class: Class, score: Score) {
  higher = max(score, @best_on(heap, class) else 0)
  match class {
    :unaided => @best[heap] = higher
    :with_hints => @with_hints[heap] = higher
  }
}
