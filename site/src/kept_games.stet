// The game that's under way on each heap. Each has a key of its own, so that neither damage nor
// another tab's save can reach from one heap to the next.
import json
import ./heap { Fall }
import ./kept_scores
import ./moves { Moves }
import ./puzzle { Puzzle }
import ./round { Round }

fn key(heap: Int) -> Text { "game/{heap}" }

fn kept_on(heap: Int) -> Moves? { json.try_decode<Moves>(try Storage.get(:local, key(heap))) }

// The round that was left on this heap, and all the grains that moved in it. Gives none if there
// isn't one that can be read, and that somebody could have played.
pub fn reopen(puzzle: Puzzle) -> (Round, List<Fall>)? {
  Round.resumed(puzzle, try kept_on(puzzle.number))
}

// It saves the whole round, and so never adds to another tab's.
pub fn keep(round: Round) {
  // An earlier save would pass for this game, with a pebble, a hint or the take-back given back.
  if not save(round) { forget(round.puzzle.number) }
}

// Looking again at a paid hint spends nothing, so it doesn't take the heap from another tab. Nor is
// the game worth forgetting if this can't be saved.
pub fn keep_showing(round: Round) {
  if is_kept(round) { _ = save(round) }
}

fn save(round: Round) -> Bool {
  require not round.is_demo

  Storage.set(:local, key(round.puzzle.number), json.encode(round.moves()))
}

pub fn forget(heap: Int) { _ = Storage.set(:local, key(heap), none) }

// A finished game stays kept until its score has been saved, and another tab's stays even then.
pub fn record_if_over(round: Round) {
  if not round.game.is_over() or round.is_demo { return }
  if kept_scores.record(round) and is_kept(round) { forget(round.puzzle.number) }
}

// It isn't if another tab has thrown, taken back or spent a hint on the heap since.
fn is_kept(round: Round) -> Bool {
  kept = kept_on(round.puzzle.number) else return false
  kept.is_same_game(round.moves())
}
