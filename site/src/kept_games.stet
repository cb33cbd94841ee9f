// The game that's under way on each heap. Each has a key of its own, so that neither damage nor
// another tab's save can reach from one heap to the next.
import json { Json }
import ./game { throws_per_game }
import ./pebble { Pebble }
import ./round { Round }

// The throws are enough to play a game again, and any ten or fewer make one that could be played.
data KeptGame { throws: List<Pebble> } where throws.size <= throws_per_game
KeptGame is Json { is_saved = true }

pub proof fn throws_read_back(throws: List<Pebble>) {
  require throws.size <= 10

  claim json.try_decode<KeptGame>(json.encode(KeptGame { throws }))?.throws == throws
}

fn key(heap: Int) -> Text { "game/{heap}" }

// A game that can't be read has no throws.
pub fn throws_on(heap: Int) -> List<Pebble> {
  text = Storage.get(:local, key(heap)) else return []
  json.try_decode<KeptGame>(text)?.throws else []
}

// It saves all of the round's throws, and so never adds to another tab's.
pub fn keep(round: Round) {
  require not round.is_demo

  heap = round.puzzle.number
  is_saved = Storage.set(:local, key(heap), json.encode(KeptGame { throws: round.throws }))

  // An earlier save would pass for this game, with a pebble given back.
  if not is_saved { forget(heap) }
}

pub fn forget(heap: Int) { _ = Storage.set(:local, key(heap), none) }

// If another tab has thrown on the heap since, its game stays.
pub fn forget_own(round: Round) {
  if throws_on(round.puzzle.number) == round.throws { forget(round.puzzle.number) }
}
