// What a player has done in a game, which is all that it takes to play that game again.
import json { Json }
import ./game { throws_per_game }
import ./hint { Hint }
import ./pebble { Pebble }

pub const hints_per_game = 3

// `pebble` was thrown after `turn` others, and taken back. `hints` were paid for in between. They
// stay spent, but are about sand that's gone.
pub data TakeBack { turn: Int, pebble: Pebble, hints: List<Hint> = [] }

// These are a Round's fields of the same names, except that `showing` is just the hint's toy. They
// may come from saved text, so only `Round.resumed` can tell whether anyone could have made them.
pub data Moves {
  throws: List<Pebble>,
  standing_hints: List<Hint> = [],
  showing: Int? = none,
  taken_back: TakeBack? = none,
} where throws.size <= throws_per_game and standing_hints.size <= hints_per_game

Moves is Json {
  is_saved = true
  omits_defaults = true
  standing_hints as "hints"
}

// Looking again at a paid hint doesn't make it another game.
pub fn Moves.is_same_game(self, other: Moves) -> Bool {
  Moves { ..self, showing: other.showing } == other
}

pub proof fn games_read_back(moves: Moves) {
  claim json.try_decode<Moves>(json.encode(moves)) == moves
}
