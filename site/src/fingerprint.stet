// Sums up a numbered heap in a few characters, so that checks can tell if it has changed. Links and
// best scores go by a heap's number, so it never should. The page doesn't use this file.
import crc
import ./game { Game }
import ./grid { box_cells }
import ./puzzle { Puzzle }

// It covers the sand and the toys at the start, the solution, and what that does to them. So it
// also changes if the same throws stop doing the same thing.
pub fn fingerprint(puzzle: Puzzle) -> Text {
  throws = puzzle.solution.map(it => "{it.stance.name} {it.target.x} {it.target.y}")
  checksum(described(puzzle.start) + throws + described(puzzle.solved()))
}

fn described(game: Game) -> List<Text> {
  box_cells.map(cell => "{game.heap.height(cell)}")
    + game.toys.map(toy => "{toy.kind.name} {toy.place.x} {toy.place.y}")
    + game.toys.flat_map(toy => toy.levels.map(level => "{level}"))
    + game.avalanches.map(avalanche => "{avalanche.cells} {avalanche.spilled}")
}

pub fn checksum(lines: [Text]) -> Text { crc.crc32(0, lines.join("\n")).hex(8) }
