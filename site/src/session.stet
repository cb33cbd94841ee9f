// The game that's on the page.
import ./puzzle { Puzzle }

pub var game = Puzzle.numbered(7).start
