import ./helpers { lob }
import ./puzzle { Puzzle }

test "the piles on the lawn hold just the grains that were spilled, and the rest dies away" {
  var game = Puzzle.numbered(1).start, dust = Dust()
  shoved = game.throw(lob(10, 8))
  dust.splash(game.heap, shoved)
  while game.is_sliding() {
    falls = game.advance()
    dust.tumble(game.heap, falls)
  }

  expect 100 < dust.specks.size <= most_specks
  dust.drift(1.0)
  expect dust.is_still()
  expect game.heap.spilled > 0 and dust.piles.values().sum() == game.heap.spilled
}
