import random
import ./game { Game }
import ./helpers { at, heap_of, lob }
import ./pebble { Pebble, Stance }
import ./puzzle { Puzzle }

fn strain_on_ramp(drop: Size) -> F64 {
  strains(heap_of(cell => drop * (26 - cell.y)))[at(0, 10).index()]
}

expect strain_on_ramp(7) == 0.0
expect 0.0 < strain_on_ramp(8) < strain_on_ramp(9) < 1.0
expect strain_on_ramp(10) == 1.0

// The average avalanche from a first pebble, over a sample of the cells with a strain in this
// range.
fn average_slide(low: F64, high: F64) -> Int {
  var sizes = List<Int>()
  for number in 1..=6 {
    start = Puzzle.numbered(number).start
    strain = strains(start.heap)
    for cell in box_cells {
      if cell.index() % 23 != 0 or not (low <= strain[cell.index()] <= high) { continue }
      var game = copy start
      game.play(lob(cell.x, cell.y))
      sizes.push(game.avalanches[0].cells)
    }
  }

  sizes.sum() / sizes.size
}

test "the shading is an honest hint: the reddest sand starts far larger slides than the palest" {
  set_time_limit(120s)
  expect average_slide(0.8, 1.0) > 2 * average_slide(0.0, 0.1)
}

// Cells of the same shade come in a random order.
fn palest_first(game: Game) -> List<Cell> {
  strain = strains(game.heap)
  var cells = box_cells, rng = random.new(game.heap.grain_count())
  rng.shuffle(edit cells)
  cells.sort_with((a, b) => strain[a.index()] < strain[b.index()])
  cells
}

// Tries the next pebble at each target, from each stance in turn, and adds up the avalanches.
fn total_slide(game: Game, targets: [Cell]) -> Int {
  var total = 0
  for i, target in targets {
    var trial = copy game
    trial.play(Pebble { stance: Stance.all[i % 3], target })
    total += trial.avalanches[game.avalanches.size].cells
  }

  total
}

test "it's honest before each of the ten throws, for a player who follows it and one who doesn't" {
  set_time_limit(4m)
  is_following = each(true, false)
  puzzles = List.filled_by(6, i => Puzzle.numbered(i + 1))
  var games = puzzles.map(puzzle => puzzle.start)
  for turn in 0..10 {
    reddest = games.sum(game => total_slide(game, palest_first(game).reversed()[..12]))
    palest = games.sum(game => total_slide(game, palest_first(game)[..12]))

    // Six throws at the reddest sand use up the deep red, and what's left promises less.
    least_ratio = if is_following and turn >= 6 { 1.5 } else { 2.0 }
    expect F64(reddest) > least_ratio * F64(palest)
    for i, puzzle in puzzles {
      target = palest_first(games[i]).reversed()[0]
      games[i].play(if is_following { lob(target.x, target.y) } else { puzzle.solution[turn] })
    }
  }
}
