// A game of ten throws at one heap.
import ./avalanche { Avalanche }
import ./grid { Cell }
import ./heap { Fall, Heap, is_shove }
import ./pebble { Pebble }
import ./toy { Kind, Toy }

pub const throws_per_game = 10

// A slide that's under way, with what it takes to tell afterward what it did.
type Slide { shed_cells: Set<Cell> = Set(), spilled_before: Size, clear_before: List<Kind> }

pub type Game {
  pub readonly heap: Heap,
  pub readonly toys: List<Toy>,
  pub readonly avalanches: List<Avalanche> = [],
  slide: Slide? = none,
}
  claim @avalanches.size + (if @slide is none { 0 } else { 1 }) <= throws_per_game
  claim every i, avalanche in @avalanches { avalanche.throw_number == i + 1 }
  // Between throws, and at the end, no cell is left too steep.
  claim if @slide is none { @heap.is_at_rest() }

pub fn Game.new(take heap: Heap, take toys: List<Toy>) -> Game {
  claim result.heap.starting_count == old heap.starting_count
  claim if old heap.is_at_rest() { identical(result.heap, old heap) }
  claim result.toys == old toys
  claim result.avalanches.is_empty() and not result.is_sliding()

  heap.settle()
  Game { heap, toys }
}

pub fn Game.is_sliding(self) -> Bool { @slide is not none }

pub fn Game.is_over(self) -> Bool {
  claim result == (@throws_taken() == 10 and not @is_sliding())

  @avalanches.size == throws_per_game
}

pub fn Game.can_throw(self) -> Bool {
  claim result == (@throws_taken() < 10 and not @is_sliding())

  not @is_sliding() and not @is_over()
}

pub fn Game.is_last_pebble(self) -> Bool { @avalanches.size == throws_per_game - 1 }

// The claims below show that this goes up by one when a pebble lands, and at no other time.
pub spec fn Game.throws_taken(self) -> Int {
  @avalanches.size + (if @is_sliding() { 1 } else { 0 })
}

// The different cells that have given way since the pebble landed.
pub spec fn Game.shed_cells(self) -> Set<Cell> { @slide?.shed_cells else Set() }

// Lands a pebble, and returns the grains that it shoved. `advance` plays out what follows.
pub fn Game.throw(edit self, pebble: Pebble) -> List<Fall> {
  claim never panics
  claim if old @can_throw() { @is_sliding() } else { identical(self, old self) }
  claim @heap.starting_count == old @heap.starting_count
  claim @toys == old @toys
  claim @heap.differs_by(result, old @heap)
  claim if old @can_throw() { is_shove(result, pebble, old @heap) }

  // A throw counts once, and its avalanche starts from nothing.
  claim @avalanches == old @avalanches
  claim if old @can_throw() {
    @throws_taken() == old @throws_taken() + 1 and @shed_cells().size == 0
  }

  if not @can_throw() { return [] }
  @slide = Slide { spilled_before: @heap.spilled, clear_before: @clear_kinds() }
  @heap.strike(pebble)
}

// Moves the slide on by one wave, and returns the grains that fell.
pub fn Game.advance(edit self) -> List<Fall> {
  claim terminates
  claim never panics
  claim if not old @is_sliding() { identical(self, old self) }

  // Each call either ends the slide or uses up some of the heap's energy, so it can't stall.
  claim if @is_sliding() { 0 <= @heap.energy() < old @heap.energy() }
  claim @is_sliding() == not result.is_empty()

  // A cell sheds sand only when its slope exceeds the limit.
  claim @heap.differs_by(result, old @heap)
  claim every fall in result { old @heap.exceeds_limit(fall.from) and fall.is_to_neighbor() }
  claim every cell: Cell {
    if @heap.height(cell) < old @heap.height(cell) { old @heap.exceeds_limit(cell) }
  }

  claim @heap.starting_count == old @heap.starting_count

  // The toys stay as they are until the slide ends. Then each settles, and none comes or goes.
  claim if @is_sliding() { @toys == old @toys }
  claim @toys.size == old @toys.size
  claim if old @is_sliding() and not @is_sliding() {
    every i, toy in @toys { toy.has_settled_from((old @toys)[i], @heap) }
  }

  // Only the sand can free a toy.
  claim every i, toy in @toys {
    toy.has_no_sand_above(@heap) == (old @toys)[i].has_no_sand_above(@heap)
  }

  // The earlier avalanches are kept. One is added as the slide ends, whose size is the number of
  // different cells that gave way.
  claim @throws_taken() == old @throws_taken()
  claim @avalanches[..old @avalanches.size] == old @avalanches
  claim if @is_sliding() {
    every cell: Cell {
      @shed_cells().has(cell)
        == (old @shed_cells().has(cell) or result.any(fall => fall.from == cell))
    }
  }

  claim if old @is_sliding() and not @is_sliding() {
    @avalanches.last()?.cells == old @shed_cells().size
  }

  edit slide = @slide else return []
  falls = @heap.slide()
  for fall in falls { slide.shed_cells.add(fall.from) }
  if falls.is_empty() { @end_slide() }
  falls
}

// A whole throw, by the same calls that the page spreads over many frames.
pub fn Game.play(edit self, pebble: Pebble) {
  // Every slide ends, and not by a panic.
  claim terminates
  claim never panics
  claim not @is_sliding()
  claim if old @can_throw() { @avalanches.size == old @avalanches.size + 1 }

  // The avalanche says truly what this throw spilled, uncovered and buried.
  claim if old @can_throw() { @reports_change_from(old self) }

  // So a throw that's tried for a hint does just what it will on the page.
  claim identical(after_throw(old self, pebble), some(self))
  claim @toys.size == old @toys.size

  _ = @throw(pebble)
  while @is_sliding() {
    decreases if @is_sliding() { @heap.energy() + 1 } else { 0 }
    invariant identical(after_throw(old self, pebble), at_rest(self))
    invariant @toys.size == old @toys.size
    invariant if old @can_throw() { @throws_taken() == old @throws_taken() + 1 }
    invariant if old @can_throw() and @slide is some(slide) {
      slide.spilled_before == old @heap.spilled
        and every kind: Kind { slide.clear_before.has(kind) == old @has_clear(kind) }
    }

    invariant if old @can_throw() and @slide is none { @reports_change_from(old self) }

    _ = @advance()
  }
}

spec fn Game.reports_change_from(self, before: Game) -> Bool {
  avalanche = @avalanches.last() else return false
  avalanche.spilled == @heap.spilled - before.heap.spilled and every kind: Kind {
    avalanche.uncovered.has(kind) == (@has_clear(kind) and not before.has_clear(kind))
      and avalanche.buried.has(kind) == (before.has_clear(kind) and not @has_clear(kind))
  }
}

spec fn Game.has_clear(self, kind: Kind) -> Bool {
  any toy in @toys { toy.kind == kind and toy.has_no_sand_above(@heap) }
}

fn Game.end_slide(edit self) {
  proved require @is_sliding() and @heap.is_at_rest()

  slide = @slide else panic("a slide is under way")
  clear = @clear_kinds()
  avalanche = Avalanche {
    throw_number: @avalanches.size + 1,
    cells: slide.shed_cells.size,
    spilled: @heap.spilled - slide.spilled_before,
    uncovered: clear.filter(kind => not slide.clear_before.has(kind)),
    buried: slide.clear_before.filter(kind => not clear.has(kind)),
  }

  @toys = @toys.map(toy => toy.settled(@heap))
  @slide = none
  @avalanches.push(avalanche)
}

pub fn Game.clear_toys(self) -> List<Toy> { @toys.filter(toy => toy.is_clear(@heap)) }

fn Game.clear_kinds(self) -> List<Kind> {
  claim every kind: Kind { result.has(kind) == @has_clear(kind) }

  @clear_toys().map(toy => toy.kind)
}

pub fn Game.rescued(self) -> List<Toy> {
  // A toy counts if, and only if, every cell above it is clear after the tenth throw.
  claim every toy: Toy {
    result.has(toy) == (@avalanches.size == 10 and @toys.has(toy) and toy.has_no_sand_above(@heap))
  }

  // None is counted twice.
  claim if @avalanches.size == 10 { result == @toys.filter(toy => toy.has_no_sand_above(@heap)) }

  // None is counted while there's sand that could still fall on it.
  claim result.is_empty() or @heap.is_at_rest()

  if @is_over() { @clear_toys() } else { [] }
}

// These four are for the claims. To a proof, they give none only if a call runs out of memory.
pub spec fn after_throw(game: Game, pebble: Pebble) -> Game? { at_rest(try struck(game, pebble)) }

pub spec fn at_rest(game: Game) -> Game? {
  decreases if game.is_sliding() { game.heap.energy() + 1 } else { 0 }

  if game.is_sliding() { at_rest(try advanced(game)) } else { game }
}

fn struck(take game: Game, pebble: Pebble) -> Game? {
  _ = game.throw(pebble)
  game
}

fn advanced(take game: Game) -> Game? {
  claim if result is some(next) and next.is_sliding() {
    0 <= next.heap.energy() < old game.heap.energy()
  }

  _ = game.advance()
  game
}
