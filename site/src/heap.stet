// The sand, and the only ways in which it can move.
import ./grid { Cell, Step, columns, patch, rows }
import ./pebble { Pebble, dent_depth }

// A slope is measured in tenths of a grain for each cell's width, so a cell can stand ten grains
// above the one beside it.
pub const slope_limit = 100

// Where two ways down are equally steep, sand takes the earlier one.
const ways_down = [
  Step { x: 0, y: 1 },
  Step { x: 1, y: 0 },
  Step { x: -1, y: 0 },
  Step { x: 0, y: -1 },
  Step { x: 1, y: 1 },
  Step { x: -1, y: 1 },
  Step { x: 1, y: -1 },
  Step { x: -1, y: -1 },
]

// Some grains that went from one cell to another, or onto the lawn.
pub data Fall { from: Cell, to: Cell, grains: Int }

pub type Heap { stacks: List<Int>, pub readonly spilled: Int, pub readonly starting_count: Size }
  claim @stacks.size == columns * rows
  // No grain is ever made or lost.
  claim @stacks.sum() + @spilled == @starting_count
  // Nor can the books be balanced by a cell, or the lawn, that owes grains.
  claim @spilled >= 0 and every stack in @stacks { stack >= 0 }
  // Nor by grains in a corner of the grid that's outside the box, where no cell shows them.
  claim every index, stack in @stacks { stack == 0 or Cell.at_index(index).is_in_box() }

// `heights` has the grains for each cell of the grid. Only those in the box are used.
pub fn Heap.new(heights: [Size]) -> Heap {
  require heights.size == columns * rows
  claim result.spilled == 0
  claim every cell: Cell {
    if cell.is_in_box() { result.height(cell) == heights[cell.index()] }
  }

  stacks = List.filled_by(columns * rows, index => {
    if Cell.at_index(index).is_in_box() { Int(heights[index]) } else { 0 }
  })

  starting_count = stacks.sum()
  Heap { stacks, spilled: 0, starting_count }
}

pub fn Heap.grain_count(self) -> Int {
  // The grains on the heap are just those that the cells of the box show.
  claim result == range_list(0, columns * rows).sum(index => @height(Cell.at_index(index)))
  claim result + @spilled == @starting_count

  @stacks.sum()
}

// How many grains are stacked on a cell. The lawn is always clear, since it's below the box.
pub fn Heap.height(self, cell: Cell) -> Int {
  claim 0 <= result <= @starting_count

  if cell.is_in_box() { @stacks[cell.index()] } else { 0 }
}

// A corner's neighbor is about 10/7 as far off as a side's, so the same drop is less steep.
pub fn slope_per_grain(way: Step) -> Int {
  if way.x == 0 or way.y == 0 { 10 } else { 7 }
}

fn Heap.slope_along(self, cell: Cell, way: Step) -> Int {
  proved require cell.is_on_grid() and -1 <= way.x <= 1 and -1 <= way.y <= 1
  claim never panics

  neighbor = cell.plus(way)
  if neighbor.is_behind_fence() { return 0 }
  (@height(cell) - @height(neighbor)) * slope_per_grain(way)
}

fn Heap.steepest_way(self, cell: Cell) -> Step {
  proved require cell.is_on_grid()
  claim ways_down.has(result)
  claim every way in ways_down { @slope_along(cell, way) <= @slope_along(cell, result) }

  ways_down.max_by(way => @slope_along(cell, way)) else panic("there are eight ways down")
}

pub fn Heap.slope(self, cell: Cell) -> Int {
  require cell.is_on_grid()

  // The shading is drawn from this, so it has to pass the limit just where the sand gives way.
  claim if cell.is_in_box() { (result > slope_limit) == @exceeds_limit(cell) }

  @slope_along(cell, @steepest_way(cell))
}

// The limit as a player would put it, which the claims below hold the code to. A cell may stand 10
// grains above one that shares a side with it, and 14 above one that shares a corner.
pub spec fn Heap.exceeds_limit(self, cell: Cell) -> Bool {
  cell.is_in_box()
    and (@drop(cell, -1, 0) > 10
      or @drop(cell, 1, 0) > 10
      or @drop(cell, 0, -1) > 10
      or @drop(cell, 0, 1) > 10
      or @drop(cell, -1, -1) > 14
      or @drop(cell, 1, -1) > 14
      or @drop(cell, -1, 1) > 14
      or @drop(cell, 1, 1) > 14)
}

spec fn Heap.drop(self, cell: Cell, x: Int, y: Int) -> Int {
  if cell.y + y < 0 {
    0
  } else {
    @height(cell) - @height(Cell { x: cell.x + x, y: cell.y + y })
  }
}

fn Heap.is_too_steep(self, cell: Cell) -> Bool {
  claim result == @exceeds_limit(cell)

  cell.is_in_box() and ways_down.any(way => @slope_along(cell, way) > slope_limit)
}

// These falls are all that has changed since `before`, in every cell and on the lawn.
pub spec fn Heap.differs_by(self, falls: [Fall], before: Heap) -> Bool {
  @spilled == before.spilled + falls.sum(fall => if fall.to.is_in_box() { 0 } else { fall.grains })
    and every cell: Cell {
      if cell.is_in_box() {
        @height(cell) == before.height(cell) + falls.sum(fall => fall.gain(cell))
      }
    }
}

spec fn Fall.gain(self, cell: Cell) -> Int {
  (if @to == cell { @grains } else { 0 }) - (if @from == cell { @grains } else { 0 })
}

pub spec fn Fall.is_to_neighbor(self) -> Bool {
  @grains > 0 and @to != @from and is_beside(@to, @from) and @to.y >= 0
}

// Every grain that moves goes through here.
fn Heap.carry(edit self, fall: Fall) {
  proved require fall.from.is_in_box() and 0 <= fall.grains <= @height(fall.from)
  claim @differs_by([fall], old self)

  // Sand that's carried downhill, and not so much of it as to reverse the slope, loses energy.
  claim if 0 < fall.grains < old @height(fall.from) - old @height(fall.to) {
    @energy() < old @energy()
  }

  @stacks[fall.from.index()] -= fall.grains
  if fall.to.is_in_box() {
    @stacks[fall.to.index()] += fall.grains
  } else {
    @spilled += fall.grains
  }
}

// The pebble shoves a few grains forward and bounces away, so it adds nothing to the heap.
pub fn Heap.strike(edit self, pebble: Pebble) -> List<Fall> {
  claim @starting_count == old @starting_count

  // It takes at most three grains from each of the nine cells that it hits, and none from any
  // other.
  claim every cell: Cell {
    @height(cell) >= old @height(cell) - (if is_beside(cell, pebble.target) { 3 } else { 0 })
  }

  claim @differs_by(result, old self)
  claim is_shove(result, pebble, old self)

  var falls = List<Fall>()
  for done, step in patch {
    invariant @differs_by(falls, old self)

    // These are the running totals of the dent's depths.
    invariant falls.sum(fall => fall.grains) <= [0, 1, 3, 4, 6, 9, 11, 12, 14, 15][done]
    invariant if falls.is_empty() {
      identical(self, old self) and (done <= 4 or @height(pebble.target) == 0)
    }

    invariant every cell: Cell {
      spec place = 3 * (cell.y - pebble.target.y + 1) + cell.x - pebble.target.x + 1
      @height(cell)
        >= old @height(cell) - (if is_beside(cell, pebble.target) and place < done { 3 } else { 0 })
    }

    from = pebble.target.plus(step)
    grains = min(dent_depth(step), @height(from))
    if grains == 0 { continue }
    fall = Fall { from, to: pebble.landing(from), grains }
    @carry(fall)
    falls.push(fall)
  }

  falls
}

// Up to 15 grains go the way that the arrow points, and some do if the pebble lands on sand.
pub spec fn is_shove(falls: [Fall], pebble: Pebble, before: Heap) -> Bool {
  falls.sum(fall => fall.grains) <= 15
    and (before.height(pebble.target) == 0 or not falls.is_empty())
    and every fall in falls {
      1 <= fall.grains <= 3
        and is_beside(fall.from, pebble.target)
        and fall.to.x == fall.from.x + pebble.forward().x
        and fall.to.y == max(fall.from.y + pebble.forward().y, 0)
    }
}

spec fn is_beside(a: Cell, b: Cell) -> Bool { -1 <= a.x - b.x <= 1 and -1 <= a.y - b.y <= 1 }

// Sand that runs downhill loses energy, which is why every slide ends.
pub spec fn Heap.energy(self) -> Int { @stacks.sum(stack => stack * stack) }

// A cell that's too steep levels itself with the neighbor down its steepest side. That overshoots,
// which undercuts the cells above and overloads those below, and so a slide can spread.
fn Heap.shed(edit self, cell: Cell) -> Fall? {
  claim (result is not none) == old @exceeds_limit(cell)
  claim if result is none { identical(self, old self) } else { @height(cell) < old @height(cell) }
  claim if result is not none { @energy() < old @energy() }
  claim every other: Cell { other == cell or @height(other) >= old @height(other) }
  claim if result is some(fall) {
    @differs_by([fall], old self) and fall.from == cell and fall.is_to_neighbor()
  }

  if not @is_too_steep(cell) { return none }
  to = cell.plus(@steepest_way(cell))
  fall = Fall { from: cell, to, grains: (@height(cell) - @height(to)) / 2 }
  @carry(fall)
  fall
}

// A hint tries hundreds of throws, and each wave of each looks at every cell. This rules out nearly
// all of them quickly, and leaves the steep ones and the grid's edge to `is_too_steep`.
fn Heap.is_plainly_steady(self, index: Int) -> Bool {
  proved require 0 <= index < columns * rows
  claim if result { not @exceeds_limit(Cell.at_index(index)) }

  height = @stacks[index]
  if height <= 10 { return true }
  (behind, ahead) = (index - columns, index + columns)
  if behind <= 0 or ahead >= columns * rows - 1 { return false }
  if index % columns == 0 or index % columns == columns - 1 { return false }
  sides = min(min(@stacks[index - 1], @stacks[index + 1]), min(@stacks[behind], @stacks[ahead]))
  back_corners = min(@stacks[behind - 1], @stacks[behind + 1])
  front_corners = min(@stacks[ahead - 1], @stacks[ahead + 1])
  height - sides <= 10 and height - min(back_corners, front_corners) <= 14
}

fn Heap.steep_cells(self) -> List<Cell> {
  claim every cell: Cell { result.has(cell) == @exceeds_limit(cell) }

  var found = List<Cell>()
  for index in 0..columns * rows {
    invariant every cell: Cell {
      found.has(cell) == (@exceeds_limit(cell) and cell.index() < index)
    }

    if @is_plainly_steady(index) { continue }
    cell = Cell.at_index(index)
    if @is_too_steep(cell) { found.push(cell) }
  }

  found
}

pub spec fn Heap.is_at_rest(self) -> Bool {
  every cell: Cell { not @exceeds_limit(cell) }
}

// Moves a slide on by one wave, in which each cell that's too steep sheds once.
pub fn Heap.slide(edit self) -> List<Fall> {
  claim @starting_count == old @starting_count

  // A cell sheds sand only when its slope exceeds the limit.
  claim every cell: Cell {
    if @height(cell) < old @height(cell) { old @exceeds_limit(cell) }
  }

  // That goes too for one that gains as much as it sheds. Its sand lands next to it, on this side
  // of the fence.
  claim @differs_by(result, old self)
  claim every fall in result { old @exceeds_limit(fall.from) and fall.is_to_neighbor() }

  // A slide neither starts by itself nor stops early.
  claim result.is_empty() == old @is_at_rest()
  claim if result.is_empty() { identical(self, old self) } else { @energy() < old @energy() }

  var falls = List<Fall>()
  steep_cells = @steep_cells()
  for done, cell in steep_cells {
    invariant @differs_by(falls, old self)
    invariant falls.is_empty() == (done == 0)
    invariant if done == 0 { identical(self, old self) } else { @energy() < old @energy() }

    if @shed(cell) is some(fall) { falls.push(fall) }
  }

  falls
}

// Plays a slide out to its end.
pub fn Heap.settle(edit self) {
  claim terminates
  claim @is_at_rest()
  claim @starting_count == old @starting_count
  claim if old @is_at_rest() { identical(self, old self) }

  loop {
    decreases @energy()

    if @slide().is_empty() { return }
  }
}
