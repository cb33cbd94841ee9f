// Where the child stands and what they aim at.
import ./camera { Point }
import ./grid { Cell }
import ./pebble { Pebble, Stance }
import ./session

// A pointer is kept as a place in the picture and not as a cell, since the sand can slide from
// under it while it's still.
pub type Aim = pointer(Point) | cell(Cell)

pub var stance = Stance.middle
var current: Aim? = none

pub live is_at_cell = @current is some(:cell(_))

pub live target: Cell? = match @current {
  some(:pointer(point)) => camera.cell_at(session.game.heap, point)
  some(:cell(cell)) => cell
  none => none
}

// The pebble that a throw would send now.
pub live next_throw: Pebble? = if session.can_throw {
  @target.map(target => Pebble { stance: @stance, target })
} else {
  none
}

// This and the next two are the player's, so they do nothing during the demonstration.
pub fn stand_at(place: Stance) {
  if not session.is_demo { @stance = place }
}

pub fn point_at(place: Aim?) {
  if not session.is_demo { @current = place }
}

pub fn throw() {
  if not session.is_demo and @next_throw is some(pebble) { session.make(:throw(pebble)) }
}

// This is how the demonstration aims.
pub fn line_up(pebble: Pebble) {
  @stance = pebble.stance
  @current = :cell(pebble.target)
}

pub fn clear() { @current = none }
