// A throw, and which way it shoves the sand.
import ./grid { Cell, Step }

// The places on the lawn where the child can stand.
pub table Stance | label: Str | x: Int | y: Int {
  left           | "Left"     | -25    | 27
  middle         | "Middle"   | 0      | 37
  right          | "Right"    | 25     | 27
}

pub data Pebble { stance: Stance, target: Cell } where target.is_in_box()

const shove_distance = 3

// The step that carries on along the pebble's line of flight.
pub fn Pebble.forward(self) -> Step {
  claim max(result.x.abs(), result.y.abs()) == shove_distance
  claim result.x * (@target.x - @stance.x) >= 0 and result.y <= 0

  (across, along) = (@target.x - @stance.x, @target.y - @stance.y)
  length = max(across.abs(), along.abs())
  Step { x: shortened(across, length), y: shortened(along, length) }
}

// Scales one part of a flight down to the length of a shove, to the nearest whole cell.
fn shortened(part: Int, length: Int) -> Int {
  cells = (2 * shove_distance * part.abs() + length) / (2 * length)
  if part < 0 { -cells } else { cells }
}

// Where the grains that are shoved off a cell land. Those that hit the fence drop at its foot.
pub fn Pebble.landing(self, from: Cell) -> Cell {
  ahead = from.plus(@forward())
  Cell { x: ahead.x, y: max(ahead.y, 0) }
}

// The cells at the tail and the tip of the arrow that shows which way the grains will go.
pub fn Pebble.arrow(self) -> (Cell, Cell) {
  // An arrow with no length would point nowhere.
  claim result.0 != result.1

  // Grains at the foot of the fence can go no farther back, so there it follows the next row's.
  tail = Cell { x: @target.x, y: max(@target.y, 1) }
  (tail, @landing(tail))
}

// How many grains a pebble digs out, at a step from where it lands.
pub fn dent_depth(step: Step) -> Int { 3 - step.x.abs() - step.y.abs() }
