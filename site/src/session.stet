// The game that's on the page, and its clock.
import ./flight { Flight, flight_seconds }
import ./grid { Cell }
import ./pebble { Pebble, Stance }
import ./puzzle { Puzzle }

// A slide starts slowly enough to follow, and speeds up so that the longest take only a few
// seconds.
const first_waves_per_second = 16.0
const wave_acceleration = 34.0

pub var game = Puzzle.numbered(1).start
pub var stance = Stance.middle
pub var aim: Cell? = none
pub var airborne: Flight? = none

var slide_seconds = 0.0
var waves_due = 0.0

pub live can_throw = @airborne is none and @game.can_throw()
pub live is_busy = @airborne is not none or @game.is_sliding()
pub live pebbles_thrown = @game.avalanches.size + (if @is_busy { 1 } else { 0 })

// The pebble that a throw would send now.
pub live aimed: Pebble? = if @can_throw {
  @aim.map(target => Pebble { stance: @stance, target })
} else {
  none
}

pub fn stand_at(place: Stance) { @stance = place }

pub fn aim_at(cell: Cell?) { @aim = cell }

pub fn throw() {
  pebble = @aimed else return
  @airborne = Flight { pebble }
}

task animate {
  run while @is_busy

  var last_frame = await Window.next_frame()
  loop {
    now = await Window.next_frame()

    // A hidden tab gets no frames, so a long gap counts as a short one.
    seconds = min(now - last_frame, 250.0) / 1000.0
    last_frame = now
    if @game.is_sliding() { slide(seconds) } else { fly(seconds) }
  }
}

fn fly(seconds: F64) {
  Flight { pebble, progress } = @airborne else return
  next = progress + seconds / flight_seconds
  if next < 1.0 { @airborne = Flight { pebble, progress: next } } else { land(pebble) }
}

fn land(pebble: Pebble) {
  @airborne = none
  @slide_seconds = 0.0
  @waves_due = 0.0
  _ = @game.throw(pebble)
}

fn slide(seconds: F64) {
  @slide_seconds += seconds
  @waves_due += (first_waves_per_second + wave_acceleration * @slide_seconds) * seconds
  while @waves_due >= 1.0 and @game.is_sliding() {
    @waves_due -= 1.0
    _ = @game.advance()
  }
}
