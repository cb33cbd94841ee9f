// The clock that plays a throw out, from the pebble's flight to the last of the dust, with its
// sounds.
import ./dust { Dust }
import ./flight { Flight }
import ./heap { Fall }
import ./pebble { Pebble }
import ./session
import ./sounds

// A slide starts slowly enough to follow, and speeds up so that the longest take only a few
// seconds.
const first_waves_per_second = 16.0
const wave_acceleration = 34.0

pub var airborne: Flight? = none
pub var bounce: Flight? = none
pub var dust = Dust()

var slide_seconds = 0.0
var waves_due = 0.0

pub fn launch(pebble: Pebble) { @airborne = Flight { pebble } }

// Stops whatever is moving. `falls` are all the grains that have moved in the game, of which only
// the spilled piles show.
pub fn reset(falls: [Fall]) {
  @airborne = none
  @bounce = none
  @dust = Dust()
  for fall in falls { @dust.pile(fall) }
}

task animate {
  run while session.is_busy or @bounce is not none or not @dust.is_still()

  var last_frame = await Window.next_frame()
  loop {
    now = await Window.next_frame()

    // A hidden tab gets no frames, so a long gap counts as a short one.
    seconds = min(now - last_frame, 250.0) / 1000.0
    last_frame = now
    @dust.drift(seconds)
    @bounce = @bounce?.after(seconds)
    if session.game.is_sliding() { slide(seconds) } else { fly(seconds) }
  }
}

fn fly(seconds: F64) {
  flying = @airborne else return
  @airborne = flying.after(seconds)
  if @airborne is none { land(flying.pebble) }
}

fn land(pebble: Pebble) {
  @bounce = Flight { pebble }
  @slide_seconds = 0.0
  @waves_due = 0.0
  shoved = session.land()
  @dust.splash(session.game.heap, shoved)
  sounds.thud()
}

fn slide(seconds: F64) {
  @slide_seconds += seconds
  @waves_due += (first_waves_per_second + wave_acceleration * @slide_seconds) * seconds
  while @waves_due >= 1.0 and session.game.is_sliding() {
    @waves_due -= 1.0
    falls = session.advance()
    @dust.tumble(session.game.heap, falls)
    sounds.hiss(falls.size)
  }

  if not session.game.is_sliding() { sound_the_news() }
}

fn sound_the_news() {
  avalanche = session.game.avalanches.last() else panic("a slide has just ended")
  if not avalanche.uncovered.is_empty() { sounds.cheer() }
  if not avalanche.buried.is_empty() { sounds.groan() }
}
