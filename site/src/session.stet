// The game that's on the page, and its clock.
import browser
import worker
import ./address
import ./camera { Point }
import ./dust { Dust }
import ./flight { Flight }
import ./grid { Cell }
import ./heap { Fall }
import ./hint { Hint }
import ./hint_search { best_hint_after }
import ./kept_games
import ./kept_scores
import ./pebble { Pebble, Stance }
import ./puzzle { Puzzle }
import ./round { Round }
import ./sounds

// A slide starts slowly enough to follow, and speeds up so that the longest take only a few
// seconds.
const first_waves_per_second = 16.0
const wave_acceleration = 34.0

// A pointer is kept as a place in the picture and not as a cell, since the sand can slide from
// under it while it's still.
pub type Aim = pointer(Point) | cell(Cell)

// What has become of the last question about a toy, unless it was answered with a hint.
pub type Question = looking(toy: Int) | no_throw(toy: Int) | could_not_look

// What can be done to a round while its sand is at rest.
pub type Move = throw(Pebble) | take_back | spend(Hint) | show_again(toy: Int)

live puzzle = Puzzle.numbered(address.heap_number)
var round = Round(@puzzle)
pub live game = @round.game
pub live is_demo = @round.is_demo

// The game as it was when the sand last stopped.
pub var rested = @game

pub var stance = Stance.middle
var aim: Aim? = none
pub var airborne: Flight? = none
pub var bounce: Flight? = none
pub var dust = Dust()
pub var question: Question? = none

var slide_seconds = 0.0
var waves_due = 0.0

pub live can_throw = @round.can_throw()
pub live is_busy = @round.is_busy()
pub live pebbles_thrown = @round.throws.size
pub live hint = @round.showing
pub live hints_used = @round.hints_used()
pub live hints_left = @round.hints_left()
pub live can_take_back = @round.can_take_back()
pub live has_taken_back = @round.taken_back is not none
pub live has_just_taken_back = @round.just_taken_back() is not none

pub live is_aimed_at_cell = @aim is some(:cell(_))

pub live target: Cell? = match @aim {
  some(:pointer(point)) => camera.cell_at(@game.heap, point)
  some(:cell(cell)) => cell
  none => none
}

// The pebble that a throw would send now.
pub live aimed: Pebble? = if @can_throw {
  @target.map(target => Pebble { stance: @stance, target })
} else {
  none
}

task follow_address {
  restart on address.heap_number

  resume()
}

// After a visit to another page, Back may thaw this one without loading it again.
task follow_thaws {
  loop {
    shown = await window.next_pageshow()
    if shown.persisted { resume() }
  }
}

// A page may run on for a moment after it's been left, and mustn't spend a hint then.
task follow_leaving {
  loop {
    _ = await window.next_pagehide()
    drop_question()
  }
}

// Opens the heap as it was left, without showing or sounding its throws again.
fn resume() {
  (kept, falls) = kept_games.reopen(@puzzle) else (Round(@puzzle), [])
  begin(kept, falls: falls)
  last_thrown = @round.just_taken_back() else @round.throws.last()
  if last_thrown is some(pebble) { @stance = pebble.stance }
  record_if_over()
}

pub fn start_over() {
  kept_games.forget(@puzzle.number)
  play_again()
}

// This follows the results or the demonstration, and leaves alone a game that another tab has kept.
pub fn play_again() { begin(Round(@puzzle)) }

fn begin(take next: Round, falls: [Fall] = []) {
  drop_question()
  @round = next
  @aim = none
  show_at_rest(falls)
}

// `falls` are all the grains that have moved in the game, of which only the spilled piles show.
fn show_at_rest(falls: [Fall]) {
  @rested = @game
  @airborne = none
  @bounce = none
  @dust = Dust()
  for fall in falls { @dust.pile(fall) }
}

pub fn stand_at(place: Stance) {
  if not @is_demo { @stance = place }
}

pub fn aim_at(place: Aim?) {
  if not @is_demo { @aim = place }
}

// Every move goes through here, so none can leave a question open, or go unkept. The round has to
// allow it.
pub fn make(move: Move) {
  drop_question()
  match move {
    :throw(pebble) => {
      sounds.prepare()
      @round.release(pebble)
      @airborne = Flight { pebble }
    }

    :take_back => show_at_rest(@round.take_back())
    :spend(hint) => if not @round.spend(hint) { panic("the hint was found for this position") }
    :show_again(toy) => if not @round.show_again(toy) { panic("the hint has been paid for") }
  }

  if @is_demo { return }
  if move is :show_again(_) { kept_games.keep_showing(@round) } else { kept_games.keep(@round) }
}

pub fn throw() {
  if not @is_demo and @aimed is some(pebble) { make(:throw(pebble)) }
}

pub fn throw_hint() {
  pebble = @hint?.pebble else return
  @stance = pebble.stance
  make(:throw(pebble))
}

pub fn take_back() {
  if @can_take_back { make(:take_back) }
}

pub fn can_ask(toy: Int) -> Bool { @round.can_ask(toy) }

pub fn has_paid_for(toy: Int) -> Bool { @round.paid_for(toy) is not none }

pub fn ask(toy: Int) {
  if not can_ask(toy) or @question == :looking(toy) { return }
  if has_paid_for(toy) { make(:show_again(toy)) } else { look(toy) }
}

action look(toy: Int) {
  restart if running

  @question = :looking(toy)
  (heap_number, throws) = (@round.puzzle.number, @round.throws)
  match await worker.run(() => best_hint_after(heap_number, throws, toy)) {
    some(some(found)) => make(:spend(found))
    some(none) => @question = :no_throw(toy)
    none => @question = :could_not_look
  }
}

fn drop_question() {
  look.stop()
  @question = none
}

pub fn start_demo() {
  // Its throws come later, with no click of their own.
  sounds.prepare()
  begin(Round(@puzzle, is_demo: true))
}

task play_solution {
  run while @is_demo

  for pebble in copy @puzzle.solution {
    @stance = pebble.stance
    @aim = :cell(pebble.target)
    await sleep(900ms)
    make(:throw(pebble))
    await until not @is_busy
  }
}

task animate {
  run while @is_busy or @bounce is not none or not @dust.is_still()

  var last_frame = await Window.next_frame()
  loop {
    now = await Window.next_frame()

    // A hidden tab gets no frames, so a long gap counts as a short one.
    seconds = min(now - last_frame, 250.0) / 1000.0
    last_frame = now
    @dust.drift(seconds)
    @bounce = @bounce?.after(seconds)
    if @game.is_sliding() { slide(seconds) } else { fly(seconds) }
  }
}

fn fly(seconds: F64) {
  flying = @airborne else return
  @airborne = flying.after(seconds)
  if @airborne is none { land(flying.pebble) }
}

fn land(pebble: Pebble) {
  @bounce = Flight { pebble }
  @slide_seconds = 0.0
  @waves_due = 0.0
  shoved = @round.land()
  @dust.splash(@game.heap, shoved)
  sounds.thud()
}

fn slide(seconds: F64) {
  @slide_seconds += seconds
  @waves_due += (first_waves_per_second + wave_acceleration * @slide_seconds) * seconds
  while @waves_due >= 1.0 and @game.is_sliding() {
    @waves_due -= 1.0
    falls = @round.advance()
    @dust.tumble(@game.heap, falls)
    sounds.hiss(falls.size)
  }

  if not @game.is_sliding() { come_to_rest() }
}

fn come_to_rest() {
  @rested = @game
  avalanche = @game.avalanches.last() else panic("a slide has just ended")
  if not avalanche.uncovered.is_empty() { sounds.cheer() }
  if not avalanche.buried.is_empty() { sounds.groan() }
  record_if_over()
}

fn record_if_over() {
  if not @game.is_over() or @is_demo { return }
  if kept_scores.record(@round) { kept_games.forget_own(@round) }
}
