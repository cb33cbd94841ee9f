// The round that's on the page. No other file can change it, except by beginning another, making a
// move, or playing out a throw.
import browser
import ./address
import ./aim
import ./animation
import ./heap { Fall }
import ./hint { Hint }
import ./kept_games
import ./pebble { Pebble }
import ./puzzle { Puzzle }
import ./questions
import ./round { Round }
import ./sounds

// What can be done to a round while its sand is at rest.
pub type Move = throw(Pebble) | take_back | spend(Hint) | show_again(toy: Int)

pub live puzzle = Puzzle.numbered(address.heap_number)
pub var round = Round(@puzzle)
pub live game = @round.game

// The game as it was when the sand last stopped.
pub var rested = @game

pub live is_demo = @round.is_demo
pub live can_throw = @round.can_throw()
pub live is_busy = @round.is_busy()
pub live pebbles_thrown = @round.throws.size
pub live hint = @round.showing
pub live hints_used = @round.hints_used()
pub live hints_left = @round.hints_left()
pub live can_take_back = @round.can_take_back()
pub live has_taken_back = @round.taken_back is not none
pub live has_just_taken_back = @round.just_taken_back() is not none

task follow_address {
  restart on address.heap_number

  resume()
}

// After a visit to another page, Back may thaw this one without loading it again.
task follow_thaws {
  loop {
    shown = await window.next_pageshow()
    if shown.persisted { resume() }
  }
}

// Opens the heap as it was left, without showing or sounding its throws again.
fn resume() {
  (kept, falls) = kept_games.reopen(@puzzle) else (Round(@puzzle), [])
  begin(kept, falls: falls)
  last_thrown = @round.just_taken_back() else @round.throws.last()
  if last_thrown is some(pebble) { aim.stand_at(pebble.stance) }
  kept_games.record_if_over(@round)
}

pub fn start_over() {
  kept_games.forget(@puzzle.number)
  play_again()
}

// This follows the results or the demonstration, and leaves alone a game that another tab has kept.
pub fn play_again() { begin(Round(@puzzle)) }

// `falls` are all the grains that have moved in the round so far.
pub fn begin(take next: Round, falls: [Fall] = []) {
  questions.drop()
  @round = next
  aim.clear()
  show_at_rest(falls)
}

// Every move goes through here, so none can leave a question open, or go unkept. The round has to
// allow it.
pub fn make(move: Move) {
  questions.drop()
  match move {
    :throw(pebble) => {
      sounds.prepare()
      @round.release(pebble)
      animation.launch(pebble)
    }

    :take_back => show_at_rest(@round.take_back())
    :spend(hint) => if not @round.spend(hint) { panic("the hint was found for this position") }
    :show_again(toy) => if not @round.show_again(toy) { panic("the hint has been paid for") }
  }

  if @is_demo { return }
  if move is :show_again(_) { kept_games.keep_showing(@round) } else { kept_games.keep(@round) }
}

fn show_at_rest(falls: [Fall]) {
  @rested = @game
  animation.reset(falls)
}

// The animation calls this and `advance` as they fall due. Each returns the grains that moved.
pub fn land() -> List<Fall> { @round.land() }

pub fn advance() -> List<Fall> {
  falls = @round.advance()
  if not @game.is_sliding() {
    @rested = @game
    kept_games.record_if_over(@round)
  }

  falls
}
