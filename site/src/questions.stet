// Asking about a toy, and waiting for the search to find its hint.
import browser
import worker
import ./hint_search { best_hint_after }
import ./session

// What has become of a question, unless it was answered with a hint.
pub type Question = looking(toy: Int) | no_throw(toy: Int) | could_not_look

pub var latest: Question? = none

pub fn can_ask(toy: Int) -> Bool { session.round.can_ask(toy) }

pub fn has_paid_for(toy: Int) -> Bool { session.round.paid_for(toy) is not none }

pub fn ask(toy: Int) {
  if not can_ask(toy) or @latest == :looking(toy) { return }
  if has_paid_for(toy) { session.make(:show_again(toy)) } else { look(toy) }
}

action look(toy: Int) {
  restart if running

  @latest = :looking(toy)
  (heap_number, throws) = (session.round.puzzle.number, session.round.throws)
  match await worker.run(() => best_hint_after(heap_number, throws, toy)) {
    some(some(found)) => session.make(:spend(found))
    some(none) => @latest = :no_throw(toy)
    none => @latest = :could_not_look
  }
}

// The session calls this before each move and each new round, so no answer is ever for sand that
// has gone.
pub fn drop() {
  look.stop()
  @latest = none
}

// A page may run on for a moment after it's been left, and mustn't spend a hint then.
task follow_leaving {
  loop {
    _ = await window.next_pagehide()
    drop()
  }
}
