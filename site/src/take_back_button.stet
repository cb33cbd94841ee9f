// The button that takes a throw back.
import ./session
import ./stray_presses

pub view TakeBackButton() {
  fn take_back(event: PointerEvent) {
    if stray_presses.repeats_dialog_press(event) { return }
    if session.can_take_back { session.make(:take_back) }
  }

  <div class="take-back">
    <button
      aria-describedby="take-back-state"
      disabled={not session.can_take_back}
      on.click={take_back(event)}
    >
      "Take back"
    </button>
    <small id="take-back-state" class="muted">
      if session.has_taken_back { "Used" } else { "Not used" }
    </small>
  </div>
}
