// The button that takes a throw back.
import ./session
import ./stray_presses

pub view TakeBackButton() {
  <div class="take-back">
    <button
      aria-describedby="take-back-state"
      disabled={not session.can_take_back}
      on.click={if not stray_presses.repeats_dialog_press(event) { session.take_back() }}
    >
      "Take back"
    </button>
    <small id="take-back-state" class="muted">
      if session.has_taken_back { "Used" } else { "Not used" }
    </small>
  </div>
}
