// The buttons around the picture.
import ./pebble { Stance }
import ./session

pub view StancePicker() {
  <div class="row">
    <span id="throw-from" class="muted">"Throw from"</span>
    <div class="segmented" role="group" aria-labelledby="throw-from">
      for stance in Stance.all {
        <button aria-pressed={session.stance == stance} on.click={session.stand_at(stance)}>
          {stance.label}
        </button>
      }
    </div>
  </div>
}
