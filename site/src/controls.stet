// The buttons around the picture.
import icons { Icon }
import ./pebble { Stance }
import ./session

pub view StancePicker() {
  <div class="row">
    <span id="throw-from" class="muted">"Throw from"</span>
    <div class="segmented" role="group" aria-labelledby="throw-from">
      for stance in Stance.all {
        <button aria-pressed={session.stance == stance} on.click={session.stand_at(stance)}>
          {stance.label}
        </button>
      }
    </div>
  </div>
}

pub view Toolbar() {
  <div class="row">
    <button class="ghost" disabled={session.pebbles_thrown == 0} on.click={session.start_over()}>
      <Icon name={icons.rotate_ccw}/>
      "Start over"
    </button>
  </div>
}
