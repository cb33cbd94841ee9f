// The buttons around the picture.
import icons { Icon }
import ./address
import ./aim
import ./help { Help }
import ./kept_scores
import ./pebble { Stance }
import ./session
import ./sounds

pub view StancePicker() {
  <div class="row">
    <span id="throw-from" class="muted">"Throw from"</span>
    <div class="segmented" role="group" aria-labelledby="throw-from">
      for stance in Stance.all {
        <button aria-pressed={aim.stance == stance} on.click={aim.stand_at(stance)}>
          {stance.label}
        </button>
      }
    </div>
  </div>
}

pub view Toolbar() {
  <div class="row toolbar">
    <HeapPicker/>
    <button
      class="ghost"
      disabled={
        session.pebbles_thrown == 0 and session.hints_used == 0 and not session.has_taken_back
      }
      on.click={session.start_over()}
    >
      <Icon name={icons.rotate_ccw}/>
      "Start over"
    </button>
    <SoundSwitch/>
    <Help/>
  </div>
}

view HeapPicker() {
  <button
    class="ghost icon"
    aria-label="Go to the previous heap"
    disabled={address.heap_number == 1}
    on.click={address.page_back()}
  >
    <Icon name={icons.chevron_left}/>
  </button>
  <div class="heap-name">
    <b>"Heap {address.heap_number}"</b>
    if kept_scores.best is some(best) {
      <small class="muted">"Best: {best.with_noun("toy", "toys")}"</small>
    }
    if kept_scores.best_with_hints is some(best) {
      <small class="muted">"With hints: {best.with_noun("toy", "toys")}"</small>
    }
  </div>
  <button class="ghost icon" aria-label="Go to the next heap" on.click={address.page_forward()}>
    <Icon name={icons.chevron_right}/>
  </button>
}

view SoundSwitch() {
  live label = if sounds.is_muted { "Turn sound on" } else { "Turn sound off" }

  <button class="ghost icon" aria-label={@label} data-tip={@label} on.click={sounds.toggle()}>
    <Icon name={if sounds.is_muted { icons.volume_x } else { icons.volume_2 }}/>
  </button>
}
