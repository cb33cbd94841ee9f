// Two guards against a press that lands on something that it wasn't meant for. One is for a dialog
// that has just closed, and the other for a dialog that has just opened.
import browser
import page { Rect }

// Two presses that are this close make a double click or a double tap.
const double_press_ms = 500.0
const double_press_pixels = 30.0

// The last press on a dialog or beside it. If that closed the dialog, the second half of a double
// click lands on the sand or the button that was behind it, and isn't meant as a throw or a hint.
var dialog_press: PointerEvent? = none

// Each dialog has to call this, since its presses don't bubble out to the page.
pub fn note_dialog_press(event: PointerEvent) { @dialog_press = event }

// Whatever makes a move when it's pressed has to ask this first.
pub fn repeats_dialog_press(event: PointerEvent) -> Bool {
  first = @dialog_press else return false
  distance = (event.client_x - first.client_x).hypot(event.client_y - first.client_y)
  event.time_stamp - first.time_stamp <= double_press_ms and distance <= double_press_pixels
}

// A press that was meant for a dialog's `button` could land on anything in the dialog, or on its
// backdrop. So for a second after it opens, this stops such a press at the window, before any of
// them hears it. It draws nothing.
pub view IgnoreLatePresses(button: Str, is_open: Bool) {
  // During that second, this is where the button was.
  var button_place: Rect? = none

  // Whether the latest press began there and then. If so it does nothing, whenever it ends.
  var is_late_press = false

  task listen {
    run while is_open

    @button_place = page.rect(button)
    window.on_pointerdown(press => check_press(press), capture: true)
    window.on_click(click => check_click(click), capture: true)
    await sleep(1s)
    @button_place = none
    await until not is_open
  }

  fn check_press(press: browser.PointerEvent) {
    @is_late_press = is_within(press, @button_place)
    if @is_late_press { ignore(press) }
  }

  fn check_click(click: browser.PointerEvent) {
    is_by_key = click.detail == 0
    if not is_by_key and (@is_late_press or is_within(click, @button_place)) { ignore(click) }
  }
}

fn is_within(event: browser.PointerEvent, place: Rect?) -> Bool {
  Rect { x, y, width, height } = place else return false
  x <= event.client_x <= x + width and y <= event.client_y <= y + height
}

fn ignore(event: Event) {
  event.prevent_default()
  event.stop_immediate_propagation()
}
