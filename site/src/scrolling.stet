// Two patches to the page's scroll, for a change of heap. One keeps it where it is, and the other
// takes it to the top.
import browser

// A gliding scroll can skip a frame or two, so it's only over once the page is still for this many.
const frames_to_settle = 4

var is_held_at_top = false

// The browser would scroll up if the next heap's page were shorter, so this makes the body reach at
// least to the window's foot. Nothing undoes that until the next call or a reload, since taking the
// room away would make just that jump. At worst it leaves blank space below a shorter page.
pub fn keep_place() {
  document.element("body").style.min_height = "calc(100dvh + {window.scroll_y}px)"
}

pub fn go_to_top() { @is_held_at_top = true }

// The router's own scroll to the top doesn't last. The draw that closes a dialog puts the old one
// back, and a fling may still be gliding. So this goes on until the page is still or the player
// acts.
task hold_at_top {
  run while @is_held_at_top

  window.on_wheel(_ => let_go(), capture: true)
  window.on_pointerdown(_ => let_go(), capture: true)
  window.on_keydown(_ => let_go(), capture: true)
  await next_draw()
  var still_frames = 0
  while still_frames < frames_to_settle {
    // Unlike scrolling the window, this also pans a page that a pinch has zoomed.
    document.element("html").scroll_into_view()
    _ = await Window.next_frame()
    still_frames = if window.scroll_y > 0.0 { 0 } else { still_frames + 1 }
  }

  let_go()
}

fn let_go() { @is_held_at_top = false }
