// Which heap is being played, and the best scores on each. The heap's number is in the address, so
// a link gives a friend the same one.
import browser
import router
import storage
import ./puzzle { last_number }
import ./round { Round }
import ./scores { Score, Scores }

// A gliding scroll can skip a frame or two, so it's only over once the page is still for this many.
const frames_to_settle = 4

type HeapNumber = Int where 1 <= it <= last_number

live saved = storage.slot("scores", Scores(), from_text: Scores.from_text)
var is_held_at_top = false

pub live number: Int = read_number(router.query("heap")) else 1
live next = @number % last_number + 1
pub live best: Score? = @saved.value.best_on(@number, :unaided)
pub live best_with_hints: Score? = @saved.value.shown_with_hints(@number)

fn read_number(text: Text?) -> HeapNumber? { HeapNumber.of(try text?.to_int()) }

// This follows the results, and starts from the top of the page.
pub fn open_next() {
  router.push("?heap={@next}")
  @is_held_at_top = true
}

// The router's own scroll to the top doesn't last. The draw that closes a dialog puts the old one
// back, and a fling may still be gliding. So this goes on until the page is still or the player
// acts.
task hold_at_top {
  run while @is_held_at_top

  window.on_wheel(_ => let_go(), capture: true)
  window.on_pointerdown(_ => let_go(), capture: true)
  window.on_keydown(_ => let_go(), capture: true)
  await next_draw()
  var still_frames = 0
  while still_frames < frames_to_settle {
    // Unlike scrolling the window, this also pans a page that a pinch has zoomed.
    document.element("html").scroll_into_view()
    _ = await Window.next_frame()
    still_frames = if window.scroll_y > 0.0 { 0 } else { still_frames + 1 }
  }

  let_go()
}

fn let_go() { @is_held_at_top = false }

pub fn page_forward() { page_to(@next) }

pub fn page_back() { page_to(max(@number - 1, 1)) }

// The page stays scrolled as it is, even if that heap's is shorter, so the arrows stay put.
fn page_to(heap: Int) {
  document.element("body").style.min_height = "calc(100dvh + {window.scroll_y}px)"
  router.step("?heap={heap}")
}

// Returns false if the browser wouldn't save the score.
pub fn record(round: Round) -> Bool {
  @saved.change(it => it.record(round))
  not @saved.has_failed
}
