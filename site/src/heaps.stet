// Which heap is being played, and the best scores on each. The heap's number is in the address, so
// a link gives a friend the same one.
import browser
import router
import storage
import ./puzzle { last_number }
import ./round { Round }
import ./scores { Score, Scores }

type HeapNumber = Int where 1 <= it <= last_number

live saved = storage.slot("scores", Scores(), from_text: Scores.from_text)

pub live number: Int = read_number(router.query("heap")) else 1
live next = @number % last_number + 1
pub live best: Score? = @saved.value.best_on(@number, :unaided)
pub live best_with_hints: Score? = @saved.value.shown_with_hints(@number)

fn read_number(text: Text?) -> HeapNumber? { HeapNumber.of(try text?.to_int()) }

// This follows the results, and starts from the top of the page.
pub fn open_next() { router.push("?heap={@next}") }

pub fn page_forward() { page_to(@next) }

pub fn page_back() { page_to(max(@number - 1, 1)) }

// The page stays scrolled as it is, even if that heap's is shorter, so the arrows stay put.
fn page_to(heap: Int) {
  document.element("body").style.min_height = "calc(100dvh + {window.scroll_y}px)"
  router.step("?heap={heap}")
}

// Returns false if the browser wouldn't save the score.
pub fn record(round: Round) -> Bool {
  @saved.change(it => it.record(round))
  not @saved.has_failed
}
