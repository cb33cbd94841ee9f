// The best scores, as the browser keeps them.
import storage
import ./address
import ./round { Round }
import ./scores { Score, Scores }

live saved = storage.slot("scores", Scores(), from_text: Scores.from_text)

// These are for the heap that's on the page.
pub live best: Score? = @saved.value.best_on(address.heap_number, :unaided)
pub live best_with_hints: Score? = @saved.value.shown_with_hints(address.heap_number)

// Returns false if the browser wouldn't save the score.
pub fn record(round: Round) -> Bool {
  @saved.change(it => it.record(round))
  not @saved.has_failed
}
