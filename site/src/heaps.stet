// Which heap is being played, and the best score on each. The heap's number is in the address, so a
// link gives a friend the same one.
import json { Json }
import router
import storage
import ./puzzle { last_number }

type HeapNumber = Int where 1 <= it <= last_number

data Scores { best: Map<Int, Int> = Map() }
Scores is Json

live scores = storage.slot("scores", Scores {})

pub live number: Int = read_number(router.query("heap")) else 1
pub live best: Int? = @scores.value.best.get(@number)

fn read_number(text: Text?) -> HeapNumber? { HeapNumber.of(try text?.to_int()) }

pub fn open_next() { router.push("?heap={@number % last_number + 1}") }

pub fn open_previous() { router.push("?heap={max(@number - 1, 1)}") }

pub fn record(rescued: Int) {
  heap = @number
  @scores.change(it => it.best[heap] = max(rescued, it.best.get(heap) else 0))
}
