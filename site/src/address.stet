// Which heap is being played. Its number is in the address, so a link gives a friend the same one.
import router
import ./puzzle { last_number }
import ./scrolling

type HeapNumber = Int where 1 <= it <= last_number

pub live heap_number: Int = read_number(router.query("heap")) else 1
live next = @heap_number % last_number + 1

fn read_number(text: Text?) -> HeapNumber? { HeapNumber.of(try text?.to_int()) }

// This follows the results, and starts from the top of the page.
pub fn open_next() {
  router.push("?heap={@next}")
  scrolling.go_to_top()
}

pub fn page_forward() { page_to(@next) }

pub fn page_back() { page_to(max(@heap_number - 1, 1)) }

// The page stays scrolled as it is, so the arrows stay put.
fn page_to(heap: Int) {
  scrolling.keep_place()
  router.step("?heap={heap}")
}
