// Checks that every numbered heap can be won, and is still the heap that it was. It takes minutes,
// so the gate leaves it out.
//
//     stet build slow/every_heap.stet && tmp/every_heap
import parallel
import /site/src/fingerprint { checksum, fingerprint }
import /site/src/puzzle { Puzzle, last_number }

// It has a line for each batch, as this program prints them.
const recorded: [u8] = embed "every_heap.txt"
const batch_size = 100

data Finding { number: Int, is_winnable: Bool, fingerprint: Text }

fn examine(number: Int) -> Finding {
  puzzle = Puzzle.numbered(number)
  Finding {
    number,
    is_winnable: puzzle.solved().rescued().size == 6,
    fingerprint: fingerprint(puzzle),
  }
}

fn main() -> u8 {
  var problems = List<LogLine>()
  for first in 1..=last_number by batch_size {
    last = min(first + batch_size - 1, last_number)
    findings = parallel.filled_by(last - first + 1, i => examine(first + i))
    for finding in findings {
      if not finding.is_winnable {
        problems.push("Heap {finding.number}'s solution misses a toy.")
      }
    }

    line = "{first} to {last}: {checksum(findings.map(finding => finding.fingerprint))}"
    Console.print(line)
    if not recorded.utf8_lossy().lines().has(line) {
      problems.push("A heap from {first} to {last} has changed.")
    }
  }

  for problem in problems { Log.line(problem) }
  if not problems.is_empty() { return 1 }
  Log.line("Every heap can be won, and none has changed.")
  0
}
