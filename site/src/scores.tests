// With only four heaps, entries often name the same one.
type Place = Int where 1 <= it <= 4

type Entry =
  | good(Place, Score)
  | out_of_range(Place, u8)
  | bad_score(Place, Junk)
  | bad_heap(Junk, Score)
  | too_long(Place, Score)
  | not_a_pair(Junk)

table Junk | json: Str {
  fraction | "2.5"
  huge     | "1e30"
  infinite | "1e999"
  word     | `"sand"`
  digit    | `"3"`
  broken   | `"\ud800"`
  nothing  | "null"
  empty    | "[]"
  nested   | "[[1,6]]"
  repeats  | `{"a":1,"a":2}`
}

fn written(entry: Entry) -> Text {
  match entry {
    :good(heap, score) => "[{heap},{score}]"
    :out_of_range(heap, n) => "[{heap},{if n % 2 == 0 { 7 + Int(n) } else { -Int(n) }}]"
    :bad_score(heap, junk) => "[{heap},{junk.json}]"
    :bad_heap(junk, score) => "[{junk.json},{score}]"
    :too_long(heap, score) => "[{heap},{score},{score}]"
    :not_a_pair(junk) => junk.json
  }
}

fn score_for(heap: Int, entry: Entry) -> Score? {
  if entry is :good(named, score) and named == heap { score } else { none }
}

fn listed(entries: [Entry]) -> Text { "[{entries.map(written).join(",")}]" }

fn expect_best_of(entries: [Entry], class: Class, text: Str) {
  scores = Scores.from_text(text) else Scores()
  saved_again = Scores.from_text(json.encode(scores)) else Scores()
  for heap in 1..=4 {
    best = entries.filter_map(entry => score_for(heap, entry)).max()
    expect scores.best_on(heap, class) == best and saved_again.best_on(heap, class) == best
  }
}

test "each heap shows its own good entry, whatever is beside it, and keeps it when saved again" (
  entries: List<Entry>,
) {
  text = "\{\"best\":{listed(entries)}}"
  expect_best_of(entries, :unaided, text)
  expect_best_of([], :with_hints, text)
}

test "scores with hints and without are read apart, however either is damaged" (
  unaided: List<Entry>,
  hinted: List<Entry>,
  junk: Junk,
) {
  both = "\{\"best\":{listed(unaided)},\"with_hints\":{listed(hinted)}}"
  expect_best_of(unaided, :unaided, both)
  expect_best_of(hinted, :with_hints, both)
  expect_best_of(unaided, :unaided, "\{\"best\":{listed(unaided)},\"with_hints\":{junk.json}}")
  expect_best_of(hinted, :with_hints, "\{\"best\":{junk.json},\"with_hints\":{listed(hinted)}}")
}
