// These are the heaps that people have links to and scores on. If one differs, mend the change that
// did it, and leave the figure alone. slow/every_heap.stet holds all the others in the same way.
const recorded = [
  (1, "dec477a0"), (2, "aa375eed"), (3, "b4407c5d"), (12, "09079069"), (100, "72b4dd30"),
  (256, "cafeb658"), (1000, "9db08a9b"), (2500, "294ebd11"), (4096, "572b1421"), (7777, "54d627a2"),
  (9998, "3951c558"), (9999, "537df274"),
]

test "a number gives its recorded heap, and the same throws do the same to it" {
  set_time_limit(120s)
  (number, expected) = each(recorded)
  expect fingerprint(Puzzle.numbered(number)) == expected
}
