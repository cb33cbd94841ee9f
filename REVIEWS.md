# Reviews

## 2027-01-08, of 16839be

Two bugs, neither in the rules of the game. All of this was seen on the built page, in Chromium with emulated phones and touch.

### 1. On an upright phone, paging through the heaps can erase a kept game

**Input.** At 390 by 844, with nothing saved:

1. On heap 1, ask for a hint and make ten throws, so that the toolbar shows "With hints".
2. Press "Next heap", make three throws on heap 2, and go to the previous heap.
3. To reach heap 3, tap the next-heap arrow twice in the same spot, half a second apart, a little right of its middle: at (190, 114). The arrow spans x = 159 to 203.

**The right answer** is heap 3, with heap 2 still at 7 pebbles. README.md says that a game that you leave and come back to is just the one that you'd have had by staying, and the player only ever aimed at the arrow.

**What it did.** After the first tap, "Start over" was under the finger, from x = 186. The second tap erased heap 2's game, with no question and no way back. The page stayed on heap 2 with 10 pebbles, and a reload had 10 too.

It happened 18 times in 18 with the taps 0.3 to 1 second apart, and at 360 by 640, 412 by 915 and 768 by 1024 too. It didn't with taps 0.2 seconds apart or less, at 844 by 390 or 1280 by 800, or when heap 1 showed only "Best".

### 2. "Show me how" is silent if you came back to the results (minor)

**Input.** With the sound on, make ten throws on heap 1, and reload while the tenth is in the air. When the results open, press "Show me how".

**The right answer** is that it sounds, as it does for a player who didn't reload. README.md says that a landing thuds, sliding sand hisses and uncovering a toy cheers.

**What it did.** It made no sound, though the switch showed the sound as on. By the demonstration's fourth throw the page had started no audio at all. Without the reload it had played 11 notes by then.

### For the owner to decide

These may be as you want them, but each could hurt a player.

- **Should one bad character cost every heap's score?** With the scores `{"best":[[2,5],[3,2x]]}`, or with that text cut short, heap 2 shows no best, and the next finished game saves a list without it. README.md allows that for text that isn't JSON, but also says that damage to one heap's score never costs another's.
- **Should a second tab get around the limits?** Open the same nine throws in two tabs, ask for a hint in one, and make the tenth throw in the other. It counts toward "Best", with no hint used. Each tab has its own take-back too. README.md allows both.
- **Should the page say when it can't save a throw?** If the browser refuses the sixth, the first five are dropped too, and nothing is said. A score that can't be saved does get a notice.
- **Should "Try again" give up a score that isn't saved yet?** With room in the browser for the tenth throw but not for the score, the page gives its notice and shows "Best: 2 toys". After "Try again", one throw and a reload, both the score and the finished game are gone. README.md says that a finished game stays kept until its score has been saved.
- **How short a phone has to show "Take back" without scrolling?** It does at the ticket's two sizes, and down to 360 by 640. At 320 by 568 and 375 by 553 it's wholly below the screen.

### What else was tried, and held

- 94 random games, on heaps from across the range, by mouse and finger, against a separate model of the rules. They had 1,012 throws, 200 hint searches, 72 take-backs and 237 departures by reload, heap arrow or Back. Grains, depths, hidden names, best hints, charts and scores all agreed. The slowest hint took 0.3 seconds.
- Kept games that were empty, cut short or held huge numbers; score lists with repeated, huge or deeply nested entries; odd heap numbers in the address; storage that's forbidden; and Back to a frozen page.
- A double tap on "Take back", a pinch on the sand, and what lies under a second press on it or on a dialog's buttons, at eleven window sizes.

No real phone, other browser, screen reader or speaker was tried.
