# Reviews

The five bugs below have since been fixed, and the questions are answered under "Limits" in README.md.

## 2027-01-08, of 16839be

Two bugs, neither in the rules of the game. All of this was seen on the built page, in Chromium with emulated phones and touch.

### 1. On an upright phone, paging through the heaps can erase a kept game

**Input.** At 390 by 844, with nothing saved:

1. On heap 1, ask for a hint and make ten throws, so that the toolbar shows "With hints".
2. Press "Next heap", make three throws on heap 2, and go to the previous heap.
3. To reach heap 3, tap the next-heap arrow twice in the same spot, half a second apart, a little right of its middle: at (190, 114). The arrow spans x = 159 to 203.

**The right answer** is heap 3, with heap 2 still at 7 pebbles. README.md says that a game that you leave and come back to is just the one that you'd have had by staying, and the player only ever aimed at the arrow.

**What it did.** After the first tap, "Start over" was under the finger, from x = 186. The second tap erased heap 2's game, with no question and no way back. The page stayed on heap 2 with 10 pebbles, and a reload had 10 too.

It happened 18 times in 18 with the taps 0.3 to 1 second apart, and at 360 by 640, 412 by 915 and 768 by 1024 too. It didn't with taps 0.2 seconds apart or less, at 844 by 390 or 1280 by 800, or when heap 1 showed only "Best".

### 2. "Show me how" is silent if you came back to the results (minor)

**Input.** With the sound on, make ten throws on heap 1, and reload while the tenth is in the air. When the results open, press "Show me how".

**The right answer** is that it sounds, as it does for a player who didn't reload. README.md says that a landing thuds, sliding sand hisses and uncovering a toy cheers.

**What it did.** It made no sound, though the switch showed the sound as on. By the demonstration's fourth throw the page had started no audio at all. Without the reload it had played 11 notes by then.

### For the owner to decide

These may be as you want them, but each could hurt a player.

- **Should one bad character cost every heap's score?** With the scores `{"best":[[2,5],[3,2x]]}`, or with that text cut short, heap 2 shows no best, and the next finished game saves a list without it. README.md allows that for text that isn't JSON, but also says that damage to one heap's score never costs another's.
- **Should a second tab get around the limits?** Open the same nine throws in two tabs, ask for a hint in one, and make the tenth throw in the other. It counts toward "Best", with no hint used. Each tab has its own take-back too. README.md allows both.
- **Should the page say when it can't save a throw?** If the browser refuses the sixth, the first five are dropped too, and nothing is said. A score that can't be saved does get a notice.
- **Should "Try again" give up a score that isn't saved yet?** With room in the browser for the tenth throw but not for the score, the page gives its notice and shows "Best: 2 toys". After "Try again", one throw and a reload, both the score and the finished game are gone. README.md says that a finished game stays kept until its score has been saved.
- **How short a phone has to show "Take back" without scrolling?** It does at the ticket's two sizes, and down to 360 by 640. At 320 by 568 and 375 by 553 it's wholly below the screen.

### What else was tried, and held

- 94 random games, on heaps from across the range, by mouse and finger, against a separate model of the rules. They had 1,012 throws, 200 hint searches, 72 take-backs and 237 departures by reload, heap arrow or Back. Grains, depths, hidden names, best hints, charts and scores all agreed. The slowest hint took 0.3 seconds.
- Kept games that were empty, cut short or held huge numbers; score lists with repeated, huge or deeply nested entries; odd heap numbers in the address; storage that's forbidden; and Back to a frozen page.
- A double tap on "Take back", a pinch on the sand, and what lies under a second press on it or on a dialog's buttons, at eleven window sizes.

No real phone, other browser, screen reader or speaker was tried.

## 2027-01-08, a second look, of 18669a0

The code is the same as above, and that review's bugs and questions are still open. This one looked elsewhere, and found three more, none in the rules of the game. All were seen on the built page, in Chromium.

### 1. In a short window, clicking "See the results" can throw the results away

**Input.** In a window of 1366 by 625, about what a small laptop leaves for the page, make ten throws on heap 1. "See the results" appears when the sand stops. Click its middle, at (758, 559), once, 1.1 seconds later.

**The right answer** is the results. SPEC.md says that after ten throws the page shows the rescued toys and the chart, and the player aimed only at the button that asks for them.

**What it did.** The results had opened by themselves a tenth of a second before, with "Show me how" under the pointer. The click closed them and began the demonstration. That game's results and chart can't be had again, by "My turn" or by a reload. Its score was kept.

It happened 9 times in 9 with the click 1.1 to 1.5 seconds after the sand stopped, at 1280 by 600, 1366 by 610 and 1366 by 625. Two clicks 0.6 seconds apart did it too, but a quick double click didn't. The results' buttons cover part of "See the results" in windows from 540 to 670 high, and up to 720 at a width of 1024. They didn't at 1280 by 800, or at nine sizes of phone and tablet.

### 2. After a scroll, a click doesn't land on the marks

**Input.** At 1366 by 625, on a fresh heap 1, rest the mouse at (511, 264), which marks the cell (0,11). Turn the wheel down one notch, and click without moving the mouse.

**The right answer** is that the marks and the throw agree. README.md says that the marks show where a click will land.

**What it did.** The page scrolled 52 pixels, and the marks stayed on (0,11), but the pebble went to (0,16). It was 6 cells out at 880 by 900, and 7 at 800 by 600. It takes a window that scrolls, so it didn't happen at 1280 by 800.

### 3. If the browser resets its graphics, the heap disappears (minor)

**Input.** Make three throws on heap 1, with the canvas drawn by the GPU. Restart the browser's GPU process, as a driver reset would. Here that was the DevTools command `Browser.crashGpuProcess`, with SwiftShader as the GPU.

**The right answer** is the same picture, once the browser has restored both canvases, which it did.

**What it did.** The picture was a plain green rectangle, with no message. Pointing at it brought back the toys, the flags and the child, but not the sand or its shading, so the next pebble had to be thrown blind. That throw brought back the sand, but not the sky, the fence or the box. A reload mended it, and the game was kept.

### For the owner to decide

- **Should a game outlast a browser that's killed?** After six throws, made 3 seconds apart, and 8 seconds more, Chromium was killed. The heap next opened with 9 pebbles and not 4, both times. Closing the browser normally lost nothing. The browser writes its storage late, but README.md says without exception that leaving never gains or loses a pebble.
- **Should a download that stalls count as failed?** If the request for the search is never answered, the page was still "Looking for a throw" two minutes later. Asking about another toy didn't help, nor did asking after a throw, though the server was well again by then. No hint was spent.
- **Should a finger that comes down during a slide throw?** Keep it down until the sand stops, and drag. The aim's marks follow it as usual, but letting go throws nothing.

### What else was tried, and held

- All 9,999 heaps in the page's own JavaScript, of which the tests check twelve. Each one's solution, opened as a kept game, rescued six toys and recorded that score. The slowest took 0.7 seconds.
- Asking for a hint while offline, behind a sign-in page, or with the download refused, reset or cut short. The page said so each time, spent nothing, and answered the next question. After 150 questions in a burst, it paid for one.
- Back to a frozen page after another had saved a score or muted the sound; the results opening over the help; and ending one game and beginning the next by keyboard alone.
- A long press, turning the phone during a drag or a throw, and aiming while zoomed in.
- What lies under a second press on a hint's number or "My turn", at fourteen window sizes.
- Whether one flag can hide another's number, worked out for every heap along its solution. At worst it covers a tenth of it at a width of 390, and under a third at 320.

No real phone, real GPU, other browser, screen reader or speaker was tried.
