# Reviews

## 2027-01-08, of commit 6c9f38c

I played the built page in headless Chromium 156, with keys, a mouse and emulated touch, but on no real
phone. I tried ties, pauses, second fingers, double clicks, odd crowd numbers, the lid, and each screen at
32 window sizes. In tests that aren't committed, I played 1,200 whole matches with random presses, and
made five crowds of each kind for all 9,999 numbers. I found nothing wrong in the feet, the coin's fall,
the lid's bounce or the score.

### Bugs

**1. A finger that slides on the Pause button or the staircase blocks the other player's pad.**

- **Input.** On a touch screen of 844x390, start crowd 12 against a friend. With neither pad held, Right
  puts a finger on Pause, slides it 20 pixels to the right, and leaves it there. Left then holds Left's pad.
- **Right answer.** Left lifts, and its pad says "Let go to stamp", as it does if Right's finger rests on
  Pause without sliding. SPEC.md says that holding lifts your shoes, and README.md that neither player can
  block the other's press by the Pause button.
- **What it did.** Left's feet stayed down, and both pads said "Hold to lift". The match didn't pause, and
  nothing showed why. That lasted as long as Right's finger was down: all 21 of Left's presses were lost,
  up to the coin's landing. Once Right's finger came off, Left still had to let go and press again.
- It's the same at 390x844 and 1024x768, for a slide upward, and for one that starts on the canvas. It can
  happen by accident, too: at 844x390, a thumb that lands 10 pixels short of Right's pad and slides onto it
  blocks Left's. The keys go on working.

**2. In a small window that's about square, the game shrinks to a strip.** This one is minor.

- **Input.** Start a match in a window of 360x380, as on a phone's split screen.
- **Right answer.** The staircase can be followed, and each pad is wide enough for a thumb and its words.
  The shorter window of 360x340 has a canvas 235 pixels wide.
- **What it did.** The canvas is 170 pixels wide, with half the window's width left empty. Each pad is 37
  wide, and its key and words spill over its edges. At 360x360 those widths are 139 and 21, and at 320x320
  they're 76 and 14.

### For the owner to decide

- **The lid doesn't always give the coin to somebody,** as README.md says and the last ticket didn't
  allow for. Press nothing, or only while the coin is out of reach. The coins then go "Down the drain",
  "Stuck on the lid", "Down the drain", so three running count for nobody. The third has no lid.
- **A rival can force a stamp by leaving the window,** which you've decided lets go of everything. It takes
  only Tab. While Left holds A, Right presses Tab three times, which pauses the match, and clicks "Carry
  on". Left stamps, though A never came up, and its pad said "Let go to stamp" during the pause.
- **Space scrolls the page while the match goes on.** At 1366x768 it moves 367 pixels, which hides over
  half of the staircase. ↓, which lies between the players' arrows, moves it 40. README.md leaves those
  keys to the browser.
- **A double tap on "Give up" starts another match** at 568x320 and 740x360, where the second tap lands on
  "Drop the coin".

README.md's "Keys that a page can't have" couldn't be tried here.
