# Reviews

## 2027-01-08, of commit 6c9f38c

I played the built page in headless Chromium 156, with keys, a mouse and emulated touch, but on no real
phone. I tried ties, pauses, second fingers, double clicks, odd crowd numbers, the lid, and each screen at
32 window sizes. In tests that aren't committed, I played 1,200 whole matches with random presses, and
made five crowds of each kind for all 9,999 numbers. I found nothing wrong in the feet, the coin's fall,
the lid's bounce or the score.

### Bugs

**1. A finger that slides on the Pause button or the staircase blocks the other player's pad.**

- **Input.** On a touch screen of 844x390, start crowd 12 against a friend. With neither pad held, Right
  puts a finger on Pause, slides it 20 pixels to the right, and leaves it there. Left then holds Left's pad.
- **Right answer.** Left lifts, and its pad says "Let go to stamp", as it does if Right's finger rests on
  Pause without sliding. SPEC.md says that holding lifts your shoes, and README.md that neither player can
  block the other's press by the Pause button.
- **What it did.** Left's feet stayed down, and both pads said "Hold to lift". The match didn't pause, and
  nothing showed why. That lasted as long as Right's finger was down: all 21 of Left's presses were lost,
  up to the coin's landing. Once Right's finger came off, Left still had to let go and press again.
- It's the same at 390x844 and 1024x768, for a slide upward, and for one that starts on the canvas. It can
  happen by accident, too: at 844x390, a thumb that lands 10 pixels short of Right's pad and slides onto it
  blocks Left's. The keys go on working.

**2. In a small window that's about square, the game shrinks to a strip.** This one is minor.

- **Input.** Start a match in a window of 360x380, as on a phone's split screen.
- **Right answer.** The staircase can be followed, and each pad is wide enough for a thumb and its words.
  The shorter window of 360x340 has a canvas 235 pixels wide.
- **What it did.** The canvas is 170 pixels wide, with half the window's width left empty. Each pad is 37
  wide, and its key and words spill over its edges. At 360x360 those widths are 139 and 21, and at 320x320
  they're 76 and 14.

### For the owner to decide

- **The lid doesn't always give the coin to somebody,** as README.md says and the last ticket didn't
  allow for. Press nothing, or only while the coin is out of reach. The coins then go "Down the drain",
  "Stuck on the lid", "Down the drain", so three running count for nobody. The third has no lid.
- **A rival can force a stamp by leaving the window,** which you've decided lets go of everything. It takes
  only Tab. While Left holds A, Right presses Tab three times, which pauses the match, and clicks "Carry
  on". Left stamps, though A never came up, and its pad said "Let go to stamp" during the pause.
- **Space scrolls the page while the match goes on.** At 1366x768 it moves 367 pixels, which hides over
  half of the staircase. ↓, which lies between the players' arrows, moves it 40. README.md leaves those
  keys to the browser.
- **A double tap on "Give up" starts another match** at 568x320 and 740x360, where the second tap lands on
  "Drop the coin".

README.md's "Keys that a page can't have" couldn't be tried here.

## 2027-01-08, a second review, of commit 65427d7

The code hasn't changed since the review above, so I looked where that one didn't. I played the built page
in headless Chromium 156, with emulated touch and no real phone. I tried Back and Forward, changing screens
under a finger, a scrolled page, turning the phone, two tabs, blocked and damaged storage, other keyboard
layouts, high contrast and large text.

I found nothing wrong in an hour of the demonstration on a fast clock, in the game's pace on a processor
six times slower, or in the level of a match's sound, which I measured but didn't hear. In a test that
isn't committed, the three computer players finished all of 2,520 matches against fixed rhythms of presses.

### Bugs

**1. Going Back and then Forward doesn't pause the match, and leaves a held key or pad stuck.**

- **Input.** Come to the game from another page, and start crowd 12 against a friend. While Left holds A,
  press the mouse's Back button. Let go of A, and go Forward.
- **Right answer.** The match is paused, and nothing is held, as after a visit to another tab. README.md
  says "Leaving the window pauses, and lets go of everything", and that no finger sticks.
- **What it did.** The match ran on at once, with no pause. Left lifted, teetered and was helpless over and
  over, with no key down, until A was tapped again. With nothing held, it doesn't pause either.
- It's worse on a touch screen of 844x390, with a finger on Left's pad in place of A. Neither tapping the
  pad nor pausing and carrying on frees it, so Left can't stamp. A real phone may cancel the touch as it
  goes Back, so try that part on one.

**2. A match that's started after scrolling to the guide is played off the screen.**

- **Input.** On a touch screen of 390x664, swipe up about 255 pixels to read the guide. "Drop the coin" is
  still in view, so tap it.
- **Right answer.** The staircase is in view when the coin drops, since the game can't be played without it.
- **What it did.** The page stayed where it was, showing the pads and the guide, and none of the canvas. The
  coin fell unseen until the player scrolled back.
- The same swipe at 844x390 hides three quarters of the canvas. At 1366x768, scrolling to the end of the
  guide and clicking "Drop the coin", or pressing Enter, hides over half.

**3. A thumb that's on its pad as the match ends presses a button of the result screen.**

- **Input.** On a touch screen of 768x1024, start crowd 12, "Walking", against Tap dancer, and press
  nothing. Right's third coin lands at about 53.6 seconds. Put a finger on the middle of Left's pad 1.85
  seconds later, while it still says "Hold to lift", and take it off after 0.3 seconds.
- **Right answer.** "Right feet win!" stays up, with its three buttons. The finger came down on a pad, and
  nobody has chosen a button.
- **What it did.** The result showed for a quarter of a second, and then a rematch began with another crowd.
  The score and "Replay crowd 12" were gone. A hold of 1.4 seconds across the match's end does it too.
- The middle of Right's pad presses "Change players". At 390x844, a finger 20 pixels above the middle of
  either pad starts another match.

### For the owner to decide

- **"Give up" takes the place of Mute in a pause, and doesn't ask.** At all nine sizes that I measured, the
  middle of Mute becomes "Give up". So tapping Pause and then Mute, as when the phone rings, throws the match
  away. A pause has no Mute button, so a player without keys has to carry on to reach it.
- **Where the browser blocks sites' data, Mute brings up a notice over the game.** It says "Your changes
  couldn't be saved on this device", and the match goes on. At 844x390 it covers the middles of Pause and
  Mute until it's dismissed, and "Dismiss" doesn't work while a pad is held.
- **M doesn't mute on a Russian layout,** though the keys in A's and L's places do lift.
- **A screen reader isn't given the "Paused" banner,** or the score on it, though it's given the others.
- **With the browser's text at 24 pixels,** the opponents' buttons don't fit a window 390 wide, and a third
  of "Friend" is off its left edge.
