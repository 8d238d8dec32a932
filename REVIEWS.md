# Reviews

## 2027-01-09, of 9b72dad

I found one bug, in the layout, and no wrong answer, lost work or panic.

### Bug: the carpet vanishes in a small window that's wider than it's tall

- **Input.** Open `?life=aaaaaaaaaaaa&then=bababa-aaaaa` at 412 by 400, which is about half of a phone's split screen. A desktop browser at 300% or 400% zoom gives such sizes too.
- **The right answer.** A carpet that can be seen, with rows that can be pressed, since the carpet is what the page is for. At 412 by 420, the loom is 380 pixels wide and scrolls.
- **What it did.** The loom is 12 pixels wide, each row is about one pixel high, and the twelve ages are printed on top of each other. At 390 by 380, 360 by 340 and 320 by 256, the loom has no width at all. At 455 by 220 it's 55 pixels wide. The panel still shows, but there's no picking a band with a finger, to read it or to change a mend.

### For the owner to decide

- **A picked mend's outline is hard to see on a phone.** At the same address and 390 by 800, press the row at 24. The cream frame hides most of its top stitches, and the threads' rings cross its left side. The outline is whole again once the row is closed, and the saved picture has no frame.

### What I tried

All of it was in Chromium, with emulated phones. I didn't try another browser, a screen reader or listening to the sound.

- About 1,450 unpickings, mends, sampler presses and restorings, made with the mouse on 116 random lives. They were compared with a model written for this review: the address, the notes, the heading, the cards' forecasts and the sampler's cells. From the canvas's pixels, I checked the count of knots, the stitches, the rows below each change and each restoring, and that Forward and a reload give the same carpet. Back gave the earlier address whenever mends were undone.
- 1,200 random steps while the shuttle was moving, with Back, Forward, Escape and resizing among them. After every 40, the four canvases matched a fresh load of the address.
- Links that are cut short, too long, repeated, not ASCII or have other parameters, and the built site served from a folder.
- Double clicks on the cards and the sampler's lines at six sizes, taps, Escape and Back with a dialog open, dark mode, and the longest notes at 21 sizes.
- The saved picture of a mend in the top row, which has all four sides.
- The verses' own words, which no claim covers. I read them for a person or a thing that she may not have, and found only “I’ll leave it on the loom” at 80, which fairly means the loom on the page.
