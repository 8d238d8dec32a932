# Reviews

## 2027-01-09, of a2ab6cd

This review looked where the one below didn't. I found one more bug, in the drawing, and no wrong word, wrong count or panic. The code hasn't changed since that review, so its bug is still open.

### Bug: the carpet stays blank after the browser's graphics restart

- **Input.** Open `?life=aaaaaaaaaaaa&then=bababa-aaaaa` in a Chromium whose canvases are accelerated, let the shuttle finish, and restart the GPU process. A user can meet that when a graphics driver resets, or a phone reclaims memory. I started Chromium with `--enable-gpu --use-angle=swiftshader --enable-unsafe-swiftshader --ignore-gpu-blocklist --enable-gpu-rasterization`, and sent the DevTools command `Browser.crashGpuProcess`.
- **The right answer.** The same carpet as before. The browser gives each canvas back by itself (`contextrestored` fires on all of them), and the page still knows every knot.
- **What it did.** The loom, the carpet and the threads all vanish, with no message, and the figures on the cards are empty squares. It was still so 20 seconds later. Pressing the row at 24 draws threads and rings round nothing. "Put the first choice back" brings back the knots, but not the beams or the warp. A reload brings back everything. I saw the blank loom at 1280 by 720 and at 390 by 800.

### For the owner to decide

- **Back during the first weaving leaves the whole life, and the next press loses it.** Press "Weave her life", make three choices, and press Back, as someone might to take back a row. The welcome page shows, with no word of the life. Forward would return to it, but "Weave her life" starts an empty one in its place in the history.
- **In a high-contrast theme, the sampler shows only its holes.** With forced colors, at the address above, the cells for "held" and "held by another thread" are blank, and so are their keys in the legend. The line "Listen at the school" has three rows held by another thread, and looks empty. The strip loses its colors too.
- **After a burst of presses, the address is half a second late.** Press "Let her choose the rest" and "New life" in turn, 0.6 seconds apart. Just after the fifth life is chosen, the address is still `?life=`. In that half second, "Link" copies the empty loom, and Back and then Forward lose the carpet. I don't count it as a bug, since it takes such quick hands. With two seconds between presses it never happened.

### What I tried

All of it was in Chromium. I didn't try another browser or a real screen reader, and I measured the sound but didn't hear it.

- About 3,600 random steps on some 70 lives, by Enter, Space, Escape, Back and Forward, with the sound on. A model written for this review agreed with each picked row's verse, "in place of", "from when she was" and "She gave up", and with the whole song, the counts of threads, and the lists under "The carpet is whole". Each of the 30 things always had the same figure beside its name, and no press dropped the focus. A faster run, which didn't wait for the address, showed the delay above.
- The order of Tab, Enter held down on seven buttons, Escape after a click on plain text, and the names in the accessibility tree.
- The sound's real output. It ends by itself, stops when it's turned off or the welcome returns, doesn't pile up over 40 quick presses, and works after leaving the page and coming back.
- A tab that's hidden and frozen while the shuttle moves, which ended with the same canvases as a fresh load. A processor slowed six times, where the longest stall after a press was under 0.4 seconds.
- Double clicks on the welcome's buttons, "Other lives", "Song" and "New life" at eight sizes, a default font of 24 pixels, the sampler at 320 by 568, and the song in print.

## 2027-01-09, of 9b72dad

I found one bug, in the layout, and no wrong answer, lost work or panic.

### Bug: the carpet vanishes in a small window that's wider than it's tall

- **Input.** Open `?life=aaaaaaaaaaaa&then=bababa-aaaaa` at 412 by 400, which is about half of a phone's split screen. A desktop browser at 300% or 400% zoom gives such sizes too.
- **The right answer.** A carpet that can be seen, with rows that can be pressed, since the carpet is what the page is for. At 412 by 420, the loom is 380 pixels wide and scrolls.
- **What it did.** The loom is 12 pixels wide, each row is about one pixel high, and the twelve ages are printed on top of each other. At 390 by 380, 360 by 340 and 320 by 256, the loom has no width at all. At 455 by 220 it's 55 pixels wide. The panel still shows, but there's no picking a band with a finger, to read it or to change a mend.

### For the owner to decide

- **A picked mend's outline is hard to see on a phone.** At the same address and 390 by 800, press the row at 24. The cream frame hides most of its top stitches, and the threads' rings cross its left side. The outline is whole again once the row is closed, and the saved picture has no frame.

### What I tried

All of it was in Chromium, with emulated phones. I didn't try another browser, a screen reader or listening to the sound.

- About 1,450 unpickings, mends, sampler presses and restorings, made with the mouse on 116 random lives. They were compared with a model written for this review: the address, the notes, the heading, the cards' forecasts and the sampler's cells. From the canvas's pixels, I checked the count of knots, the stitches, the rows below each change and each restoring, and that Forward and a reload give the same carpet. Back gave the earlier address whenever mends were undone.
- 1,200 random steps while the shuttle was moving, with Back, Forward, Escape and resizing among them. After every 40, the four canvases matched a fresh load of the address.
- Links that are cut short, too long, repeated, not ASCII or have other parameters, and the built site served from a folder.
- Double clicks on the cards and the sampler's lines at six sizes, taps, Escape and Back with a dialog open, dark mode, and the longest notes at 21 sizes.
- The saved picture of a mend in the top row, which has all four sides.
- The verses' own words, which no claim covers. I read them for a person or a thing that she may not have, and found only “I’ll leave it on the loom” at 80, which fairly means the loom on the page.
