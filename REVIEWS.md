# Reviews

## 2027-01-08, at b14b34d

I drove the built page in Chromium by mouse, touch and keyboard, at 1280 by 800, 390 by 800 and 320 by 568. I tried whole rides and skipped ones, letting go of the sun in odd places, taking on, saving, double clicks, reloads, a nave of twelve 29-version roses, two tabs, and storage that was really full or was blocked. A rough model of the nave suggested orders of rides, pins, removals and reloads, and I replayed its finds on the page. It found nothing wrong with one tab. I didn't listen to the sound, or try another browser.

A "short ride" sets the slider to 39, and skips at the first catch.

### Bugs

**1. Holding the slider as the bus arrives freezes the sun for the rides that follow.** *Fixed since.*

- **Input:** Start a ride. On the last street, put a finger or the mouse button down on the sun's slider, and keep it there until the terminus appears. Let go, press Ride again and Start the ride, and touch nothing.
- **Right answer:** The corners swing the sun, as SPEC.md says. README.md excepts only the time when "you're holding the picture, the slider or H". On the ride before, at 390 by 800, the slider went from 30 down to 11 and up to 44 in twelve seconds, and four passengers caught the tune.
- **What it did:** The slider stayed at 30, no patch moved, and the whole ride ended with "Nobody caught the jingle". The next ride was frozen too, and nothing says why. By touch, pressing the slider again doesn't free it, though with a mouse it does. Opening the nave frees it.

**2. After one refused rose, with two tabs open, unpinning a rose removes it.**

- **Input:** With Roses 1 to 12 kept, open tabs A and B, and pin 1 to 9. Fill the storage, take a short ride in A, and free the storage. Take short rides in A, B and A. Reload both. Each shows 16, 15, 14 and 9 down to 1, with no warning. Unpin Rose 1 in A.
- **Right answer:** The same twelve roses, with Rose 1 unpinned. The ticket and README.md say "Unpinning removes nothing".
- **What it did:** Rose 1 left B's nave at once, and A's at the next reload. Rose 12, which had been pushed out, took its place.
- **A shorter form,** which affects only one tab: with twelve kept and none pinned, take the refused ride in A, free the storage, and pin Rose 1 in B. It's back in A, as README.md says. Unpin it in B, and it leaves A again, where Rose 2 returns.

**3. A rose that's stored and pinned can be gone after a reload, with no warning.**

- **Input:** With nothing kept, open tabs A and B. Fill the storage, take a short ride in A, and free the storage. Take a short ride in B, which is also numbered 1. In A, press Take this one on, take a short ride, and pin the new Rose 2. Reload A.
- **Right answer:** Rose 2 is there, pinned, since "a pinned rose leaves the nave only when the visitor removes it". A's nave had warned about Rose 1 alone.
- **What it did:** The nave shows only B's Rose 1. B never showed Rose 2. README.md allows the reused number, and leaves out a rose that differs from its source, and the owner accepted both. But this rose is honest, and together they break the ticket's must-hold. It's rare, since the browser has to refuse the number too.

### For the owner to decide

I saw each of these. README.md named the first four.

- **Only eleven roses can be pinned.** The twelfth Pin is disabled, and says why. Each new rose then replaces the one before it. *The owner has since made that a rule.*
- **A refused pin doesn't guard its rose from another tab.** That tab's next ride erases the rose. The first tab keeps it until a reload, and says so.
- **A rose with a refused pin can outlast its removal** in another tab, if there's been a ride since the pin.
- **A refused pin and eleven from another tab fill the nave.** The next ride's rose isn't kept. The nave warns of that, but the terminus doesn't. *Fixed since: a pin gives way.*
- **The warning of a refused pin can be out of sight.** At 320 by 568, with twelve roses, pinning Rose 1 lights its candle, while the warning is 745 pixels above the screen.
- **An open question doesn't learn of a pin.** Press Remove Rose 2 in one tab, pin it in another, and confirm in the first. It's removed, and the question never said that it was pinned.

## 2027-01-08, a second review, at 2419220

The code hasn't changed since the review above, so I didn't repeat its cases. I drove the built page in Chromium, and tried the keys wherever the focus can be, the family tree, captions that lead from rose to rose, double presses that land on the next screen, leaving the page and coming back, larger fonts, high contrast, windows up to 3440 by 1440, and a restart of the browser's graphics.

These found nothing wrong:

- The pitches sent to the real Web Audio at the depot, and its loudness, which stayed under half of the most even with a pane's key held down. I measured the sound, and didn't hear it.
- 1,000 rides played on the rules, with uneven frames, late bells and, in half of them, a steered sun. In their roses, no roundel touched another or a stranger's lead, and no leads crossed or merged.
- About 4,000 random presses, keys and resizes in one tab, by mouse and by touch, which made 64 roses. Nothing threw an error, and no stored rose changed or left out of turn.

I didn't try another browser or a real phone.

### Bugs

**1. After the browser restarts its graphics, the bus is gone, and the ride goes on unseen.** *Fixed since.*

- **Input:** At 1280 by 800, with the canvas drawn by the GPU, visit the nave and go back to the depot. Restart the browser's GPU process, as a driver's reset would, and wait. Set the slider to 39. I used DevTools' `Browser.crashGpuProcess`, in a Chromium started with `--use-gl=angle --use-angle=swiftshader --enable-gpu-rasterization --ignore-gpu-blocklist --enable-unsafe-swiftshader`. The canvas got `contextlost` and then `contextrestored`.
- **Right answer:** The picture comes back once the browser has restored the canvas. SPEC.md says that passengers catch the jingle "only when its light visibly lands on them".
- **What it did:** The picture stayed black, with a white smear of light and twelve floating pairs of eyes. There was no bus, no figure and no patch, yet "Bridget caught it from Mateo". The next ride had passengers, but still no bus, sky or sun. Resizing the window brought those back. In the nave, the windows that had been shown before were blank.
- **At the terminus,** the same restart wipes out the rose. Save the rose then downloads a white blot and one bare lead, with no warning. The stored roses are unharmed.

**2. A double tap on Take this one on, or a double click on Ride again, can skip the depot.** *Fixed since.*

- **Input:** At 390 by 800, by touch, take a short ride, and double tap the middle of Take this one on. Or, at 1280 by 800, double click near the right end of Ride again, at (1061, 718). Then touch nothing. I left 120 or 250 ms between the presses.
- **Right answer:** The bus waits at the depot, with the sun at 30, so that the visitor can "set the opening panes". The project's own tests are titled "a double click takes a version on, and disturbs nothing at the depot" and "a double click doesn't skip the depot".
- **What it did:** The sun jumped to 37 on the phone, and to 36 with the mouse. Within about three seconds somebody had caught the tune and the bus had left, so the panes could no longer be set. That happened in all six tries on the phone and both with the mouse. It also happens from an opened rose, at 390 by 800 and 360 by 740, where the sun jumps to 55. A double click on the middle of Ride again moves the sun to 5, where it lands on nobody.

**3. M doesn't turn the sound off after a version is picked in the family tree.** *Fixed since.*

- **Input:** At the terminus or an opened rose, click a name in the family tree to hear it. Press M.
- **Right answer:** Silence. README.md says "M turns the sound off", with no exception, and the Sound button's tooltip names that key.
- **What it did:** The humming went on as loudly as before, and the button stayed on. A second M did nothing either. M worked again after a press on the picture.

### For the owner to decide

I saw each of these, and README.md names none.

- **The row of panes doesn't fit a larger font.** With the browser's font size at 20 instead of 16, the panes overlap at 1280 by 800. At 24, in 1024 by 768, each hides half of the one before, the words run into each other, and the hint runs off the window.
- **In high contrast, the row of panes has no colors.** With forced colors, all eight are white, and only the notes' names tell them apart. The picture keeps its colors.
- **The browser's own Back leaves the page,** even from an opened rose, where a visitor may expect it to return to the nave.
- **A drag that begins on the first singer's halo throws a brought tune's words away.** At the depot it counts as pressing a pane, and the sun doesn't move. The tune can be taken on again only while its rose is kept.
