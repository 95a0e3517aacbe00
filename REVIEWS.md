# Reviews

## 2027-01-08, at b14b34d

I drove the built page in Chromium by mouse, touch and keyboard, at 1280 by 800, 390 by 800 and 320 by 568. I tried whole rides and skipped ones, letting go of the sun in odd places, taking on, saving, double clicks, reloads, a nave of twelve 29-version roses, two tabs, and storage that was really full or was blocked. A rough model of the nave suggested orders of rides, pins, removals and reloads, and I replayed its finds on the page. It found nothing wrong with one tab. I didn't listen to the sound, or try another browser.

A "short ride" sets the slider to 39, and skips at the first catch.

### Bugs

**1. Holding the slider as the bus arrives freezes the sun for the rides that follow.**

- **Input:** Start a ride. On the last street, put a finger or the mouse button down on the sun's slider, and keep it there until the terminus appears. Let go, press Ride again and Start the ride, and touch nothing.
- **Right answer:** The corners swing the sun, as SPEC.md says. README.md excepts only the time when "you're holding the picture, the slider or H". On the ride before, at 390 by 800, the slider went from 30 down to 11 and up to 44 in twelve seconds, and four passengers caught the tune.
- **What it did:** The slider stayed at 30, no patch moved, and the whole ride ended with "Nobody caught the jingle". The next ride was frozen too, and nothing says why. By touch, pressing the slider again doesn't free it, though with a mouse it does. Opening the nave frees it.

**2. After one refused rose, with two tabs open, unpinning a rose removes it.**

- **Input:** With Roses 1 to 12 kept, open tabs A and B, and pin 1 to 9. Fill the storage, take a short ride in A, and free the storage. Take short rides in A, B and A. Reload both. Each shows 16, 15, 14 and 9 down to 1, with no warning. Unpin Rose 1 in A.
- **Right answer:** The same twelve roses, with Rose 1 unpinned. The ticket and README.md say "Unpinning removes nothing".
- **What it did:** Rose 1 left B's nave at once, and A's at the next reload. Rose 12, which had been pushed out, took its place.
- **A shorter form,** which affects only one tab: with twelve kept and none pinned, take the refused ride in A, free the storage, and pin Rose 1 in B. It's back in A, as README.md says. Unpin it in B, and it leaves A again, where Rose 2 returns.

**3. A rose that's stored and pinned can be gone after a reload, with no warning.**

- **Input:** With nothing kept, open tabs A and B. Fill the storage, take a short ride in A, and free the storage. Take a short ride in B, which is also numbered 1. In A, press Take this one on, take a short ride, and pin the new Rose 2. Reload A.
- **Right answer:** Rose 2 is there, pinned, since "a pinned rose leaves the nave only when the visitor removes it". A's nave had warned about Rose 1 alone.
- **What it did:** The nave shows only B's Rose 1. B never showed Rose 2. README.md allows the reused number, and leaves out a rose that differs from its source, and the owner accepted both. But this rose is honest, and together they break the ticket's must-hold. It's rare, since the browser has to refuse the number too.

### For the owner to decide

I saw each of these. README.md names the first four.

- **Only eleven roses can be pinned.** The twelfth Pin is disabled, and says why. Each new rose then replaces the one before it.
- **A refused pin doesn't guard its rose from another tab.** That tab's next ride erases the rose. The first tab keeps it until a reload, and says so.
- **A rose with a refused pin can outlast its removal** in another tab, if there's been a ride since the pin.
- **A refused pin and eleven from another tab fill the nave.** The next ride's rose isn't kept. The nave warns of that, but the terminus doesn't.
- **The warning of a refused pin can be out of sight.** At 320 by 568, with twelve roses, pinning Rose 1 lights its candle, while the warning is 745 pixels above the screen.
- **An open question doesn't learn of a pin.** Press Remove Rose 2 in one tab, pin it in another, and confirm in the first. It's removed, and the question never said that it was pinned.
