# Reviews

## 2027-01-08, of 96d6fb0

There are two small bugs, both in the controls. None was found in the count, the cheer, the fee, landing, the tour or the saved bests. The built page was tried in Chromium, with emulated touch, and not by hand.

### Bugs, worst first

**1. Pause and Sound ignore a tap while another finger is flying the plane.**

- Input: on a touch screen of 390 by 800 or 568 by 320, take off. Keep one finger on the sky, and tap Pause with another.
- Right answer: the flight pauses. The game asks for two fingers ("Lead the plane with one finger. Hold Smoke or Scrub with another."), and the levers beside Pause do answer the second. By touch, Pause is also the only way to Land now.
- What it did: nothing. The clock ran on through three taps, at 88, 87 and 86 s. Once the first finger was lifted, the same tap paused. Sound is dead in the same way, and so is Pause while a finger holds Smoke.

**2. The Smoke lever stays on after the left button is let go, if the right one is down.**

- Input: at 1280 by 800, take off. Press the left button on the Smoke lever, press the right button, and let go of the left. Move to the middle of the sky, with only the right button held.
- Right answer: the plane scrubs, and lays no smoke. README.md says that the right button scrubs, and that smoke appears only while Smoke is held. If the first press is on the sky, it does scrub.
- What it did: Smoke stayed lit, Scrub stayed off, and the plane didn't follow the mouse. In four seconds it laid a line right across the guide. That stopped only when the right button was let go.

### For the owner to decide

These follow the rules as they're written, so they aren't counted as bugs.

1. **Should smoke that's no letter win True result?** It still can, since a scribble often matches by more than 40%. You called that a fault for a straight line, but also asked for the match to be left alone.
   - In Upper Bramble, hold Space for the whole flight, and never steer. The plane leaves a few stripes across the sky, which match R by 52%. When Rabbit won, that gave "Three cheers for Rabbit!", True result, Next village and 349 coins.
   - On the rules, over 40 elections in each village, that flight won True result 13 times in Upper Bramble, 10 in Bluster Head and never in Little Puddle. In each of the first two it was paid 38 times, up to 401 coins.
   - In Little Puddle, hold ↓ and Space throughout. That draws an L, which matches C by 54%. When Cow won, it gave True result and 433 coins.
   - On the rules, a writing area that's solid with smoke matches G by 47%, B by 56% and M by 50%, so it's no guess in any village.
2. **Should the clock run slow on a slow machine?** At two frames a second, ten seconds took five off the clock. README.md names this gap. It only gives the pilot more time.
3. **Should landing work before the last box?** README.md's question is still open.

A stray stroke of 15 puffs misled the crowd on 205 of 600 rough letters. That's as README.md says, and you've already chosen to keep it.

### Tried, and found sound

- Three whole tours, flown by recorded keys. All nine fees were the ones that the rules give for those keys. The totals, ranks and bests were right, and the bests outlasted a reload. Other tours were landed early.
- Those tours' briefings and papers, the menu, and the panels in flight, in 55 windows from 280 by 568 to 2560 by 1300. No panel scrolled or ran off the screen.
- Double clicks and taps on County tour, Take off, Pause, Land now, On to the next village and Tour again. L again after landing. Saving a picture twice. Landing with reduced motion.
- Escape, Enter, Space and Tab in and out of the pause and Goals. Buttons and keys that are held as a pause or a landing comes. Turning a phone with a lever held. Leaving the tab.
- Two tabs that each set a best, and storage that's full, blocked, cut short or has impossible figures.
- The fullest skies, in real time, with Smoke held or tapped throughout. Both flights took 90 seconds, and no frame took over 70 ms.
- On the rules, 180 autopilot flights. Whenever the guide had at most two dots or stray puffs left (6,137 readings), the crowd read the leader.

The sound wasn't listened to, and no other browser was tried.

## 2027-01-08, of ecdb359

This second review looked where the first didn't. There are four more bugs, of which the first two can spoil a flight. None was found in the count, the fee, landing, the tour or the saved bests. The code hasn't changed, so the two bugs above are still open. The built page was tried in Chromium, with emulated touch, and not by hand.

### Bugs, worst first

**1. Zooming in before take-off leaves a sideways phone with no Smoke, Scrub or Pause.**

- Input: on a touch screen of 800 by 390 or 667 by 375, choose County tour. Spread two fingers on the briefing's small print, to zoom in by half. Tap Take off, which is still in view.
- Right answer: the controls are in view, or a pinch brings them back, as it does on the briefing. A flight can't be flown without the levers, and a tour's can't be flown again.
- What it did: the flight began zoomed in, with the levers, Pause, the clock and the matches all off the screen. Pinching and dragging, at nine places across the screen, did nothing, and the clock ran on. Upright, at 390 by 800, the levers and Pause were off the screen too, but a pinch over the boards undid the zoom.

**2. After the browser's graphics restart, all smoke is invisible until a reload.**

- Input: in Chromium, with the canvas drawn by its GPU process, lay some smoke and pause. Restart that process, as a crash of the graphics driver would, and choose Fly on. The review used the DevTools command `Browser.crashGpuProcess`, with SwiftShader as the GPU. How often players meet this wasn't measured.
- Right answer: the smoke comes back with the rest of the scene. You asked that all the smoke that the crowd reads be "where I can see it and scrub it".
- What it did: the village, the plane, the dots and the crosses came back, but no smoke, old or new, and there was no warning. It was the same after Start again, and after a restart on the menu. One flight ended on "the crowd read the smoke as C", at 53%, under a clear sky. A reload mends it, but ends a tour.

**3. A lever goes off while a finger is still holding it.**

- Input: on a touch screen of 390 by 800 or 800 by 390, hold Smoke with one finger. Touch it with a second, and lift the second.
- Right answer: Smoke stays on, since it's still held.
- What it did: Smoke went off.

**4. Very rarely, a speck of four puffs changes a plain F into a P.** This was seen on the rules, and not flown.

- Input: with the helpers in crowd.tests and `rng = random.new(6133)`, take `clean = rough_letter(:bramble, 0, 1, edit rng)`. Add four puffs, starting at `clean[rng.below(clean.size)] + Vector.polar(rng.float() * 6.3, 40.0 + rng.float() * 22.0)`, in steps of `Vector.polar(rng.float() * 6.3, 7.0)`. They start 77 from the end of the last stroke, so they're no part of it.
- Right answer: F. README.md says that one speck of up to four puffs doesn't change what a plain letter says, "however near it is".
- What it did: F fell from 91% to 85%, P rose from 79% to 86%, and the crowd read P. It was the only misreading among 12,000 such specks, and among some 24,000 that were placed as the test places them.

### For the owner to decide

1. **Should a tap of Smoke just after a stroke cost more than ten points?** Four puffs that start within 25 of the last stroke's end count as part of that stroke, by README.md's rule for runs, and the test of specks leaves them out. To a player they're a speck, which README.md says costs ten points at most. Of 12,000 on rough letters, 782 cost more, and two changed the letter. One took an N from 96% to 56%, and the crowd read K.
2. **Should closing Goals end the pause?** With Goals open in a pause, one tap or click outside the two closes both, and the plane flies on.
3. **Should the sky hold still on a narrow phone?** At 320 by 568, the guide jumps by up to 11 pixels, and changes size by 3%, as the crowd's line changes length. That's between "The crowd guesses H." and "The crowd guesses M, not H.". Holding Smoke in Bluster Head, with no steering, made it jump four times in just over two seconds. It didn't at 340 by 640.

### Tried, and found sound

- Some 2,000 random presses, keys, resizes and changes of reduced motion, by mouse and by touch, through 65 finished flights and 11 tours. Each fee agreed with its pay slip, each cheer and headline with the boards, and each tour's total and village's "New best" with the earlier flights. No last screen changed afterwards, and there was no error.
- The sound, by its measured level and notes: the engine, the bell and the band, silence in a pause and behind the menu, and muting across a reload. It still hasn't been listened to.
- What the saved picture shows, in four shapes of window.
- Where the next screen puts a button under the one just pressed, in 34 windows. Double taps on two of the worst pairs, Land now over Give up the tour and On to Upper Bramble over Take off, counted once.
- L with Goals open, and with the focus on each part of the pause. Leaving for another page in mid-tour, and coming back. Long, sliding and canceled touches on a lever.
- Dark mode, forced colors (where Sound's icon is dim), and a browser font of 24 pixels. Shrinking the window until the canvas has no height, and restoring it.
- The same keys at 4, 30, 60 and 144 frames a second gave the same matches. Twenty minutes of the menu's display, and eight flights in a row, kept the page's heap under 4 MB.
