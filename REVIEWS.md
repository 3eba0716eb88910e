# Reviews

## 2027-01-08, of 96d6fb0

There are two small bugs, both in the controls. None was found in the count, the cheer, the fee, landing, the tour or the saved bests. The built page was tried in Chromium, with emulated touch, and not by hand.

### Bugs, worst first

**1. Pause and Sound ignore a tap while another finger is flying the plane.**

- Input: on a touch screen of 390 by 800 or 568 by 320, take off. Keep one finger on the sky, and tap Pause with another.
- Right answer: the flight pauses. The game asks for two fingers ("Lead the plane with one finger. Hold Smoke or Scrub with another."), and the levers beside Pause do answer the second. By touch, Pause is also the only way to Land now.
- What it did: nothing. The clock ran on through three taps, at 88, 87 and 86 s. Once the first finger was lifted, the same tap paused. Sound is dead in the same way, and so is Pause while a finger holds Smoke.

**2. The Smoke lever stays on after the left button is let go, if the right one is down.**

- Input: at 1280 by 800, take off. Press the left button on the Smoke lever, press the right button, and let go of the left. Move to the middle of the sky, with only the right button held.
- Right answer: the plane scrubs, and lays no smoke. README.md says that the right button scrubs, and that smoke appears only while Smoke is held. If the first press is on the sky, it does scrub.
- What it did: Smoke stayed lit, Scrub stayed off, and the plane didn't follow the mouse. In four seconds it laid a line right across the guide. That stopped only when the right button was let go.

### For the owner to decide

These follow the rules as they're written, so they aren't counted as bugs.

1. **Should smoke that's no letter win True result?** It still can, since a scribble often matches by more than 40%. You called that a fault for a straight line, but also asked for the match to be left alone.
   - In Upper Bramble, hold Space for the whole flight, and never steer. The plane leaves a few stripes across the sky, which match R by 52%. When Rabbit won, that gave "Three cheers for Rabbit!", True result, Next village and 349 coins.
   - On the rules, over 40 elections in each village, that flight won True result 13 times in Upper Bramble, 10 in Bluster Head and never in Little Puddle. In each of the first two it was paid 38 times, up to 401 coins.
   - In Little Puddle, hold ↓ and Space throughout. That draws an L, which matches C by 54%. When Cow won, it gave True result and 433 coins.
   - On the rules, a writing area that's solid with smoke matches G by 47%, B by 56% and M by 50%, so it's no guess in any village.
2. **Should the clock run slow on a slow machine?** At two frames a second, ten seconds took five off the clock. README.md names this gap. It only gives the pilot more time.
3. **Should landing work before the last box?** README.md's question is still open.

A stray stroke of 15 puffs misled the crowd on 205 of 600 rough letters. That's as README.md says, and you've already chosen to keep it.

### Tried, and found sound

- Three whole tours, flown by recorded keys. All nine fees were the ones that the rules give for those keys. The totals, ranks and bests were right, and the bests outlasted a reload. Other tours were landed early.
- Those tours' briefings and papers, the menu, and the panels in flight, in 55 windows from 280 by 568 to 2560 by 1300. No panel scrolled or ran off the screen.
- Double clicks and taps on County tour, Take off, Pause, Land now, On to the next village and Tour again. L again after landing. Saving a picture twice. Landing with reduced motion.
- Escape, Enter, Space and Tab in and out of the pause and Goals. Buttons and keys that are held as a pause or a landing comes. Turning a phone with a lever held. Leaving the tab.
- Two tabs that each set a best, and storage that's full, blocked, cut short or has impossible figures.
- The fullest skies, in real time, with Smoke held or tapped throughout. Both flights took 90 seconds, and no frame took over 70 ms.
- On the rules, 180 autopilot flights. Whenever the guide had at most two dots or stray puffs left (6,137 readings), the crowd read the leader.

The sound wasn't listened to, and no other browser was tried.
