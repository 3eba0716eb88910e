# Results in Colored Smoke

This is a skywriting game for a web browser. A village is choosing a mascot, and you're the pilot who writes the leader's initial in the sky. The lead keeps changing as the votes are counted, so you scrub out the strokes that no longer belong, add the ones that do, and mend what the wind has bent. At the end, the crowd cheers for whichever letter it can read, and you're paid for keeping up with the count.

## Your first letter

You need Stet, and Node 22.15 or later. Run this in the project's folder, and open http://127.0.0.1:8080.

    stet run --watch

1. Leave Little Puddle chosen, and press **Take off**.
2. Let the plane fly level for a second.
3. Hold **↓** and **Space** together for three seconds, and then let go. The plane flies a loop and leaves a ring of smoke.

The board on the right now matches O by about 85%. If Owl is leading, it says "The crowd reads O. Right!", and your fee starts to rise. Each election is different, so it may say something like "The crowd reads O, not C." instead. The dots in the sky show the letter that's wanted, and crosses mark the smoke that doesn't belong. Write over the dots, and hold **X** as you fly through the crosses.

## The rules

### The controls

| | Steer | Smoke | Scrub |
|-|-|-|-|
| Mouse | Point, and the plane rolls and pulls to follow | Hold the left button | Hold the right button |
| Keys | ↑ pulls, ↓ pushes, ← or → rolls over. WASD works too | Hold Space | Hold X or Shift |
| Touch | Lead the plane with one finger | Hold Smoke | Hold Scrub |

The plane smokes or scrubs just while you hold something that asks for it, in whatever order you press and let go, and Scrub wins over Smoke. A lever is held until the last finger on it is lifted. After a pause, a finger has to press its lever again.

The mouse steers and lays smoke over the boards too, in any shape of window. A left press that begins on a lever, Sound or Pause only works that button. The right button scrubs and steers wherever it's pressed, even if the left is down. Keys go by their place on the keyboard, and with Ctrl, Alt or Meta they're left to the browser.

Escape pauses, and so does leaving the tab. Sound and Pause each answer a tap once, whatever other fingers are doing. A tap is a finger that comes down on the button and is lifted there. On every size of screen, a Goals button on the menu, in a pause and at the end explains the rosettes, the pay and landing.

No flying time passes while the page is zoomed in by a pinch, wherever that was made. The flight waits in silence, says to pinch out, and goes on as soon as the whole page is in view. On any screen that's zoomed in, a pinch works everywhere, even on the sky and the levers, where two fingers otherwise don't zoom.

### The count

Five ballot boxes are opened, 15 seconds apart, and the running tally always equals the boxes opened so far. The lead is never tied, and changes at least twice. The last box arrives with a stated time left to fly, and the flight is finished when that's up or you land.

| Village | Initials | Wind | Time left at the last box |
|-|-|-|-|
| Little Puddle | C, O, G, U | Light airs | 30 s |
| Upper Bramble | F, P, R, B | Fresh breeze | 25 s |
| Bluster Head | H, N, M, K | Half a gale | 20 s |

### The plane and its smoke

Distances are given in units of which a letter is 440 tall.

A climb costs speed and a long one stalls, so dive first. At the edge of the airspace, the plane turns back by itself. It stays less than 520 to each side of the guide's middle, 420 above and 440 below. While it's off the screen or behind a panel, a marker points to it.

Smoke is laid just behind the plane, in the leader's color, in puffs that are 7 apart. The wind carries old lines downwind and bends them, but spares new ones. Scrub removes every puff within 46 of the plane.

Smoke stays only in the **writing area**, which goes 360 to each side of the guide's middle, and 300 above and below, on every screen. Smoke that's laid outside it, or blown out of it, thins away as scrubbed smoke does, and isn't read. The area has a faint outline during a flight. Then and on the last screen it's all in view, clear of every panel. To make room, a wide window shrinks the scene if it has to, and a short upright phone slides it down and keeps the guide's size. If the browser's graphics restart, the smoke comes back with the rest of the scene.

### How the crowd reads

The crowd reads the sky twice a second, and again at the end. It picks the letter that best matches the smoke, even from one puff, and a tie goes to the earlier name on the ballot paper. It ignores color, and never sees the tally. A pick with a match under 40% is a **guess**, which is cheered but earns nothing. The board and the paper say when the crowd is guessing.

A letter's **match** is the share of it that has smoke on it, times the share of the smoke that's on it, as a whole percent. Smoke and letter are on each other in full within 18, and that credit falls evenly to none at 62. Only the latest puff in each square of 14 counts, so going over a stroke again adds little.

The crowd tries each letter where the guide is, and also fitted to wherever the smoke is, and takes the best match. Fitting moves the smoke and stretches it, across and down, to fill the letter's box, but enlarges it no more than a letter of 45% of the size needs. It's tried once so that all the smoke fills the box, and once so that just the strokes do, which keeps a speck that sticks out from squashing the letter. Either way, all the smoke is matched.

A **run** is puffs that were laid one after another, each within 25 of the one before. A run of at most 14 is a **dab**, and a longer one is a **stroke**. The crowd looks past a dab, or a clump of them, that's more than 62 from the rest of the smoke, even if it's a scrap of the letter itself. It leaves out a twentieth of the smoke at most, outermost first, and matches the other dabs like any smoke. If it leaves any out, each letter loses one point.

### Rosettes

| Rosette | Goal |
|-|-|
| True result | The winner is cheered with a match of 40% or more |
| Town crier | The crowd picks the leader at 40% or more, just before three or more of the boxes. It's kept even if the flight ends on a guess |
| Copperplate | The winner is cheered with a match of 80% or more |

After a single flight, the last screen offers Next village only with True result, but any village can be chosen from the menu.

### The fee

A flight's fee is exactly the coins that it has earned so far in these three ways, so it never falls.

| Pay | Rule |
|-|-|
| Wages | The crowd's reading is judged at the end of each second, including the last. If it picks the leader at 40% or more, that second pays a tenth of the match, rounded down. A second that ends as a box arrives is judged by whoever led until then, and belongs to the earlier box |
| Scoop | A box that changes the leader offers 50 coins, which are paid once, as soon as any of the next ten seconds pays wages. The first box offers none |
| Cheer | True result pays twice the final match |

In flight, a panel shows the fee, what the latest second paid, how long an open scoop has left, and how many boxes have counted toward Town crier. A scoop that's won turns gold there until the next box, with a chime, and the crowd tosses coins below the writing area. The last screen gives the fee and a pay slip, which is behind a button in a window under 600 wide or 580 tall.

With reduced motion, nothing flashes, no coins are tossed, and the menu and the last screen hold still, with no scrubbed smoke left on the last.

### Landing early

Once the last box is in, Land now in the pause ends the flight, with no question asked, on a tour too. So does L, paused or not, and holding it counts as one press. Until then the button is disabled, the pause says why, and L does nothing. Nor does L do anything outside a flight.

The crowd reads the smoke just as it was left, and the usual last screen follows. You keep the wages and scoops that you've earned, and True result pays its cheer. A second that was only begun pays nothing, nor do those that were skipped, and an open scoop is lost. The clock stops where it was, and the paper adds a line such as "Landed with 12 seconds to spare", which it leaves out if time ran out.

### The county tour

County tour, on the menu, is Little Puddle, Upper Bramble and Bluster Head, in that order, once each, with fresh elections. It goes on whatever the crowd cheers, and no flight can be flown again. Before each flight, a briefing waits, and names the village and the time left at its last box. Give up the tour, which is offered there, in a pause and between flights, returns to the menu. That or a reload ends the tour.

A tour's total is exactly the fees of its finished flights, each counted once. After Bluster Head, the paper gives the three fees, their total and a rank: Puddle Jumper under 600, Barnstormer from 600, Skywriter from 1,400 and County Ace from 2,200. On a small phone, those take the place of the paper's story.

### Your bests

The browser remembers each village's most rosettes and, apart from those, its best fee. It also remembers the best finished tour. The menu shows them all, and that tour's rank. A fee or a total that beats the best says "New best", but one that equals it doesn't, and nor does 0.

Every finished flight counts, even if it was landed early or its tour was later given up. An unfinished flight or tour sets no best of its own, and nor does the display behind the menu. If the saved bests are cut short, the game opens with none.

## The limits

**Browsers and windows.** Stet's pages are experimental, and the game has only been tried in Chromium. The smallest windows that it's meant for are 280 by 568 upright, and 568 by 320 on its side. In a smaller one, such as 360 by 375, the guide is tiny. At 320 wide, the guide can shift a little as the crowd's line changes length. Below four frames a second, the clock runs slow.

**Touch.** The pause's own buttons need a lone finger. On an upright phone, a lever may not answer while two other fingers pinch the boards. With Goals open in a pause, a tap outside both may end the pause too.

**A match of 40% doesn't mean that a person would see the letter.** A scribble can reach it, and is then paid and can win True result. So can a sky full of smoke, though that stays under 60%.

**A near speck can cost more than ten points.** Up to three dabs that are looked past don't change what a plain letter says, and cost it ten points at most. The same usually goes for one nearer speck of up to four puffs. But puffs that start within 25 of the end of the latest stroke are part of that stroke, so a tap of Smoke just after one isn't looked past. Four such puffs have taken 35 points off a letter, and now and then they take 40 or more and change it, as from N to K. Very rarely, a near speck that's no part of a stroke changes the letter too, as when a rough F at 91% was read as P.

**A stray stroke can mislead the crowd,** since it stretches the box that the smoke is fitted by, and scrubbing it is the game. On rough letters that are off the guide, a stray line of 15 puffs (0.7 s of smoke) does so about one time in three. Running on past the end of a stroke by 10 puffs does so one time in twenty.

**The very fastest dives** skim along the bottom of the sky before the plane can turn back.

## What's proved

These hold for every election and every way of flying. They're about the rules and not the page, so "Smoke is held" means that the page has told the rules so. They say nothing of a flight that hangs, or that's stopped by a run-time check on an index or a sum.

- **The count** keeps its rules for the boxes, the tally, the lead and the time left, by the game's own clock, which shows zero only when time is up. No flight ends with a box still shut.
- **The crowd picks the best match** for the smoke that's there, twice a second and at the end, whoever leads, and breaks ties by the rule. It picks nobody only if the sky is empty.
- **The crowd leaves out nothing but dabs** that the rule lets it look past, and charges its one point for them, if a letter has one. It adds or repeats no puff.
- **Smoke appears only while Smoke is held,** in the leader's color. Some is laid whenever the plane's tail is 7 or more from the end of the stroke, and letting go ends the stroke.
- **Scrub removes just the puffs in its reach.** All the smoke is in the writing area, and any other puff stays until the wind blows it out. Only the wind moves a puff.
- **Each run of smoke that the guide finds to be stray** gets at least one cross.
- **The plane stays within its limits,** because its place is checked sixty times a second, and held inside them.
- **A finished flight earns each rosette** just when it meets the goal, and no guess counts toward one.
- **The fee is exact.** It starts at 0, never falls, and rises only while the leader's initial matches by 40% or more and no other matches better. Wages and scoops go on the right box's row, and an open scoop has the right time left.
- **You can land just when the last box is in and there's time left,** and at any other time, asking to changes nothing. Landing keeps the smoke, the clock, the wages and the scoops as they were, closes any open scoop, and pays the cheer once at most, for the smoke as it was left.
- **Once a flight is finished,** nothing changes the smoke, the cheer or the fee.
- **A tour's total is exact,** and its villages come in order.
- **Recording a flight or a tour** never lowers a best, and changes no other. A fee or a total is a new best just when it beats the old one.

## What's only tested

- **How a match is worked out** is compared with plain models on generated skies, and so is which dabs are looked past. The crowd is also tried on perfect, small, wind-bent, sketched and speckled letters. The letters' shapes and the measuring of distance aren't proved either.
- **How the plane and the smoke move** is tried on chosen and random flights. That covers the stick, stalls, turning back within three seconds, where puffs and crosses go, finding stray smoke, and how the wind blows. The writing area has room for each letter to drift until time is up, and Scrub reaches all of it.
- **Whole flights** are flown by the autopilot from behind the menu, which can win in each village. None hangs or is stopped, and each is paid as a plain model says. The villages' figures and the tour's ranks are checked too.
- **All that the page does** is tried in Chromium. That covers keys, the mouse and touch, held in any order, and pausing, zooming, landing and a restart of the graphics. It also covers what the boards, the canvas and the paper show, that the clock keeps real time, and that the page adds each flight to the tour and saves the right bests.
- **That everything fits** is tried in twelve to twenty-five sizes of window, depending on the screen.

No test covers how the sound sounds.

    stet prove
    stet test --scripts   # this needs Chromium and Python 3

## The code

The code is in site/src.

| Where | What's there |
|-|-|
| rules/ | The game, with no vars or views, and its claims. promises.stet defines those about a flight, by subject |
| game.stet, logbook.stet, sound.stet, zoom.stet | The state. logbook.stet has the claims about bests |
| keys.stet, pointers.stet, input.stet | The first two hear the player, and the third keeps what's being held |
| scene/, views/ | The painting of the canvas, and the markup |

A new test goes where its subject is.

| To test | Add to |
|-|-|
| A rule | The .tests file beside it. These share rules/sample_flights.tests and rules/skies.tests |
| A control | keys, mouse, fingers or pause.tests, in page_tests/ |
| What the page shows or saves | sky, boards, pay, goals, ending, landing, touring or bests.tests, in page_tests/ |
| What fits a window | page_tests/layout.tests |
| The right button, a zoom, a panel's color or the graphics process | A script in test/, at the project's top, since a page test can't reach those |

The page tests share page_tests/support. Its setup.tests opens the game, and says how to get a given election.

The page uses Stet's look, icons, dialog and popover. It leaves out these parts:

- widgets/tooltips needs a pointer that rests or the keyboard's focus, and the goals have to be found by touch.
- widgets/shortcuts runs a command for a press, and these keys are held, or like L go by their place on the keyboard.
- widgets/toasts go away by themselves, and an announcement has to stay until the next box. A toast for a scoop would lie over the levers.
- extra/gestures makes no tap of a finger that slips a little, and hears only pointer events, which a browser stops sending during a pinch. Pause has to answer then too.
- extra/zoomable enlarges one picture in a frame, and the small print is enlarged by the browser's own zoom.
- extra/data_table waives a safeguard against injected text (`markup.attribute_text`), and adds a third to the download, so the pay slip is a plain table. package.stet refuses any such waiver.
