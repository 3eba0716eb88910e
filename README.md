# Results in Colored Smoke

A skywriting game on a 2D canvas. A village is choosing a mascot, and you're the pilot who writes the leader's initial in the sky. Five ballot boxes are opened, 15 seconds apart, and the lead keeps changing. Scrub out the strokes that no longer belong, add the ones that do, and mend what the wind has bent. When time is up, or you land, the crowd cheers for whichever letter it can read. You're paid for keeping up with the count, in one village or on a tour of all three.

It's written in Stet, whose pages are experimental. It has only been tried in Chromium. The smallest windows that it's meant for are 280 by 568 upright, and 568 by 320 on its side. In a smaller one, such as 360 by 375, the guide is tiny.

    stet run --watch      # serves the page, and needs Node 22.15 or later
    stet test --scripts   # the page tests need Chromium, and the scripts need Python 3 too
    stet prove

## How to fly

| | Steer | Smoke | Scrub |
|-|-|-|-|
| Mouse | Point, and the plane rolls and pulls to follow | Hold the left button | Hold the right button |
| Keys | ↑ pulls, ↓ pushes, ← or → rolls over. WASD works too | Hold Space | Hold X or Shift |
| Touch | Lead the plane with one finger | Hold Smoke | Hold Scrub |

The mouse steers and lays smoke over the boards too, in any shape of window. A left press that begins on a lever, Sound or Pause only works that button. The right button scrubs and steers wherever it's pressed, even if the left is down.

**The plane smokes or scrubs just while you hold something that asks for it,** in whatever order you press and let go, and Scrub wins over Smoke. A lever is held until the last finger on it is lifted. After a pause, a finger has to press its lever again.

Sound and Pause each answer a tap once, whatever other fingers are doing. A tap is a finger that comes down on the button and is lifted there. The pause's own buttons need a lone finger. On an upright phone, a lever may not answer while two other fingers pinch the boards.

Write over the dots, and scrub the crosses. A climb costs speed and a long one stalls, so dive first. Escape pauses, and so does leaving the tab. After the last box, L lands. At the edge of the airspace, the plane turns back by itself. While it's off the screen or behind a panel, a marker points to it.

**No flying time passes while the page is zoomed in** by a pinch, wherever that was made. The flight waits, with its clock stopped and its engine silent, and says to pinch out. It goes on as soon as the whole page is in view. On any screen that's zoomed in, a pinch works everywhere, even on the sky and the levers, where two fingers otherwise don't zoom.

Smoke stays only in the **writing area**, which is the same on every screen. Where a letter is 440 tall, it goes 360 to each side of the guide's middle, and 300 above and below. Smoke that's laid outside it, or blown out of it, thins away as scrubbed smoke does, and isn't read. The area has a faint outline during a flight. Then and on the last screen it's all in view, clear of the boards, levers, fee, announcement and paper. To make room, a wide window shrinks the scene if it has to, and a short upright phone slides it down and keeps the guide's size. If the browser's graphics restart, the smoke comes back with the rest of the scene.

| Village | Initials | Wind | Time left at the last box |
|-|-|-|-|
| Little Puddle | C, O, G, U | Light airs | 30 s |
| Upper Bramble | F, P, R, B | Fresh breeze | 25 s |
| Bluster Head | H, N, M, K | Half a gale | 20 s |

The crowd cheers for its best match however poor that is, but a pick with a match under 40% is a **guess**, and a guess earns nothing. The board and the paper say when it's guessing. A flight can earn three rosettes, and the browser remembers your best in each village.

| Rosette | Goal |
|-|-|
| True result | The winner is cheered with a match of 40% or more |
| Town crier | The crowd picks the leader at 40% or more, just before three or more of the boxes. It's kept even if the flight ends on a guess |
| Copperplate | The winner is cheered with a match of 80% or more |

On every screen, a Goals button on the menu, in a pause and at the end brings these up. After a single flight, the last screen offers Next village only with True result, but any village can be chosen from the menu.

## The fee

Every flight earns coins, in three ways.

| Pay | Rule |
|-|-|
| Wages | The crowd's reading is judged at the end of each second, including the last. If it picks the leader at 40% or more, that second pays a tenth of the match, rounded down. A second that ends as a box arrives is judged by whoever led until then, and belongs to the earlier box |
| Scoop | A box that changes the leader offers 50 coins, which are paid once, as soon as any of the next ten seconds pays wages. The first box offers none |
| Cheer | True result pays twice the final match |

The fee is always exactly the wages, scoops and cheer earned so far. It never falls, and no guess or wrong letter earns a coin.

In flight, a panel shows the fee, what the latest second paid, how long an open scoop has left, and how many boxes have counted toward Town crier. A scoop that's won turns gold there until the next box, with a chime, and the crowd tosses coins below the writing area. With reduced motion, nothing flashes and no coins are tossed.

The last screen gives the fee and a pay slip, which is behind a button in a window under 600 wide or 580 tall. Goals explains the pay too.

The browser remembers each village's best fee, apart from its best rosettes, and the menu shows it. A finished flight that beats it says "New best". Equaling it doesn't, nor does 0. A flight that's left unfinished saves nothing, and nor does the display behind the menu.

## Landing early

Once the last box is in, Land now in the pause ends the flight, with no question asked, on a tour too. So does L, paused or not. Until then the button is disabled, the pause says why, and L does nothing. Nor does L do anything on the menu, in a briefing or on the last screen, and with Ctrl, Alt or Meta it's left to the browser. Like the other keys it goes by its place on the keyboard, and holding it counts as one press.

The crowd reads the smoke afresh, just as it was left, and the usual last screen follows. You keep the wages and scoops that you've earned, and True result pays its cheer. A second that was only begun pays nothing, nor do those that were skipped, and an open scoop is lost. Goals says so too.

The clock stops where it was, and the paper adds its figure, as in "Landed with 12 seconds to spare". A flight that runs out of time has no such line. A landed flight is a finished one, so it counts toward the village's bests and the tour.

## The county tour

County tour, on the menu, is Little Puddle, Upper Bramble and Bluster Head, in that order, once each, with fresh elections. It goes on whatever the crowd cheers. Before each flight it waits, and names the village and the time left at its last box. Its total is exactly the fees of its finished flights, each counted once.

No flight of a tour can be flown again. Give up the tour, which is offered before a flight, in a pause and between flights, returns to the menu. That or a reload ends the tour, which then sets no best tour. Its finished flights still count toward their villages' bests.

After Bluster Head, the paper gives the three fees, their total and a rank: Puddle Jumper under 600, Barnstormer from 600, Skywriter from 1,400 and County Ace from 2,200. On a small phone, those take the place of the paper's story. The best finished tour is remembered like a best fee, and the menu shows it with its rank.

## How the crowd reads

A letter's match is the share of it that has smoke on it, times the share of the smoke that's on it, as a whole percent. The crowd tries each letter where the guide is, and also fitted to wherever the smoke is, and takes the best match. It ignores color, and never sees the tally. It guesses even from one puff, and a tie goes to the earlier name on the ballot paper.

Smoke and letter are on each other in full within 18, and that credit falls evenly to none at 62. Only the latest puff in each square of 14 counts, so going over a stroke again adds little. Fitting moves the smoke and stretches it, across and down, to fill the letter's box, but enlarges it no more than a letter of 45% of the size needs. It's tried twice: once so that all the smoke fills the box, and once so that just the strokes do, which keeps a speck that sticks out from squashing the letter. Either way, all the smoke is matched.

**The crowd looks past dabs, up to a twentieth of the smoke.** A run is puffs that were laid one after another, each within 25 of the one before, and a dab is a run of at most 14. A longer run is a stroke. To be looked past, a dab or a clump of them has to be more than 62 from the rest of the smoke, where a letter is 440 tall and puffs are laid 7 apart. The letters are matched without the dabs, and then each loses one point. If there are too many dabs, the outermost are left out first. The rest, and any nearer ones, are matched like other smoke. A scrap of the letter itself is a dab too, if it has been cut off that far.

**A near speck can cost more than ten points.** Puffs that start within 25 of the end of the latest stroke are part of that stroke, so a tap of Smoke just after one isn't looked past. Four such puffs have taken 35 points off a letter, and now and then they take 40 or more and change it, as from N to K. Very rarely, a near speck that's no part of a stroke changes the letter too, as when a rough F at 91% was read as P.

**A stray stroke can mislead the crowd,** since it stretches the box that the smoke is fitted by, and scrubbing it is the game. On rough letters that are off the guide, a stray line of 15 puffs (0.7 s of smoke) does so about one time in three. Running on past the end of a stroke by 10 puffs does so one time in twenty.

## What's proved

These hold for every election and every way of flying. The claims are in site/src/rules and site/src/logbook.stet. Three gaps apply to them all:

- The proofs are about the game's rules, and not the page. The keys, the mouse, touch, pausing, the wait for a zoom and all that's shown are only tested. "Smoke is held" means that the page has told the rules so.
- How a match is worked out is only tested, and so are the letters' shapes and the measuring of distance. **A match of 40% doesn't mean that a person would see the letter.** A scribble can reach it, and is then paid and can win True result.
- The proofs say nothing of a flight that hangs, or that's stopped by a run-time check on an index or a sum. That none does is only tested.

### The crowd

- **The crowd cheers for the letter that best matches the remaining smoke,** whoever won, and a tie goes to the earlier name. It cheers for nobody only if no smoke is left. It reads the sky in the same way twice a second during the flight.
- **Before matching, the crowd sets aside nothing but dabs:** whole runs of at most 14 puffs, more than 62 from all the smoke that it keeps. They're never more than a twentieth of the smoke, and cost each letter one point, if it has one. No puff is added or repeated. That it does look past dabs when it can, outermost first, is only tested.

### The count

- **The running tally always equals the boxes opened so far.** There are five, 15 seconds apart, and no flight ends with one still shut, even if it's landed early.
- **The lead is never tied, and changes at least twice.** The leader has more votes than anyone else.
- **The last box arrives with exactly the village's stated time left,** on the game's own clock, which reaches zero only when time is up. That this clock keeps real time is only tested, and it runs slow below four frames a second.

### The plane and its smoke

- **Smoke appears only while Smoke is held,** in the leader's color. Some is laid whenever the plane's tail is 7 or more from the end of the stroke, and letting go ends the stroke. Just where the puffs go, and how many there are, is only tested.
- **Scrub removes every puff within 46 of the plane,** and no other.
- **All the smoke is in the writing area, and a puff that's there stays until you scrub it or the wind blows it out.** Only the wind moves a puff, but how far and which way is only tested.
- **Each run of smoke that the guide finds to be stray gets at least one cross.** Finding those runs, and where the crosses go, is only tested.
- **The plane stays in the sky:** less than 520 to each side of the guide's middle, 420 above and 440 below. That's so because its place is checked sixty times a second, and held inside those limits. That it turns back by itself, and is hardly ever held, is only tested. The very fastest dives do skim the bottom.

### Rosettes and pay

- **No guess counts toward a rosette.** A finished flight earns each one just when it meets the goal in the table above.
- **The fee is exactly the wages, scoops and cheer earned so far,** as "The fee" gives them. It starts at 0, and wages and scoops go on the right box's row. The time that an open scoop has left is right too.
- **The fee never falls, and rises only while the leader's initial matches by 40% or more,** and none of the other three matches better.

### Landing

- **You can land just when the last box is in and there's time left.** At any other time, asking to land changes nothing.
- **Landing never pays for a second that wasn't flown, and the cheer is paid once at most.** The smoke, the clock, the wages and the scoops stay as they were, and any open scoop is closed. The cheer is for the smoke as it was left.
- **Once time is up or you've landed, nothing changes the smoke, the cheer or the fee.**

### Tours and bests

- **A tour's total is exactly the fees of its finished flights, each counted once,** with the villages in order. That the page adds each flight to the tour, that giving up or a reload ends it, and its rank, are only tested.
- **Recording a flight or a tour never lowers a best, and changes no other.** A fee or a total is a new best just when it beats the old one. That the page records the right figures at the right time, and that the browser keeps them, are only tested.

## What's only tested

- The matches, and the dabs that are left out, agree with plain models of "How the crowd reads", on generated skies.
- The crowd reads perfect, small, wind-bent and hand-sketched letters rightly. A sky full of smoke matches no letter by as much as 60%, though it does pass the 40% that's paid.
- Up to three dabs that are looked past don't change what a plain letter says, and cost it ten points at most. On generated skies, the same goes for one nearer speck of up to four puffs, unless it carries on from the end of a stroke. That's no promise, and the exceptions in "How the crowd reads" are tested too. A whole stray stroke costs more.
- The plane obeys the stick, climbs lose speed and stalls recover. It's back in the airspace within three seconds, on random flights and on the deepest, widest and highest that a search found.
- Puffs are laid just behind the plane, 7 apart. Wind carries old lines downwind and bends them, and spares new ones.
- The writing area has room for each letter to drift until time is up, and the wash reaches all over it. It's in view on fifteen sizes of screen, at the first box, the last and the end.
- Every control is wholly in view in twenty upright windows, from 280 by 568 up: on the menu, in flight, in a pause and at the end.
- Each village has the initials and the time in the table above, and can be won, by the autopilot that flies behind the menu.
- Whole flights, and ones that are landed early, are paid as a plain model of "The fee" says. The page shows the fee, the pay slip, the bests and the tour, and still reads rosettes that were saved before there were fees.
- A whole tour can be flown by touch. Its briefings, papers and pay slips, and the menu, fit without scrolling or overlapping in some twenty windows. The panels in flight do so in twelve small ones.
- Landing by the button, by L and by touch, in single flights and tours, and where L does nothing. The pause fits in twelve small windows, and a landed flight's paper in some twenty.
- The announcements, the paper's report, and remembering the rosettes. Their goals, the pay and how to land are a tap away on the same fifteen screens.
- With reduced motion, the menu and the last screen hold still, and the last keeps no scrubbed smoke.
- The page: its keys, held or pressed, both mouse buttons and touch, pausing, the plane's marker, and what the boards and the canvas show. The mouse is tried over each panel and button, in wide and tall windows. A page test can hold only the left button, so test/right_button.py drives Chromium for the right one.
- Smoke and Scrub follow what's held, while fingers, three mouse buttons and keys go down and up at random (test/holding.py).
- Taps on Sound and Pause, while two other fingers come, slide and go at random.
- The wait for a zoom, on each way into a flight, and pinching out again (test/zoom.py).
- The whole picture comes back after Chromium's graphics restart, on the menu, in flight and on the last screen, and new smoke shows (test/graphics_restart.py).

No test covers how the sound sounds.

## The code

In site/src, rules/ has the game, with no vars or views. scene/ paints the canvas, views/ has the markup, and game.stet, input.stet, mouse_buttons.stet and zoom.stet have the state. The scripts in test/ share test/support, which drives Chromium.

The page uses Stet's look, icons, dialog and popover. It leaves out these parts:

- widgets/tooltips needs a pointer that rests or the keyboard's focus, and the goals have to be found by touch.
- widgets/shortcuts runs a command for a press, and these keys are held, or like L go by their place on the keyboard.
- widgets/toasts go away by themselves, and an announcement has to stay until the next box. A toast for a scoop would lie over the levers.
- extra/gestures makes no tap of a finger that slips a little, and hears only pointer events, which a browser stops sending during a pinch. Pause has to answer then too.
- extra/zoomable enlarges one picture in a frame, and the small print is enlarged by the browser's own zoom.
- extra/data_table waives a safeguard against injected text (`markup.attribute_text`), and adds a third to the download, so the pay slip is a plain table. package.stet refuses any such waiver.
