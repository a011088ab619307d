# Reviews

## 2027-01-08, at a434aee

Two bugs were found, and neither is in borrowing. A lens is given as pole, height, tilt, curve.

### Bugs

**1. On a phone that's held sideways, running the day leaves the player stuck on the picture.**
- Input: a first visit in a touch window of 844 by 390. Flick the title bar up, scroll down, and tap "Run the day". When the report opens, tap "Back to the lenses". Then swipe up or down.
- Right answer: the page scrolls, so that the player can adjust a lens, read the cards and run again. The page is meant to be used this way, as "the day can be watched on a phone that's held sideways" in stage.tests shows.
- What it did: the town fills the window from top to bottom, and no swipe moves it. Fourteen swipes, both ways, on the picture and in the 8 px margins, all left it at 113 px. The drawer, the sliders, the cards, the days, Undo and "Run the day" are all out of reach, as are "Stop" and "Skip to evening" during the run. A reload comes back to the same place. That leaves turning the phone upright.
- It sticks during the run at 844 by 340 and 667 by 331 too. Even before a run, only a flick of the title bar gets past the town, and a slow drag doesn't. This was Chromium's touch emulation, and not a real phone.

**2. The report can blame smoke on a lens that had nothing to do with it.**
- Input: Friday, with the left reader at 86, 29, 1, 11, the right reader at 68, 45, -51, 27 and the monocle at 20, 23, 0, 0. Run the day.
- Right answer: it names one of the readers. All the light on the smoking spot came through both, as the replay shows, and with the right reader put away nothing smokes. The monocle is a flat pane 87 meters off, and none of its light is on that roof at that time. With it put away, the roof smokes at the same minute and has the same peak, 4.5 suns, and the report names the right reader.
- What it did: "The beekeeper's thatch began to smoke at 08:30, in light from the monocle." "Adjust at 08:30" selects the monocle, whose own chart gives the beekeeper's 2 warmth all day, with its peak at 05:52.
- This meets README.md's rule for blame and its claims, but the sentence is false. It's rare: in a separate model, it came up in none of 5,285 random rigs, and a search among pairs of nearby lenses found two pairs that would do it.

### For the owner to decide

README.md names the first four of these. Each was tried.
- **A save that's cut short loses the whole week.** With just its last brace gone, six rigs and two wins gave a fresh week and the notice. The text is kept as "progress.unread", but the page has no way to get it back.
- **A killed browser loses recent work.** A borrowing that was made two seconds before was gone, without a notice.
- **Two tabs that save at once lose a change, without a notice,** even on different days. Of 40 key presses, made in pairs at the same instant, 20 were kept. With 50 ms between the two, all were.
- **Blame goes by one tick, and not by the day.** Putting away the blamed lens needn't stop the smoke, even where putting away another would, as in bug 2.
- **Damage to a field's name isn't noticed.** With "won" changed to "wom", the wins were gone, and with "tilt" changed to "tilx", that lens lay flat. There was no notice, and the next change saved over it. The old text is kept, but as "progress.replaced".

### What else was tried

All of it was on the released site, in Chromium, and none of it showed a bug.
- **The light:** a separate ray tracer, against the page's forecasts, tallies, building totals and smoke times. That was on 24 rigs: the six solutions, and random ones, some with settings at their limits. All agreed, but for one tally of 1,417 against 1,418. Each solution won its day.
- **Borrowing:** from each day to Saturday and then Undo, a double click on a day, shortcut keys in the open menu, lenses with no room or not in the drawer, and another tab changing or emptying the lender while the menu was open. The longest notices were tried at 390, 960, 1024 and 1280 wide.
- **Input:** letting go of a lens outside the picture, starting the day during a drag or a slide, sliding one lens into another, and shortcuts under the report and "How to play".
- **Saves and the worker:** storage that's full and then freed, storage that's refused, other damaged saves, and a worker that fails to load and then loads.

## 2027-01-08, at a3a9ca8

This looked where the review above didn't. The code is the same, so its two bugs are still open. Three more were found. The first can cost a player a rig, and the other two are small.

### Bugs

**1. On a phone, scrolling the page can change a lens, and the change is saved.**
- Input: a touch window of 390 by 844, on Monday, with the left reader selected at 55, 24, -64, 35 and the right reader at 77, 24, 0, 35. Both orders are on course. Put a finger down 300 px from the left and 724 from the top, which is on the Tilt slider's track and far from its thumb, and swipe straight up toward "Run the day".
- Right answer: the page scrolls, and the rig stays as it was. The player has to scroll past the sliders to reach the cards and "Run the day", and can't do it on the picture.
- What it did: the page scrolled, and the tilt jumped from -64 to 58 and was saved, with no notice. The bathhouse's forecast fell from 567 to 142, and the run was lost. Undo had scrolled out of sight, and after a reload it couldn't bring the winning rig back.
- All four sliders do it, and a flick does it as well as a slow swipe. Of 31 swipes that began 8 px apart, down the bottom 244 px of the first screen, 16 changed the saved rig. This was Chromium's touch emulation, and not a real phone. A bare slider on a blank page jumps there too.

**2. Closing a borrowing's notice brings back an older one, which is no longer true.**
- Input: Monday has its pair, Thursday has the ticket's three lenses, and Saturday has none up. On Saturday, borrow from Monday, Undo, borrow from Thursday and close the toast, all within ten seconds.
- Right answer: no toast. README.md says that only the newest shows, and Monday's borrowing was undone.
- What it did: it showed "Borrowed from Monday. Put up the left reader and right reader.", while both readers were in the drawer.

**3. A double click on "Adjust" can hold the sun at the wrong time.**
- Input: a window of 1024 by 600, on Friday, with just the left reader up, at 50, 28, 0, 40. Run the day, and double click "Adjust at 09:26".
- Right answer: the sun is held at 09:26, as it is by one click. The page means a double click to do just what a click does, as the test of that name in app.tests shows.
- What it did: it held the sun at 07:46. The same kind of slip was seen at 1366 by 768 with the page scrolled down, and not at 1280 by 800. The rig wasn't changed.

### For the owner to decide

- **Undo forgets all but the last 1,000 steps, which README.md doesn't say.** After Monday was won, 1,002 presses of W, A, S and D, and then Undo as far as it went, didn't get back to the rig that won.
- **A lens stays in hand if the page never hears the mouse button come up.** It then follows the bare pointer, and the sliders show a setting that isn't saved. This was seen only by withholding that event.

### What else was tried

All of it was on the released site, in Chromium, and none of it showed a bug.
- **Random play:** 8,400 random steps of keys, clicks, drags and resizes, with 210 runs among them. Before each run the sliders matched the save, and after it the tallies matched the forecasts. No day was ticked off wrongly, and the page raised no error.
- **The report:** sorting its table, four smoking roofs in windows from 320 to 1024 wide, a sunset while "How to play" was open, and double clicks on its other buttons in nine windows. At 320 wide it scrolls a little sideways. Forty runs in a row left no pile of nodes or workers.
- **Tabs:** coming back by the Back button, and waking a frozen tab, after another tab had changed the rig.
- **The rest:** held keys, Caps Lock, shortcuts once the focused control was disabled or gone, both mouse buttons in a drag, every row of the beam's chart, the picture at dawn and dusk, and the days' tabs with all six won.
