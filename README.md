# The Giant's Spare Spectacles

A puzzle about lenses, drawn on a canvas. A giant has left a drawer of spectacles, and you mount them on poles so that the sun warms the bathhouse at dawn and the bakery at noon, without making any thatch smoke. There are six days to win, in any order, each with its own orders, drawer and weather.

1. **Mount.** Pick a lens from the drawer. Drag it, its gold tilt handles and its blue curve knob, or use the sliders. Or borrow another day's setup.
2. **Aim.** Click an order to hold the sun in its hours, or slide the sun yourself. The cards forecast each order and say what the selected lens is worth to it, and a chart shows where that lens's beam goes all day.
3. **Run the day.** Nothing may move until sunset. The evening report then charts each building's warmth, and replays the moment when each roof began to smoke.

"How to play" lists the keys. Your rigs and wins are saved in the browser.

Each day has its own Undo, which lasts until the page is reloaded or another tab changes that day's rig. Moves of one slider are undone together, but Undo always stops at a rig that was run, or left for another day. It keeps each day's last 1,000 steps, and no more.

    stet run --watch    # serves the page, and needs Node 22.15 or later
    stet test           # the page tests need Chromium
    stet prove
    stet release        # writes the site to site/dist

It's written in Stet, whose pages are experimental. This one has been tried only in Chromium.

## Fingers and double clicks

- **A swipe that scrolls changes nothing,** wherever it begins: not the rig, the save, Undo, Redo or the held sun. A slider waits to see what a finger does, and is set only by a tap or a slide along it. A touch that stops a gliding page isn't a tap.
- **A swipe on the picture scrolls too,** unless it begins on a lens, or on the selected lens's handles or knob. Then it drags that, and no finger scrolls until it's let go. So swipes reach every control in any window, and starting a day brings the town back into sight.
- **A double click or tap on a button that closes** the report, "How to play" or a menu does just what one does. A second press in that place within half a second is dropped, whatever is under it.
- **Limits:** a lens stays in hand if the release of the mouse's button is never heard. It then follows the pointer, unsaved, until a click lets it go or Escape puts it back. Touch has been tried only in Chromium's emulation, and not on a real phone.

## Looking ahead

Three aids show while no day is running and the report is closed. They follow the rig on screen, including a lens in hand, wherever the sun is held. They win nothing, save nothing and add no step to Undo.

- **A forecast** is the tally that a run of this rig would give an order, and is "On course", "Too cold" or "Too hot" by the order's range. The last run's tally is beside it for as long as that report can be opened. During a run and in the report, the cards have that run's tallies and verdicts instead. Smoke isn't forecast.
- **The selected lens's worth** to an order is the forecast, less the forecast with just that lens put away, in whole figures. A shadow can make it negative.
- **The chart** has a row for each building, all on one scale, of the light that met the selected lens's glass anywhere along its path. A ray counts once, at the energy with which it lands on a roof or wall. A row gives the day's warmth from that light, rounded down, and the start of its strongest tick, the earliest on a tie. Choosing the row holds the sun at the time that it shows. A row with under one warmth has no figures, and does nothing. With no mounted lens selected, there's no worth and no chart.
- **The figures follow a change** within about three seconds, and neither a drag nor "Run the day" waits for them. Until then an earlier forecast or chart is dimmed and marked "Out of date", and the worth is hidden. Another day's figures, or another lens's, are never shown.
- **Limits:** the figures are made in a Web Worker. If its script can't be loaded, the page says so and tries again at the next change, and the game plays as usual. In a window that's too small for the chart to stand beside the sliders, it goes under them.

## Borrowing

"Borrow from", under the drawer, lists the other five days, and grays out those with no lens up. Choosing one copies its lenses to the open day, exactly as they're saved at that moment, even if another tab has only just moved them. Your other lenses, the selected lens and the held sun stay as they are. It's one step of Undo, or none if nothing changed, and it can't be done while a day is running.

The ticket doesn't say what becomes of a lens that can't come. The rules of a rig outrank it, so that lens stays behind and the rest still come:

- **A lens that isn't in the open day's drawer stays behind.** A day that has only such lenses can still be chosen, and changes nothing.
- **So does a lens that would have no room** beside one of yours that's staying. Neither is nudged aside. If you have that lens up already, it stays where you had it, and may keep another from coming in turn.
- **The lenses move all at once,** so two can swap places, and one can take the spot that another is leaving.
- **The page names** the day, the lenses that were put up, those that were moved, and those that stayed behind and why. A lens that already stood as borrowed isn't named. That's a toast, which on a desktop stands over the title.
- **That notice goes** as soon as the open day's saved rig changes, by any means or from another tab, or another day is opened. Otherwise it stays for ten seconds, or longer under the pointer, unless it's closed or replaced. There's one toast at a time, and none comes back, including the one that there's no room for a lens.

## Blame and saves

- **Smoke is blamed on a lens whose light was on the spot.** The spot is the meter where the roof first smoked, and some of the light that landed there in that tick has to have met the lens's glass, anywhere along its path. Of those lenses, it's the one without which the least light would land there, with the other lenses left as they are. A tie goes to the lens at which the most of that spot's light last turned, and then to the first in that day's drawer. The report's sentence, the replay's framing and "Adjust" all use that lens, judged on the rig that was run.
- **Limit: blame goes by that one tick,** and not by the day. One lens is blamed even if the roof would still smoke without it, and even if putting away another would stop the smoke.
- **A damaged save is salvaged.** Every win that names a weekday is kept, and each day's first sound rig. A bad rig is dropped whole, and a day that's left with none starts as on a first visit, but keeps its win. The page opens on the saved day, or on Monday if that can't be read. Text that isn't a JSON object gives a fresh week. A tab that's already open goes by the same salvage, and not by what it showed before.
- **The page says that it was damaged,** until that's dismissed or the page is reloaded, and names each day that had a bad rig and no sound one. A second rig for a day, or a saved day that can't be read, counts as damage too. Nothing is saved until the player's next change, so a reload before then finds the same damage again.
- **The damaged text is kept** as "progress.unread" before it's saved over, or as "progress.unread.2" and so on if that holds an earlier one. The next save, from any tab, has all that was salvaged.
- **Limits:** a browser that's killed can lose its last minute of saves. If two tabs save within a few milliseconds of each other, one change may be lost.

## The rules, and how each is kept

The proofs are about the game's calculations, and about which code can reach a save. That the page gives those calculations the right rig, and shows and saves their answers, is only tested. Page tests read back its figures, its charts and some of its pixels. No proof shows that the page never stops with an error.

**Rays bend by the glass that they cross.**
- Proved, of a ray's whole path: it runs straight to the nearest surface that's found in its way, or else to the ground or 400 meters into the sky, and turns only at the face of a mounted lens. At every face it obeys Snell's law to a millionth, by that face's normal and that lens's own index. It's mirrored only at the critical angle or past it.
- Checked at run time: that the sun's heading and each face's normal are of unit length. That a ray's heading then stays so is proved.
- Only tested: the geometry. That's the shapes of the lenses and the buildings, that no wall or roof is left out, where a ray meets an arc, which way the normal points there, the circles by which rays skip what they miss, and what counts as a corner. It's tried against the lensmaker's equation, a prism, a flat pane, and a slow polygon model of the town under generated rigs of up to six lenses.

**Lenses never add energy.**
- Proved: a ray's energy never rises along its path, a building gets exactly the energy of the rays that end on it, and in any tick the town gets no more than the sun sent.
- Only tested: where the sun's rays start, how strong they are, and how much each face takes.

**An order is met only by heat in its hours.**
- Proved: an order's tally is exactly the sunlight that ended on its building, through that day's own rig, in the ticks within its hours, rounded down to whole warmth. It's never more than the sun sent in those hours. The order is met exactly when the tally is in the range that it asks for. A day skips no tick, counts none twice, and runs just as far as it's asked to.

**Each lens is mounted once at most.**
- Proved: no rig has a lens twice, a lens from outside that day's drawer, or two lenses that fail the check for room. Mounting, moving or taking down a lens leaves the others as they were.
- Checked at run time: a saved rig, as it's read. One that breaks these rules is dropped.
- Only tested: that the check for room keeps the glass from touching, that a lens is given room whenever there is some, and Undo.

**A borrowed lens stands exactly as it does on the day that it came from.**
- Proved, of copying one rig's lenses to another: each lens ends up just as you had it or just as the other day has it, and none of yours is put away. A lens stays behind only if it isn't in the drawer, or would have no room whichever of the others came.
- Only tested: that choosing a day makes that copy, from that day's newest saved rig. So are the menu, the notice, and that the selected lens and the held sun stay.

**A borrowing's notice is true of the open day for as long as it shows.**
- Proved: every toast comes from one action, `news.tell`.
- Only tested: that it ends the toast before, and that a notice goes when the rig or the day changes, against a model of random play from two tabs.

**Scrolling never changes a rig, and never strands the player.**
- Only tested: swipes from every control, and swipes to every control in several shapes of window, before, during and after a run. So are double presses.
- Tried by hand: the touch that stops a gliding page, and a double click that's slower than half a second.

**Borrowing changes no other day's rig and no win, and one Undo takes it back.**
- Proved: borrowing makes a rig for the same day, and saving that leaves the other days' rigs and the wins. It can't reach the code that records a win or turns to another day. If the rig changed, one Undo gives exactly the rig from before, and if it didn't, Undo and Redo are as they were.
- Only tested: that the page saves that rig and keeps those steps, from one tab or two.

**Nothing moves during the day.**
- Proved: running a day never changes its rig or its earlier ticks. No control, key or drag reaches the code that saves a changed rig while that tab's day is running. That rests on Stet's experimental model of a page. Another tab may change the saved rig meanwhile, but the day has its own copy.
- Only tested: that the controls are grayed out, that no lens stays in hand once the day starts, and that the page runs and paints the rig that you built.

**A day is won** exactly when it has reached sunset with every order met, and no meter of thatch has reached its smoke point.
- Proved: that rule, and that only a day that's won is ticked off. Thatch starts the day cold, and in each tick a meter loses a sixth of its heat and gains all the light that lands on it. The smoke point is the heat at which it would settle under that day's number of suns.
- Only tested: that every day can be won, and that the bare sun meets no order and scorches nothing.

**The evening report tells what happened.**
- Proved: each building's total, each ten-minute figure of its chart, and its thatch's peak are those of the day's readings, and the scale cuts off no figure. A peak reaches the smoke point if that roof smoked, and only then. Every roof that smoked is listed once, the earliest first, with its first smoky tick and its hottest meter.
- Only tested: the headline and the replay. So are the signs under the buildings.

**A forecast that's shown as current is what a run would give.**
- Proved: a figure counts as current only for the rig that it was made for, and it's exactly the tally of a whole day's run of that rig. A worth is the difference of two such tallies, with and without that lens. The verdict goes by the same range as a run's.
- Only tested: that the page asks about the rig on screen and the selected lens, that the figures follow each kind of change, and the last run's tally.
- Measured by hand: with Saturday's six lenses, a drag had the same frame times as without the aids, and the figures came within 1.3 seconds. The notice of a worker that won't load was tried by hand too.

**A lens is never credited with more light than a building gets.**
- Proved: in each tick, a row has exactly the energy that lands on its building from rays that met that lens's glass, which is never more than a run of that rig gives the building. A row's warmth and strongest tick are as "Looking ahead" says, and the scale cuts nothing off.
- Only tested: that a chart of an earlier rig is marked, and another day's or lens's is hidden.

**Looking ahead wins nothing, saves nothing and adds no step to Undo.**
- Proved: neither making the figures nor choosing a row can reach the code that saves a win or a change to a rig, or that ends a step of Undo.

**The right lens is blamed.**
- Proved: in the tick when the smoke began, some of the light on the spot had met the blamed lens's glass, and putting away any other such lens would leave at least as much there. Ties go as "Blame and saves" says. A lens is blamed whenever any lens's light was on the spot.
- Only tested: that the bare sun is too weak to start smoke, so that there always is such a lens, that the order of mounting makes no difference, that the sentence and "Adjust" use that lens, and that the sentence stays the same once the rig has changed.

**Damage to one rig or win costs no other.**
- Proved: a save is salvaged if it can't be read whole, and only then. Of the rigs and wins that are picked out of it, the week keeps every win and each day's first rig. No week has two rigs for a day.
- Not noticed: damage that leaves the save readable. If the name of its list of wins or rigs is garbled, that whole list is dropped, with no notice.
- Only tested: picking the rigs and wins out of the text, against a model of generated saves. So are the notice, "progress.unread", and that the salvage is what the page shows and saves.

**A tab never erases what another has saved,** unless both save within a few milliseconds.
- Proved: putting one day's rig into the saved week leaves the other days' rigs and the wins. Finishing a day or turning to another changes no rig and takes no win away. All saving goes through one function, `diary.save`, and no control can call for a blank week to save, except in salvaging a damaged save.
- Only tested: that each save starts from the newest week, even one that this tab hasn't heard of, and that a change to a rig is saved as that alone.

## What the model leaves out

The world is flat, and is worked out every two minutes with five rays to the meter. One warmth is what a meter of full sunlight brings in a minute. Light that a face partly reflects is lost, but light that it wholly reflects is followed, until its path has 24 legs. A lens's brass rims and corners stop light. Colors don't spread. Poles, smoke and the scenery cast no shadows, and smoking thatch doesn't burn down.

Beyond the brief, the player also chooses where each pole stands, and the dairy's order has an upper limit.

## The code

It's all in site/src.

| | |
|-|-|
| The light | optics, arc, lens, town, sun, light, heat |
| The game | order, week, rig, day, report, glance, forecast, beam, grip, progress, salvage, trail, loan |
| The page's state | diary (what's saved), workshop (building), lookahead (the aids to aiming), daytime (running), news (the toast), keys, double_press |
| The canvas | paint/ |
| The markup | app, views/ |

The first two rows have no vars or views. rigs.tests has a solution to each day, polygons.tests has the slow model of the light, diary.tests has a model of saving, Undo and the notice, workshop.tests has the cases of borrowing, and touch.tests has those of scrolling.

The page uses Stet's look, icons, dialog, menus, tabs, toasts, tooltips, shortcuts, data_table and undo. It leaves out extra/zoomable, which pans by dragging, because here a drag moves a lens and the whole town has to stay in sight. The notice of a damaged save is the look's alert and not a toast, which would cover part of the page for as long as it stayed. The charts are SVG written by hand, since there's no part for them.
