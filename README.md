# The Giant's Spare Spectacles

A puzzle about lenses, drawn on a canvas. A giant has left a drawer of spectacles, and you mount them on poles so that the sun warms the bathhouse at dawn and the bakery at noon, without making any thatch smoke. There are six days to win, in any order, each with its own orders, drawer and weather.

1. **Mount.** Pick a lens from the drawer. Drag it, its gold tilt handles and its blue curve knob, or use the sliders.
2. **Aim.** Click an order to hold the sun in its hours, or slide the sun yourself.
3. **Run the day.** Nothing may move until sunset. The evening report then charts each building's warmth, and replays the moment when each roof began to smoke.

"How to play" lists the keys. Your rigs and wins are saved in the browser.

    stet run --watch    # serves the page, and needs Node 22.15 or later
    stet test           # the page tests need Chromium
    stet prove
    stet release        # writes the site to site/dist

It's written in Stet, whose pages are experimental. This one has been tried only in Chromium.

## The rules, and how each is kept

**Rays bend by the glass that they cross.** It's proved that the function which bends a ray at one surface obeys Snell's law to a millionth, given a heading and a normal of unit length, and turns a ray back only at the critical angle or past it. Finding the surface, its normal and the glass on each side is only tested: against the lensmaker's equation, a prism, a flat pane, and a slow polygon model of the glass on generated lenses.

**Lenses never add energy.** It's proved that a ray's energy never rises along its path, that a building gets exactly the energy of the rays that end on it, and that in any tick the town gets no more than the sun sent. How strong the sun is, where a ray ends and how much each face takes are only tested.

**An order is met only by heat in its hours.** It's proved that an order is met just when the warmth that reached its building within its hours is in the range that it asks for, and that a day skips no tick and counts none twice.

**Each lens is mounted once at most.** That's proved of every rig, as is that its lenses come from that day's drawer and keep a set distance apart. That this distance keeps the glass from touching is only tested. A saved rig is checked as it's read, and the game starts afresh if it breaks these rules.

**Nothing moves during the day.** It's proved that running a day never changes its rig. That the page's controls are locked meanwhile is only tested.

**A day is won** just when it has reached sunset with every order met, and no meter of thatch has reached its smoke point. That's proved, and so is that a roof's smoke is dated to the first tick in which it did. How thatch heats and cools, and which lens is blamed, are only tested.

Nothing that the page draws or prints is proved. Page tests read back its figures, its charts and some of its pixels. Tests also show that every day can be won, and that the bare sun meets no order.

## What the model leaves out

The world is flat, and is worked out every two minutes with five rays to the meter. One warmth is what a meter of full sunlight brings in a minute. Light that a face partly reflects is lost, but light that it wholly reflects is followed. Colors don't spread. Poles, smoke and the scenery cast no shadows, and smoking thatch doesn't burn down.

Beyond the brief, the player also chooses where each pole stands, and the dairy's order has an upper limit.

## The code

It's all in site/src.

| | |
|-|-|
| The light | optics, arc, lens, town, sun, light, heat |
| The game | order, week, rig, day, report, glance, grip, progress |
| The page's state | diary (what's saved), workshop (building), daytime (running), keys |
| The canvas | paint/ |
| The markup | app, views/ |

The first two rows have no vars or views. rigs.tests has a solution to each day.

The page uses Stet's look, icons, dialog, tabs, toasts, tooltips, shortcuts, data_table and undo. It leaves out extra/zoomable, which pans by dragging, because here a drag moves a lens and the whole town has to stay in sight. The charts are SVG written by hand, since there's no part for them.
