# Unravel and Reknit

This is a web page for knitters who hate waste. It lets you watch an old sweater come apart and be knitted into a new one, in a picture of your own, with not one stitch left over. The puzzle is that the colors come off the old sweater in one order, and the new one needs them in another.

The page shows a table from above. On the left lies the **old sweater**, whose 50,000 stitches unravel from the neck down. On the right is the **chart**, a grid with a color for each of the new sweater's 40,000 stitches. It starts as one of four ready-made **designs**, and you can paint on it. The needles knit the chart from the hem up, and then a scarf of the 10,000 stitches that are left. The chart and the scarf together are the **pattern**.

In between, the loose stitches run as **beads** along **threads**. Threads meet at brass **rings**, or junctions. A ring sends a bead on toward the needles if it will be wanted soon, and otherwise to a **spool**, where it waits. When nothing can move, that's a **stall**, and the page offers **advice**: a new spool, or a thread as a shortcut.

## Running it
You need Stet, and a browser with WebGPU.

    stet run     # serves the page at http://127.0.0.1:8080
    stet test    # runs the tests, which draw in software and take several minutes
    stet prove   # proves the claims

## A first job
A **job** is one old sweater being knitted into one new one. This one takes about two minutes.

1. Open the page, and turn off the **Hands-free** switch at the top, or it will start without you in three seconds. If you miss it, reload. The lists at the bottom show Fair Isle and Fox, and the top bar says "There's enough of every color. Paint on the chart, or drag a thread from a ring."
2. In the bottom bar, press **Fill**, which is the paint bucket, and then the green yarn, which is moss. Click the dark blue night on the chart's left sleeve. The old sweater hasn't that much green, so **Unravel** is disabled, and the top bar says "This pattern is short of 16,267 moss, so the pink stripes have no yarn."
3. Press **Undo**, the curved arrow beside the brushes, and there's enough of every color again.
4. Press the pale blue yarn, which is sky, and click the gold moon between the fox's ears. That part of the moon turns blue, and the count under the yarn goes from "1,803 spare" to "201 spare".
5. Press **10×**, and then **Unravel**. The beads set off, and the top bar says "Glowing stitches are wanted soon, and the rest wait on spools. You can still paint."
6. After about five seconds, with 3,396 stitches knitted, it says "Stalled: the needles want cream, but the moss ahead of it has nowhere to go." Press **Add a spool**, which has appeared on the table, and the knitting goes on.
7. It stalls seven more times. Each time, press the button that appears, which is **Draw a shortcut** or **Add a spool**.
8. At the end it says "Finished: a sweater and a scarf, with not one stitch left over." **Next sweater** brings out Icelandic and Sunrise.

## What's proved, in brief
Stet's compiler proves some rules for every possible input. These are the main ones.
- No stitch is ever lost, made or changed in color, however the table is laid out.
- A spool gives back its newest stitch first, and the needles take only the color that the pattern calls for.
- A shortage is reported before unraveling can begin, and nothing that you do afterward can cause one.
- A table that's left to run always finishes or stalls.

It's only tested that taking the advice finishes the job, that a click, a touch or a key does what it should, and that the picture is right. The page has only been run in Chromium, on its software GPU.

## The rules, and what's proved of each
A rule that's marked **Proved** holds throughout any one job, and the others are only tested. No proof covers how a click, a touch or a key becomes a command, or what's drawn.

### Jobs
- There are three old sweaters and four designs. Choosing either begins a new job without asking, even during the knitting, and so does "Start over". The chart is kept unless it's a design that's chosen.
- "Next sweater" brings the next one in the list, with a design that it has the yarn for. It clears away the advice that was taken, unless you've changed the table by hand. Such a table is kept for every job.
- **Proved.** A new job is never paused.
- With Hands-free on, the page starts by itself, takes its own advice and goes on to the next sweater, each after a countdown. It does nothing about a shortage. Changing the chart, the table or the job turns it off, and so does any stroke of a brush.
- Nothing is saved between visits. The browser asks before you leave a chart or a table that you've changed by hand, which includes "Match my yarn" and "Make do".

### Stitches and counts
- **Proved.** The number of stitches of each color never changes. Those in the old sweater, on their way, on spools and knitted always add up to the sweater that there was at first.
- **Proved.** The needles take a stitch exactly when it's the color that the pattern calls for next. What's knitted is always the start of the pattern, and stays knitted.
- **Proved.** The scarf uses exactly what the chart leaves, and never adds to a shortage.
- **Proved.** The page's bars are told the true count of stitches in each of those four places, and each color's true shortage or spare yarn. They're told "Finished" exactly when all 50,000 are knitted. That they show what they're told is only tested.

### Shortages
- **Proved.** Unraveling can begin exactly when no color is short. Until then the sweater stays whole, and the message names every color that's short. Afterward, no change to the chart can leave a color short.
- The message says how many stitches each color lacks. Two colors are joined by "and", and more by commas with "and" before the last.
- **Proved.** "Make do" gives spare yarn to the stitches that had none, changes no others, and leaves nothing short. They're the ones that the chart is told to stripe in pink.
- **Proved.** "Match my yarn" keeps the picture and changes its colorway, which gives each of the six colors a different yarn. It takes the colorway that's short of the fewest stitches in all, then the one that changes the fewest, and then the one that gives indigo the earliest yarn in the bottom bar, then cream, and so on. It's enabled exactly when it would change a stitch.

### The table
- With **Thread**, drag from a ring or a spool. Threads run one way, and one that ends on bare table makes a new ring. With **Spool**, click to add one. Rings and spools can only go where a window of any shape shows them.
- With **Snip**, click to remove something. Its stitches go back on the old sweater, and so do those whose way to the needles led through it.
- **Proved.** The first and last rings are always there, and both ends of every thread are on something. No thread is ever being drawn from something that has gone, and no stitch is left on what's snipped.
- The table is full when it has 64 rings and spools, or more than 190 of its 192 threads, or no gap left for a spool.
- **Proved.** The search for a new spool's place gives only a spot where one fits, and gives one unless the table is full. It tries spots that are 20 units apart, and the proof leaves out the test of whether a spool fits.

### Beads and spools
A **tick** is one step of the table, and there are 240 in a second at 1×. A **wanted** bead is bound for the needles, and a **spare** one for a spool.
- **Proved.** A spool holds at most 2,500 stitches, can take one whenever it has room, and gives back its newest first. Only winding and unwinding change what's on it.
- **Proved.** A ring or a spool sends its stitch to the needles exactly when threads lead there and it's wanted soon. It's wanted soon if one of the pattern's next 1,400 places needs its color, has no bead coming, and would come up at most 200 stitches after it arrived. A place that it would be late for is left to a nearer spool, if one had that color on top earlier in the tick.
- A spare bead goes to the fullest spool of its own color, or an empty one, so a table can stall while other spools have room. When the needles lack a color, it may go on top of one that they don't want yet, which is dug out later. A stitch that they're waiting for leaves the top of its spool before another color is wound on.
- **Proved.** Once they're off the old sweater's loose end, beads only travel along threads that exist and join up, and a wanted bead has such a route to the last ring. That it's the shortest is only tested.
- **Proved.** Every thread and spool gets its turn in each tick, and the needles never turn away the bead that has come for their place.
- **Proved.** A spare bead never takes the same thread twice until the needles knit or the table changes, and may then take any again.
- Threads that lead back are used like any others. A bead whose only way on is a thread that it has taken stops, and is said to have "nowhere to go".

### Stalls and long waits
A **wait** is counted from the start of unraveling, the last stitch knitted or the last change to the table, whichever is latest. Its seconds are those of 1×, so they pass ten times as fast at 10×, and not at all in a pause. Beads still move in a wait, and nothing does in a stall.
- **Proved.** A wait grows by one with each tick, and starts again exactly when a stitch is knitted or the table is changed. Turning seconds into ticks is only tested, and the proofs set no useful limit on how long a wait may last.
- **Proved.** From 10 seconds, the top bar is told that the needles are waiting, and for which color, unless they're paused or stalled. It then says "Waiting: the needles want madder." That wording is only tested.
- **Proved.** From 60 seconds there's advice too, unless the needles' stitch is on its way or the table is full, even if a shortcut would still fit. It isn't always needed, and one piece isn't always enough.
- **Proved.** Whatever threads are drawn, a table that's left to run finishes or stalls. At most 50,000 stitches are dug off spools in one wait. That limit is checked at each dig, and no table is known to come near it.
- **Proved.** A stall is only shown while there's knitting to do and no bead is on its way. It takes the place of a wait, names the color that the needles want, and has advice unless the table is full. How soon it comes after the last bead stops isn't proved.
- **Proved.** Advice doesn't turn into other advice during one wait or one stall, and it's still there in a pause. Where it's aimed, and that taking it adds a spool or a thread, are only tested.
- A red circle marks what's stuck, and the advice is drawn dashed, with a button that takes it. Hands-free gives a stall a countdown of its own. "Paused." takes the place of the message.
- A stall says what its cause is, or else that the color "isn't getting through". If it has no advice, it says that the table is full.
- Taking all the advice finishes the knitting, and advice that's left alone changes nothing about how the stitches move.

### Painting
The pointer paints when it's on the chart, with one of three brushes, Fill or Swap. Anywhere else it uses Thread, Spool or Snip.
- **Proved.** Once unraveling has begun, nothing can change the knitted stitches or the next 1,400. The others are **free**. While the knitting runs, the message ends with "You can still paint." exactly when some stitch of the chart is free, which is until 38,600 are knitted.
- **Proved.** A brush paints the free stitches that it passes over, and no others. During the knitting it runs dry when its yarn is used up, having painted those that will be knitted soonest. Which stitches it passes over is only tested.
- A brush that's pressed well below all the free rows is refused, and dragging on from there paints nothing. Choosing Fill or Swap, or pressing "Match my yarn", ends a stroke that's being made.
- **Proved.** Fill gives the chosen yarn to the patch that you press, and to nothing else. A patch is every free stitch that can be reached through its color by steps up, down, left and right, so it never crosses a corner or a gap.
- **Proved.** Swap makes the color that you press and the chosen yarn trade places, on every free stitch and no others.
- **Proved.** A Fill or a Swap where the pointer rests changes exactly the stitches that the chart is told to mark, or none if it's refused. It's refused exactly when the pressed stitch isn't free, or when unraveling has begun and a color would run short. Which stitch is under the pointer is only tested.
- The mark is made of green dots, in place of the brush's circle, and is shown even if there isn't the yarn. A refusal says that it's too late, or how much yarn is lacking.
- Fill and Swap act once for each press, and dragging on from there neither paints nor moves the table. A press where there's no stitch, or on a free one that's already the chosen yarn, does nothing.

### Mirror
The Mirror switch paints both sides at once. A stitch's **twin** is in the same row, as far from the other edge of the grid. Ten stitches at the tip of the collar have none, and are painted alone.
- **Proved.** With Mirror on, a brush also paints the free twins of the stitches that it passes over, even of those that aren't free or are the chosen yarn already. A Fill also paints the free twins of its patch, whatever their colors, and doesn't spread from them. Nothing else is painted for being a twin.
- So a Fill is refused unless there's yarn for both sides, and a brush that runs dry stops in the same row on both, though they may differ in that row. Only a brush and a Fill are mirrored.
- While it's on, a thin line runs down the middle of the chart, and the brush's circle shows on both sides. A stroke follows the switch if that's turned halfway.
- It's off on a fresh page, and stays as it's set from one job to the next.
- **Proved.** Turning it isn't a change to the job, and doesn't turn Hands-free off.

### Undo
- Undo goes back up to 40 steps, and there's no Redo. It covers only the chart, so a snip is final.
- A step is a whole stroke, a Fill, a Swap, a "Match my yarn" or a "Make do", with both of its sides if it's mirrored. One that changes no stitch is no step. That's proved of Fill, Swap and "Match my yarn".
- Replacing a painted chart with a design is a step too. Undo brings that painting back whole, with its old sweater, so the knitting starts over. It leads back to a painting whatever has been chosen since, though that may take a "Start over".
- **Proved.** Among the steps since the design was chosen, Undo takes the latest that would change a free stitch, and gives every free stitch its color from before that step. So it passes over paint that the needles have wholly reached.
- **Proved.** If unraveling has begun and there isn't the yarn for that, Undo is refused and takes no older step. It then changes nothing at all, so a stroke that's being made goes on.
- **Proved.** A stitch that Undo changes gets the color that it had before one of the steps, and an Undo that changes no stitch keeps them all. That the right charts are kept as steps, and how many an Undo uses up, are only tested.
- An Undo that lacks yarn says so in the same words as a Fill, and works after "Start over". Any other ends a stroke that's being made, and says that it's too late if it has steps but can take none.

### The mouse, fingers and keys
- The wheel or a pinch zooms, and the pointer is always on what's drawn under it. A pinch changes nothing on the table, unless its first finger had begun to drag alone. The two magnifying glasses follow the work, or the pointer when it's on a sweater.
- The keys do all that the mouse does. Tab to the table, and the arrows move a crosshair, a pixel at a time with Shift. Hold Space to press or drag, and zoom with + and −.
- A stroke or a thread follows only the pointer that began it, which is the mouse, a finger or the crosshair. Another that presses on the table ends it, and one that only moves is ignored.
- While the mouse's button or a finger is down on the table, the arrows, Space, + and − do nothing, wherever the focus is.
- The help lists the shortcuts. They work with the focus on a closed list too, and their keys choose nothing from it, even with Shift. An open list keeps every key for itself.

### The window and the GPU
- Zoomed out, in any window from 640 × 360 or 360 × 640 up, neither bar covers any of the table, the counts are clear of the starting rings and spools, and every control is in reach. The table doesn't shift when the message changes, and a message that's too long for its box would scroll.
- If the browser takes its GPU away, the table is drawn again once there's another, with nothing lost, even if the tab was hidden.

## Limits
- A key that chooses from one of the two lists starts the knitting over. In a closed list that's an arrow or a letter that isn't a shortcut, and in an open one it's any letter.
- A stall can be shown late after a long thread is snipped.
- Zoomed in, Snip reaches well beyond the thread that's drawn.
- In high contrast, the yarns' buttons lose their colors.
- A phone may close a tab without asking.
- After two crashes of its GPU close together, Chromium gives the page none for about two minutes. The page says "This page needs WebGPU." until then, but there's no need to reload.

## How the rest is checked
**Panics.** It's proved that no index, lookup or sum can fail in the code that moves stitches, short of a count reaching 2^56. That leaves out the search for routes and advice, the pattern, the pointer and the drawing, where a panic would stop the table.

**As it runs,** the page checks that the two sweaters' shapes have 50,000 and 40,000 stitches, and that a bead which reaches a spool was counted as on its way there.

**The tests** try each rule on examples, including the first job above, and these more widely.
- The advice is taken for every sweater with every design, with each thread back between the first three rings, for random stripes, and after random changes to the threads. Waits are tried with random snips and very long threads, beside a second machine that's never asked for advice. A stall with no known cause fails a test, and so does reaching the limit on digging.
- Strokes along a row, Fill, Swap, their marks and Undo are compared with slow models, for random changes before and during the knitting. "Match my yarn" is compared with one for every sweater with every design, and for small random charts.
- Every shortcut is tried from either closed list, a switch and a button, and each pointer's stroke and thread are tried while the others are used.
- The layout is tried in 49 windows, with a mouse and with a touch screen, in Chromium's fonts. The GPU is lost once or twice, with the tab hidden before, during and after.
- The picture is read back for the sweaters, chart, mark, Mirror's line, threads, beads, rings, spools, needles and glasses.

## The code
It's all in site/src. The code calls the rings, spools and threads the bench.

| Files | |
|-|-|
| yarn, spool, stock | the stitches, and the only ways to move them |
| bench, curve, routes | the rings, spools and threads, and the ways across them |
| machine, dispatch, rewiring, orders, holding | what moves in each tick, and when the bench changes |
| settling, holdup | why the moving always ends, and the cause and advice of a stall or a long wait |
| piece, layout, sweaters, designs, scarf | the garments, each stitch's twin, and the ready-made designs |
| job, chart, undoing | one job, every change to its chart, and Undo |
| brush, patch, recoloring, colorway, shortage | a stroke, Fill, Swap, "Match my yarn" and "Make do" |
| world, hand, hands_free, camera, loupe, beads | the table, and what the pointer and the clock do to it |
| app, surface, crosshair, bars, help, desk, report | the page |
| draw/ | the shaders |

Tests are filed by subject, and a subject's tests on the page come last in its file. Their shared helpers are in testing/.

| Subject | Its .tests files |
|-|-|
| Jobs and counts | world, hands_free, leaving, stock, scarf, designs, readme |
| Shortages | shortage, colorway |
| The table | building, bench |
| Beads and spools | machine, holding, routes, beads |
| Stalls and long waits | stalling, waiting, holdup |
| Painting, Mirror and Undo | brush, recoloring, patch, mirror, undoing |
| The mouse, fingers and keys | surface, touch, keyboard, help |
| The picture, the window and the GPU | app, window, gpu_loss |

The page uses Stet's look, icons, dialog, toasts, tooltips, shortcuts, gestures and undo. It leaves out extra/zoomable, which enlarges markup, where this canvas has to be drawn again at each scale. The six yarns are buttons and not a table, so there's no data_table. The tools have no panels, so they aren't tabs, and the two short lists are plain selects, which need no menu or combobox.
