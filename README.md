# Unravel and Reknit

A sweater of 50,000 stitches lies on a table, and comes apart from the neck down. Its stitches run as beads along threads. Each brass junction sends a bead toward the needles if it will be wanted soon, and otherwise to a spool. The needles knit a new sweater of 40,000 stitches from the hem up, and then a scarf of the 10,000 that are left. It's drawn by WebGPU.

    stet run     # serves it at http://127.0.0.1:8080
    stet test    # the page's tests draw in software, and take a few minutes
    stet prove   # proves the claims

## What you can do
- **Watch.** With Hands-free on, it starts by itself, takes its own advice and goes on to the next sweater. Changing anything turns that off.
- **Paint** on the chart, or start from one of four designs and three old sweaters. The scarf's stripes change as you use up a color. You can go on painting ahead of the needles while they knit.
- **Fill or Swap,** which are beside the three brushes. Fill gives the chosen yarn to the patch that you press. Swap makes the color that you press and the chosen yarn trade places all over the new sweater. Rest the pointer on the chart, and the stitches that would change light up with green dots.
- **Mirror,** which is the switch beside them, paints both sides at once. A brush or a Fill then does on the other side of the sweater what it does on this one.
- **Match my yarn** when the pattern is short. It keeps the picture, and gives it the colors that suit the old sweater best. "Make do" can finish the job.
- **Undo** a stroke, a Fill, a Swap, a "Match my yarn", a "Make do", or the choice that replaced a painting. A replaced painting comes back whole, with its old sweater, so the knitting starts over.
- **Draw a thread** by dragging from a ring or a spool. Threads run one way, beads take the shortest route, and a thread that ends on bare table makes a new junction.
- **Add a spool, or snip** anything but the first and last rings. The stitches on what you snip go back on the old sweater, and so do those whose way to the needles led through it. Once you've changed the table by hand, it's kept for the next sweater.
- **Mend a stall.** A red ring marks what's stuck, and a dashed spool or shortcut shows what would help. Take that advice, or find a way of your own.
- **Shorten a long wait.** The top bar says when the needles are kept waiting, and after a minute there's advice for that too, while the beads go on moving.
- **Look closer** with the wheel or a pinch. The two magnifying glasses follow the work, or the pointer when it's on a sweater.
- **Use the keyboard.** Tab to the table, and the arrows move a crosshair, a pixel at a time with Shift. Hold Space to press or drag, and zoom with + and −. Tab also reaches Fill, Swap, Mirror and "Match my yarn".

## The rules
### Settled by the owner
- Three or more short colors are listed with commas, and "and" before the last. Two have only the "and".
- Nothing is saved between visits for now. The browser asks before a painting or a hand-built table is left, though a phone may close a tab without asking. "Make do" counts as painting.
- Undo covers only the chart, 40 steps back, and there's no Redo. A snip is final.
- A table with no gap left for a spool counts as full.
- A bead whose only way on is a thread that it has taken has "nowhere to go".
- One wait digs at most 50,000 stitches, and a stall with no known cause says that the color "isn't getting through".

### Long waits
A stall means that nothing moves, so a long wait isn't one. A wait is counted from the start of unraveling, the last stitch knitted or the last change to the rings, spools and threads, whichever is latest. Painting doesn't end it. Its seconds are those of 1×, so they pass ten times as fast at 10×, and not at all in a pause.
- From 10 seconds, the top bar says "Waiting: the needles want madder.", naming the color of their next stitch.
- From 60 seconds, a red ring and a spool or shortcut are shown too. There are none if that stitch is on its way, or the table is full, even where a shortcut would still fit.
- That advice is aimed at what holds the color up, but it isn't always needed: the stitch may have been about to come by itself. Nor is one piece always enough. It stays in one place until the wait ends or the stitch sets off, and Hands-free takes it after its countdown.
- A stall takes the place of both, and has a countdown of its own. "Paused." takes the place of the message, and the advice stays.

### Recoloring
One of the three brushes, Fill and Swap is chosen at a time, and choosing a yarn leaves that alone. Off the chart, the pointer still uses Thread, Spool or Snip.
- Fill and Swap act once, on the stitch that's pressed. Dragging on from there neither recolors more nor moves the table. A press where there's no stitch, or on one that's already the chosen yarn, does nothing.
- A patch is every stitch of one color that can be reached through that color by steps up, down, left and right. It never crosses a corner or a gap.
- Before unraveling, either may leave the pattern short. After that, the stitches that a brush can't paint stay as they are, and a patch doesn't run through them. A press on one says that it's too late, even if it's the chosen yarn already. A press that would leave a color short changes nothing, and says by how much.
- The mark takes the place of the brush's ring, and shows the stitches that a press would recolor. It still shows them if there isn't the yarn, and the press is then refused.
- A colorway gives each of the six colors a different yarn. "Match my yarn" takes the one that's short of the fewest stitches in all, then the one that recolors the fewest, and then the one that gives indigo the earliest yarn in the bottom bar, then cream, and so on. It's disabled if the chart is in that colorway already, and Hands-free never presses it.
- Each of the three is one step for Undo, and counts as painting. One that changes nothing or is refused is no step, and leaves Hands-free as it was. Choosing Fill or Swap, or pressing "Match my yarn", ends a stroke that's being made.

### Mirror
A stitch's twin is in the same row, as far from the right edge of the grid as the stitch is from the left. Ten stitches at the tip of the collar have none, and are painted alone. The switch is off on a fresh page, and stays as it's set when the sweater or the design changes. Turning it on or off changes no stitch, is no step for Undo, and leaves Hands-free alone. Swap, "Match my yarn", "Make do" and Undo take no notice of it. While it's on:
- A thin line runs down the middle of the chart, and the brush's ring shows on both sides.
- A brush also paints the twins of the stitches that it passes over, even where those stitches are the chosen yarn already, or can no longer change.
- A Fill also gives the chosen yarn to the twins of its patch, whatever their colors, and doesn't spread from them. Its mark shows those that would change. A press on a stitch that's already the chosen yarn still does nothing, whatever color its twin is.
- A stroke or a Fill is one step for Undo, with both of its sides. If the switch is turned during a stroke, the rest of that stroke follows it.
- Once unraveling has begun, a twin that can no longer change stays as it is. A Fill is refused unless there's yarn for both sides. A brush that runs dry paints in the order of knitting, so its two sides stop in the same row, and may differ in that row.

### Undo, once unraveling has begun
- It takes the latest step that would give an earlier color back to a stitch that can still change. So it passes over paint that the needles have wholly reached, and says that it's too late if that's all there is.
- If there's yarn for it, every stitch that can still change gets its color from before that step.
- If there isn't, it's refused in the same words as a Fill. It then changes nothing, keeps all its steps, leaves Hands-free and a stroke that's being made alone, and doesn't go on to an older step. After "Start over", that step can be undone.

### Keys and pointers
- The shortcuts in the help work with the focus on a closed list too, and their keys choose nothing from it, even with Shift. The arrows and other letters do choose from it. An open list keeps every key for itself.
- A stroke or a thread follows only the pointer that began it, which is the mouse, a finger or the crosshair. Another that presses on the table ends it, and one that only moves is ignored.
- While the mouse's button or a finger is down on the table, the arrows, Space, + and − do nothing, wherever the focus is. They work again once it's lifted.

### Limits
- Choosing a design doesn't ask first, even during the knitting. So a key that chooses from a list starts the knitting over: the arrows or a letter that's no shortcut in a closed list, and any letter in an open one.
- Zoomed in, Snip reaches well beyond the thread that's drawn.
- In high contrast, the yarns' buttons lose their colors.
- After two crashes of its GPU close together, Chromium gives the page none for about two minutes. The page says that it needs WebGPU until then, and goes on with nothing lost.

### Proved
These are about one job, which is one old sweater being knitted into one new one. Starting over, changing the sweater or the design, or bringing back a replaced painting begins a new job, which never starts out paused. No proof covers how a click, a touch or a key becomes a command, or what's drawn.

**Stitches.** These hold however the table is laid out.
- The number of stitches of each color never changes. Those in the old sweater, on their way, on spools and knitted always add up to the sweater that there was at first.
- A spool holds at most 2,500 stitches, and gives back its newest first. Only winding and unwinding change what's on it. It can take a stitch whenever it has room, but which stitches are sent to it is only tested, and a table can stall while spools of other colors have room.
- The needles take a stitch exactly when it's the color that the pattern calls for next. What's knitted is always the start of the pattern, and is never undone.
- Unraveling can begin exactly when nothing is short, and until then the sweater stays whole. Once it has begun, a pattern that would run short is refused, so there's always enough unknitted yarn to finish.

**Counts.** These are proved of the `Report`, which is what the page's bars are told to show.
- Its four counts are those of the stitches themselves, and add up to 50,000. Each color's shortage and spare yarn are right for the pattern as it is now.
- It says that the pattern is short exactly when it is, and its message then has an entry for every color that's short. The wording of an entry is only tested.
- It says "Finished" exactly when all 50,000 are knitted.
- While the knitting runs, its message ends with "You can still paint." exactly when some stitch of the new sweater can still change, which is until 38,600 are knitted.

**The pattern.**
- The scarf uses exactly what the design leaves. If the design is short, the scarf doesn't add to that.
- "Make do" recolors the stitches that had no yarn, and no others, and leaves nothing short. They're the ones that the chart is told to stripe in pink.
- Once unraveling has begun, nothing can change the next 1,400 stitches.
- Each move of the brush paints only the stitches that it passes over, and with Mirror on, their twins. It paints all of those that can still change, unless its color runs out during the knitting. Then it paints the ones that will be knitted soonest.
- Which stitches the brush passes over is only tested, and so is whether a press begins a stroke. A press that's well below all the rows that can still change is refused, and dragging on from there paints nothing.
- Once unraveling has begun, no stroke or Undo leaves a color short. A brush runs dry, and Undo is refused.
- A stitch that Undo changes gets the color that it had before one of Undo's steps.
- Among the steps since the design was chosen, Undo takes the latest that would change a stitch that can still change, and gives all such stitches their colors from before it. If unraveling has begun and there isn't the yarn for that, it's refused, and takes no older step.
- An Undo that changes no stitch keeps all its steps, and one that's refused for lack of yarn changes nothing at all. That the right charts are kept as steps, how many an Undo uses up, that the table takes up the chart which Undo has worked out, bringing back a replaced painting and the words of a refusal are only tested.

**Recoloring.**
- A patch has exactly the stitches that can be reached from the pressed one, through its color, by steps between neighbors on the grid that can still change. Fill gives them the chosen yarn, and with Mirror on, those of their twins that can still change. It changes no others.
- Swap trades its two colors on every stitch that can still change, and on no others. It and "Match my yarn" keep the picture: among those stitches, two are the same color afterward exactly if they were before.
- A Fill or a Swap where the pointer rests recolors exactly the stitches that the chart is told to mark, or none if it's refused. It's refused exactly when the stitch can't change, or when unraveling has begun and a color would run short. Which stitch is under the pointer, how the mark is drawn and the words of a refusal are only tested.
- "Match my yarn" gives a short chart the best of all its colorways, by the three rules above. Afterward no colorway of the chart is short of fewer stitches. The `Report` enables it exactly when it would change a stitch.
- Any of the three that changes no stitch leaves the job as it was, with its steps for Undo. That one which does is a single step, and what becomes of Hands-free and of a wait, are only tested.

**Mirror.**
- The twins that a brush and a Fill paint are exactly the stitches in the same row, as far from the other edge of the grid. With Mirror off, neither paints a stitch for being a twin.
- Turning it on or off leaves the job as it was, with its steps for Undo, and leaves Hands-free alone. That it stays as it's set, that both sides are one step, that "Match my yarn", "Make do" and Undo take no notice of it, and the line and the rings, are only tested.

**Beads.** A tick is one step of the table, and there are 240 in a second at 1×. A wanted bead is bound for the needles, and a spare one for a spool.
- Both ends of every thread are on something, and the first and last rings are always there. A thread is never being drawn from something that has gone.
- A spare bead is on the loose end or on a thread that exists, and only goes on by a thread that starts where it is. A wanted bead has a route from where it set off to the last ring, along threads that exist and join at junctions. A snip leaves no stitch on what it removes.
- A junction or a spool sends its stitch to the needles exactly when threads lead there and it's wanted soon. It's wanted soon if one of the pattern's next 1,400 places needs its color, has no bead coming, and would come up at most 200 stitches after it arrived. A place that it would be late for is left to a nearer spool, if one had that color on top earlier in the tick.
- Every thread and spool gets its turn in each tick, and the needles never turn away the bead that has come for their place.
- A bead may take any thread again once the needles knit or the table changes.

**Stalls.**
- Whatever threads are drawn, a table that's left to run finishes or stalls. While the needles wait, a bead on its way to a spool never takes the same thread twice, and at most 50,000 stitches are dug off spools. That limit is checked at each dig, and reaching it would end in a stall. No table is known to come near it.
- A stall is only shown while there's knitting to do and no bead is on its way. It's shown in the frame that finds it, but how soon that is after the last bead stops isn't proved, and it can be late after a long thread is snipped.
- When a stall is found, it names the color that the needles want, and has advice unless the table is full. That the advice helps is only tested.
- The search for a place for a new spool gives only a spot where one fits, and gives one unless the table is full: it has more than 190 of its 192 threads, or a spool fits at none of the spots, which are 20 units apart. That proof leaves out the test of whether a spool fits, which also limits a table to 64 rings and spools.

**Waits.**
- A wait grows by one with each tick, and starts again exactly when a stitch is knitted or the table is changed. Turning seconds into ticks is only tested.
- The `Report` says that the needles are waiting exactly when they've waited 10 seconds and aren't paused or stalled, and it has the color of their next stitch. The message's wording is only tested.
- Outside a stall, it has advice exactly when they've waited 60 seconds, their stitch isn't on its way and the table isn't full. A job's advice for a wait never changes into other advice. Where it's aimed, and that taking it adds a spool or a thread, are only tested.

**Panics.** In the code that moves stitches, no index, lookup or sum can fail, short of a count reaching 2^56. That leaves out the search for routes and advice, the pattern, the pointer and the drawing, where a panic would stop the table.

The proofs set no useful limit on how long a wait may last.

### Checked as it runs
- The old sweater's shape has 50,000 stitches, and the new one's has 40,000. That's checked when the page opens.
- A bead that reaches a spool was counted as on its way there.

### Only tested
- A route is the shortest one.
- A stitch that isn't wanted soon goes to the fullest spool of its own color, or an empty one. When the needles lack a color, it may go on top of one that they don't want yet, which is dug out later. A stitch that they're waiting for leaves the top of its spool before another color is wound on.
- Beads use threads that lead back like any others. One whose only way on is a thread that it has taken stops, and goes on once the needles knit or the table changes.
- A stall's cause and advice are right, and taking the advice at each stall finishes the knitting. That's tried for every sweater with every design, with each thread back between the first three rings, for random stripes, and after random changes to the threads. On a full table there may be no advice, and the stall then says that the table is full. If no cause could be found, it would say that the color "isn't getting through". The tests fail if that happens, or if the limit on digging is reached.
- Taking every piece of advice, in waits as well as stalls, finishes the knitting, and advice that's left alone changes nothing about how the stitches move. That's tried on tables with random snips and very long threads, beside a second machine that's never asked for advice.
- Undo agrees with a slow model, after random changes before and during the knitting. It leads back to a painting whatever has been chosen since, though that may take a "Start over", and nothing in the bars takes away a table that was built by hand.
- A ring or a spool can only be put on the part of the table that a window of any shape shows.
- Zoomed out, in any window from 640 × 360 or 360 × 640 up, neither bar covers any of the table, the counts are clear of the starting table's rings and spools, and every control is in reach. The table doesn't shift when the message changes, and a message that's too long for its box would scroll. That's tried in 49 windows, with a mouse and with a touch screen, in Chromium's fonts.
- What the pointer is on is what's drawn under it, in a window of any size and at any zoom.
- Strokes along a row, Fill, Swap and their marks agree with slow models, for random presses before and during the knitting, with Mirror on and off. "Match my yarn" agrees with one for every sweater with every design, and for small random charts.
- Every shortcut does what the help says from either closed list, a switch or a button, and chooses from no list.
- A stroke or a thread by the mouse, a finger or the keys comes out the same while the others are used.
- A pinch changes nothing on the table, unless its first finger had begun to drag alone. The keys do all that the mouse does.
- If the browser takes its GPU away, the table is drawn again once there's another, with the painting, the table, the knitting and Undo's steps as they were. That's tried with the tab hidden and shown before, during and after one loss or two.
- The clock and the pointer drive the table as they should, the bars show what the `Report` says, and the sweaters, chart, mark, Mirror's line, threads, beads, rings, spools, needles and glasses are in the picture. No proof covers what's drawn. It has only been run on Chromium's software GPU.

## The code
It's all in site/src.

| Files | |
|-|-|
| yarn, spool, stock | the stitches, and the only ways to move them |
| bench, curve, routes | the junctions, spools and threads, and the ways across them |
| machine, dispatch, rewiring, orders, holding | what moves in each tick, and when the bench changes |
| settling, stall | why the moving always ends, and what holds up the needles |
| piece, layout, sweaters, designs, scarf, shortage, job | the garments, each stitch's twin, and the patterns |
| patch, recoloring, colorway | Fill, Swap and "Match my yarn" |
| world, hand, brush, helper, camera, loupe, beads | the table, and what the pointer and the clock do to it |
| app, surface, crosshair, bars, help, desk, report | the page |
| draw/ | the shaders |

The page uses Stet's look, icons, dialog, toasts, tooltips, shortcuts, gestures and undo. It leaves out extra/zoomable, which enlarges markup, where this canvas has to be drawn again at each scale. The six yarns are buttons and not a table, so there's no data_table. The tools have no panels, so they aren't tabs, and the two short lists are plain selects, which need no menu or combobox.
