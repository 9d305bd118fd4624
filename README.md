# Unravel and Reknit

A sweater of 50,000 stitches lies on a table, and comes apart from the neck down. Its stitches run as beads along threads. Each brass junction sends a bead toward the needles if it will be wanted soon, and otherwise to a spool. The needles knit a new sweater of 40,000 stitches from the hem up, and then a scarf of the 10,000 that are left. It's drawn by WebGPU.

    stet run     # serves it at http://127.0.0.1:8080
    stet test    # the page's tests draw in software, and take a few minutes

## What you can do
- **Watch.** With Hands-free on, it starts by itself, mends its own stalls and goes on to the next sweater. Changing anything turns that off.
- **Paint** on the chart, or start from one of four designs and three old sweaters. The scarf's stripes change as you use up a color. You can go on painting ahead of the needles while they knit.
- **Draw a thread** by dragging from a ring or a spool. Threads run one way, beads take the shortest route, and a thread that ends on bare table makes a new junction.
- **Add a spool, or snip** anything but the first and last rings. The stitches on what you snip go back on the old sweater.
- **Mend a stall.** A red ring marks what's stuck, and a dashed spool or shortcut shows what would help. Take that advice, or find a way of your own.
- **Look closer** with the wheel or a pinch. The two magnifying glasses follow the work, or the pointer when it's on a sweater.

## The rules
Only `Stock`, in stock.stet, can move a stitch. These are **proved**, whatever the rest of the program asks of it:
- The number of stitches of each color never changes. Those in the old sweater, on their way, on spools and knitted always add up to the sweater that there was at first.
- A spool holds at most 2,500 stitches, and takes one whenever it has room. It gives back its newest first, and only winding and unwinding change what's on it.
- The needles take a stitch exactly when it's the color that the pattern calls for next. What's knitted is always the start of the pattern, and is never undone.
- The shortage of each color is counted correctly. Unraveling can begin exactly when nothing is short, and until then the sweater stays whole.
- Once it has begun, a pattern that would run short is refused, so there's always enough unknitted yarn to finish.

It's also proved, in bench.stet, that both ends of every thread are on something, and that the first and last rings are always there. The search for a place for a new spool is proved to give only a spot where one fits, and to give one unless the table is full: it has more than 190 of its 192 threads, or a spool fits at none of the spots, which are 20 units apart. That proof leaves out the test of whether a spool fits, which also limits a table to 64 rings and spools.

These are **only tested**:
- A junction sends a stitch to the needles if its turn will come by about the time it gets there. Otherwise the stitch goes to a spool of its own color, or an empty one. When the needles lack a color, it may go on top of one that they don't want yet, which is dug out later. A stitch that they're waiting for leaves the top of its spool before another color is wound on.
- Whatever threads are drawn, the knitting gets on or a stall is shown. Beads use threads that lead back like any others, but while the needles wait, a bead on its way to a spool never takes the same thread twice. If it has no other way, it stops until they knit or the table changes.
- Taking the advice at each stall finishes the knitting. That's tried for every sweater with every design, with each thread back between the first three rings, for random stripes, and after random changes to the threads. On a full table there may be no advice.
- The scarf uses exactly what the design leaves. "Make do" recolors only the stitches that had no yarn. After unraveling begins, the brush stops when its color runs out, and can't change the next 1,400 stitches.
- The shortage, the counts and the stalls are shown on the page, and the sweaters, chart, threads, beads, rings, spools, needles and glasses are in the picture. No proof covers what's drawn. It has only been run on Chromium's software GPU.

## The code
It's all in site/src.

| Files | |
|-|-|
| yarn, spool, stock | the proved rules |
| bench, curve, routes | the junctions, spools and threads, and the ways across them |
| machine, orders, holding, stall | what moves in each tick, and why nothing does |
| piece, layout, sweaters, designs, scarf, shortage, job | the garments and their patterns |
| world, hand, brush, helper, camera, loupe, beads | the table, and what the pointer and the clock do to it |
| app, surface, bars, help, desk, report | the page |
| draw/ | the shaders |

The page uses Stet's look, icons, dialog, toasts, tooltips, shortcuts, gestures and undo. It leaves out extra/zoomable, which enlarges markup, where this canvas has to be drawn again at each scale. The six yarns are buttons and not a table, so there's no data_table. The tools have no panels, so they aren't tabs, and the two short lists are plain selects, which need no menu or combobox.
