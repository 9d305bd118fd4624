# Reviews

## 2027-01-09, at c4a1079
Three bugs were found. A stitch is given as (row, column), as in TICKET.md, and each input begins on a fresh page with Hands-free off.

### What was tried
- The built page in Chromium, on its software GPU: Mirror by mouse and by touch, a pinch, a right click, a stroke let go over a bar, the shortcuts from the lists and the help, and Undo after "Make do", a Swap and a change of design.
- Through `World`, 550 whole jobs with random strokes, Fills and Swaps, Mirror on and off, "Match my yarn", "Make do", an Undo, and up to 164 random presses and drags of the table's tools, before and during the knitting. Also 12 sweaters in a row on each of six kept tables. Taking the advice finished every one, with no panic, no full table and no stall of unknown cause.
- Each sentence that README.md calls proved, against its claims and their callers.

### Bugs, worst first
**1. Once unraveling has begun, Undo passes over "Make do" and erases the painting before it.** Seen in Chromium and through `World`.
- Input: with Fair Isle and Fox, turn Mirror on and dab madder at (120, 30). Choose Icelandic. Press "Make do", "Unravel", and then Undo, once.
- Right answer: the two spots stay. Undo takes back "Make do", or says why it can't. README.md says that "Make do" is a step for Undo, that Undo passes over "paint that the needles have reached", and that it "leads back to a painting whatever has been chosen since". The needles have only ordered 1,400 stitches, and "Make do" changed none of the first 21,210.
- What it did: with no message, it erased both spots, left the sky in the colors of "Make do", and disabled Undo. There's no Redo, so the painting is lost. Choosing Fair Isle again brings back neither the spots nor the plain Fox: that chart is short of 3,657 madder and 635 sky.
- With no painting before it, the refusal is untrue. Choose Icelandic, and press "Make do", "Unravel" and Undo. It says "That part is knitted, or its stitches are on their way.", though nothing is knitted and the first stitch that "Make do" changed is 19,520 beyond the ordered ones. All nine pairings that start short do the same.

**2. After the list of designs has been used, the key for "Unravel, or pause" replaces the design, and throws the knitting away.** Seen in Chromium, with real clicks and keys.
- Input: choose Icelandic and then Sunrise from the two lists, and press P. Or, during the knitting, click the list of designs, close it with Escape, and press P.
- Right answer: it unravels, or pauses, as the help says that P does. Nobody asked for another design.
- What it did: it changed the design to Plain stripes. In the second case, which had Hands-free on, the 20,739 stitches knitted so far went back to 0 with no warning, and Undo was disabled. S, the key for Spool, changed the design to Sunrise in the same way.

**3. A stall is shown late after a long thread is snipped.** This one is small. Seen through `World`.
- Input, in the table's units: snip the ring at (835, 530), and the spools at (745, 170) and (700, 730). Draw a thread from the first ring through (600, 900), (1250, 900), (600, 800), (1250, 700), (600, 600) and (1250, 60) to the ring at (1030, 440). Unravel for 3 seconds at 1×, and snip that thread.
- Right answer: a stall and its advice about a second later, when the last bead stops. README.md says that a stall means that nothing moves, and it called it proved that there's one exactly when the table has come to rest.
- What it did: nothing moved after 1 second, and the stall came after 19.5.

### For the owner to decide
These look deliberate, or are gaps that README.md names, but each could hurt a user.
1. **Should an Undo that lacks the yarn make do without saying so?** With Fair Isle and Fox, swap (120, 30) with sky. Press "Match my yarn", "Unravel" and Undo. The chart differs from the earlier one in 13,582 stitches, and 2,800 get a color that they had in neither. There's no message and no Redo. A Fill or a Swap that lacks the yarn is refused.
2. **Should a stroke that starts on the knitted part paint the rest of its way?** At Fox's first stall, the fine brush in madder paints 439 stitches from (100, 70) down to (200, 70). Drawn upward, the same stroke paints none, and is told that it's too late.
3. **Should Undo say that a replaced painting is still there?** Paint, choose Icelandic and Sunrise, dab gold at (217, 123) with the fine brush, and press "Unravel" and Undo. It only says that it's too late, which README.md says it does "if that's all there is". Nothing tells the user that the way back to the painting is through "Start over".
4. **With Mirror on, should a Fill on a patch that's already the chosen yarn color its twins?** A gold Fill on Sheep's sun (45, 85) does nothing, though a gold dab there paints the twins. So a finished patch can't be copied across in one press. The last session asked this too.
5. **Should a dab that changes nothing turn Hands-free off?** With it on, a madder dab on the fox's forehead (85, 123) does, and is no step for Undo. A Fill there is meant to leave it on.

## 2027-01-09, a second look, at 5cf7d37
Three more bugs were found, all in Chromium on the built page. Each input begins on a fresh page with Hands-free off. The last review's bugs weren't tried again, and the code hasn't changed since.

### What was tried
- In Chromium, on its software GPU: losing the GPU with the tab in front and behind, keys during a mouse's stroke, a double click on advice, a thread drawn across its button, the closest zoom, a pinch from one point, turning a phone, high contrast, and leaving the page and coming back.
- Hands-free for 400 seconds at 10×, into a fifth sweater, with the draw calls skipped for speed. The JavaScript heap stayed at 8 to 10 MB.
- Through `World`, 120 whole jobs on crowded tables or with broad bands of paint, which covered all twelve pairings. Taking the advice finished 109. The other 11 had all 192 threads, and stalled saying that the table was full, as README.md allows. There was no panic and no stall of unknown cause, and no wait passed 80 seconds.

### Bugs, worst first
**1. If the GPU is lost while the tab is hidden, the page stops for good, and the painting and the knitting are lost.**
- Input: dab madder at (120, 30), and go to another tab. Take the GPU away, as a long sleep or a driver's reset can. Here that was DevTools' `Browser.crashGpuProcess`. Come back after 5 seconds.
- Right answer: the table is drawn again with the painting, and all goes on. That's what happens if the tab is in front, and the page has a test named "no knitting is lost with the GPU".
- What it did: the table was blank, with "Something went wrong.", and the console said "this Buffer was lost when the GPU was last started". "Unravel", Undo, "Start over" and choosing a design did nothing, and it was still so over half a minute later. Only a reload is left, and nothing is saved. During the knitting, the counts froze in the same way.

**2. Space, + or an arrow during a mouse's stroke paints a band right across the sweater.**
- Input, in a window of 1440 × 900: with the medium brush and madder, press at (100, 215) and drag to (110, 215). Tap Space or +, and let go without moving the mouse.
- Right answer: the 207 stitches that the same stroke paints with no key. README.md says that the brush paints only the stitches that it passes over, and that + zooms.
- What it did: it painted 2,414, in a band from the right sleeve through the fox's muzzle to the left sleeve, and the pattern was short of 932 madder. The up arrow did much the same. At the first stall, + used up all 1,482 spare madder. Undo takes the band back, along with the stroke that was meant.

**3. The top bar says "You can still paint." when nothing can be painted.** This one is small.
- Input: press "Unravel", and take the advice until 39,000 are knitted. Press anywhere on the new sweater.
- Right answer: no such invitation. From 38,600 on, every stitch of the sweater is knitted or ordered, and the scarf can't be painted. That's nearly a quarter of every job.
- What it did: the bar said "You can still paint.", and the press was refused with "That part is knitted, or its stitches are on their way."

### For the owner to decide
1. **Should Snip reach so far when zoomed in?** At the closest zoom in a window of 1440 × 900, a drag on bare table, begun about 120 pixels from a thread, snipped it. Dragging is also how the table is moved, and a snip is final. A mouse sees the thread turn red first, but a finger can't hover.
2. **Should the second half of a double click on advice reach the table?** With Snip chosen, a double click on "Add a spool" at Fox's first stall adds the spool and snips it again, so the stall comes back.
3. **Should presses made while the GPU is away be kept for later?** With the tab in front, a click just after the GPU was lost did nothing, and then painted 97 stitches once it was back.
4. **Should the yarns keep their colors in high contrast?** With forced colors, the five that aren't chosen are the same white circle, with no name beside them. The brushes that aren't chosen are empty buttons.
5. **Should a refusal that's repeated be shown twice?** On a phone of 800 × 360, two taps on the knitted hem put up two toasts, which cover the lower half of the chart and take its touches until they go.
6. **Should "Unravel" keep the focus when it becomes "Pause"?** Enter on it starts the knitting, but a second Enter does nothing until Tab is pressed. P still works.
