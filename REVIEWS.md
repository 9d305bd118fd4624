# Reviews

## 2027-01-09, at c4a1079
Three bugs were found. A stitch is given as (row, column), as in TICKET.md, and each input begins on a fresh page with Hands-free off.

### What was tried
- The built page in Chromium, on its software GPU: Mirror by mouse and by touch, a pinch, a right click, a stroke let go over a bar, the shortcuts from the lists and the help, and Undo after "Make do", a Swap and a change of design.
- Through `World`, 550 whole jobs with random strokes, Fills and Swaps, Mirror on and off, "Match my yarn", "Make do", an Undo, and up to 164 random presses and drags of the table's tools, before and during the knitting. Also 12 sweaters in a row on each of six kept tables. Taking the advice finished every one, with no panic, no full table and no stall of unknown cause.
- Each sentence that README.md calls proved, against its claims and their callers.

### Bugs, worst first
**1. Once unraveling has begun, Undo passes over "Make do" and erases the painting before it.** Seen in Chromium and through `World`.
- Input: with Fair Isle and Fox, turn Mirror on and dab madder at (120, 30). Choose Icelandic. Press "Make do", "Unravel", and then Undo, once.
- Right answer: the two spots stay. Undo takes back "Make do", or says why it can't. README.md says that "Make do" is a step for Undo, that Undo passes over "paint that the needles have reached", and that it "leads back to a painting whatever has been chosen since". The needles have only ordered 1,400 stitches, and "Make do" changed none of the first 21,210.
- What it did: with no message, it erased both spots, left the sky in the colors of "Make do", and disabled Undo. There's no Redo, so the painting is lost. Choosing Fair Isle again brings back neither the spots nor the plain Fox: that chart is short of 3,657 madder and 635 sky.
- With no painting before it, the refusal is untrue. Choose Icelandic, and press "Make do", "Unravel" and Undo. It says "That part is knitted, or its stitches are on their way.", though nothing is knitted and the first stitch that "Make do" changed is 19,520 beyond the ordered ones. All nine pairings that start short do the same.

**2. After the list of designs has been used, the key for "Unravel, or pause" replaces the design, and throws the knitting away.** Seen in Chromium, with real clicks and keys.
- Input: choose Icelandic and then Sunrise from the two lists, and press P. Or, during the knitting, click the list of designs, close it with Escape, and press P.
- Right answer: it unravels, or pauses, as the help says that P does. Nobody asked for another design.
- What it did: it changed the design to Plain stripes. In the second case, which had Hands-free on, the 20,739 stitches knitted so far went back to 0 with no warning, and Undo was disabled. S, the key for Spool, changed the design to Sunrise in the same way.

**3. A stall is shown late after a long thread is snipped.** This one is small. Seen through `World`.
- Input, in the table's units: snip the ring at (835, 530), and the spools at (745, 170) and (700, 730). Draw a thread from the first ring through (600, 900), (1250, 900), (600, 800), (1250, 700), (600, 600) and (1250, 60) to the ring at (1030, 440). Unravel for 3 seconds at 1×, and snip that thread.
- Right answer: a stall and its advice about a second later, when the last bead stops. README.md says that a stall means that nothing moves, and it called it proved that there's one exactly when the table has come to rest.
- What it did: nothing moved after 1 second, and the stall came after 19.5.

### For the owner to decide
These look deliberate, or are gaps that README.md names, but each could hurt a user.
1. **Should an Undo that lacks the yarn make do without saying so?** With Fair Isle and Fox, swap (120, 30) with sky. Press "Match my yarn", "Unravel" and Undo. The chart differs from the earlier one in 13,582 stitches, and 2,800 get a color that they had in neither. There's no message and no Redo. A Fill or a Swap that lacks the yarn is refused.
2. **Should a stroke that starts on the knitted part paint the rest of its way?** At Fox's first stall, the fine brush in madder paints 439 stitches from (100, 70) down to (200, 70). Drawn upward, the same stroke paints none, and is told that it's too late.
3. **Should Undo say that a replaced painting is still there?** Paint, choose Icelandic and Sunrise, dab gold at (217, 123) with the fine brush, and press "Unravel" and Undo. It only says that it's too late, which README.md says it does "if that's all there is". Nothing tells the user that the way back to the painting is through "Start over".
4. **With Mirror on, should a Fill on a patch that's already the chosen yarn color its twins?** A gold Fill on Sheep's sun (45, 85) does nothing, though a gold dab there paints the twins. So a finished patch can't be copied across in one press. The last session asked this too.
5. **Should a dab that changes nothing turn Hands-free off?** With it on, a madder dab on the fox's forehead (85, 123) does, and is no step for Undo. A Fill there is meant to leave it on.
