# Reviews

## 2027-01-08, at b149f2a
Two small bugs. Neither changes a number, a length or a cut.

### Bugs
**1. In a browser that won't store anything, pressing a paper's button adds a blank page to the print.**
- Input: block site data in Chromium, or fill the site's storage. Open `?ball=cube-trim.120.10000`, open Print, and press *A5*. The page says "Your changes couldn't be saved on this device." Print to PDF with that still showing.
- Right answer: two pages. The button says "Print 2 sheets", and the ticket has the sheets print one to a page.
- What it did: three pages, the last one blank. A4, Letter and A3 give two pages for "Print 1 sheet", and printing from Design has the extra page too. The notice was still there after 20 seconds. After *Dismiss*, the count is right.

**2. On a curved sheet, a mark's dots can run off their piece.**
- Input: open `?ball=tetrahedron-fan-trim-trim-trim.289.10000&paper=a4&strips=curved`, and open Print. Look at the joint between piece D2 and its tab, on sheet 9, about 46 mm from the left and 61 mm from the top.
- Right answer: nothing is printed outside the piece's outline. By README.md, only the corner that a cut takes off a mark is printed across the joint, and it's on the piece.
- What it did: a line of dots leaves the strip at the joint, and runs 2.8 mm across the waste paper to the tab's edge. It looks like more of the tab's dashes. G2 and I2 have a stray outline of the same length.
- It's rare: no other design that was tried had it, nor did this one at 120 or 300 mm. These strips are 2.4 mm wide, so the sheets already say "Too narrow to cut and read."

### For the owner to decide
- **Should a press on the ball replace the remembered place?** On Takraw, go to strip E in Weave, and press "13 under B". Then press the number 13 on the ball. Strip B is on top there, so the guide jumps to B's first crossing, and remembers that. Undo doesn't bring the place back, nor does it after *Start over*. The hint says "Press a crossing", and nothing says that the ball can be pressed.
- **Should a damaged link say so?** A link that ends `&strips=curved.`, with a sentence's period, gives 16 straight pieces for cube-trim on A5, where 12 curved ones were sent. `?ball=cube-trm.120.10000` gives a plain cube. There's no notice, and the address is rewritten, so someone could weave from a guide that doesn't match their sheets.
- **Should the plain tetrahedron print on A5 at 230 to 300 mm?** It's refused, with a reason and a button that shrinks it, as README.md says. The ticket for curved pieces had "Every design prints, on every paper", and the one for A5 makes no exception.
- **Is a hundred sheets too many?** `?ball=prism-quarter-carve-split.300.40000&paper=a5&ink=color&strips=curved` takes 114. README.md says "dozens". The Print button does give the count.
- **Is the overlap of curved marks acceptable?** README.md gives 2.6 mm for straight strips, and no figure for curved ones. On `?ball=tetrahedron-fan-fan.300.40000&paper=a5&strips=curved`, a mark reaches 3.3 mm into its neighbor, on a 26 mm strip. No mark covered a neighbor's center.

### What was tried
All of it was on the built page, in Chromium alone.
- Every recipe's sheets were read back three times: curved at 300 mm on A5, and in each shape at a random size and paper. Some 190 more curved designs had the tightest bends. The checks were the numbers, their alternation, the strips that they name, the margins, outlines that cross themselves, and marks off their pieces.
- Twelve designs' curved A5 pieces were glued and rolled back onto a sphere. Every strip closed, and equal numbers agreed, within 0.15 mm.
- PDFs on A5 from each tab, in dark mode and forced colors, at a phone's size, with a toast or a tooltip showing, and of 56 sheets.
- Odd and damaged links, spoiled places, full and blocked storage, two tabs, Back, reordering repeated steps by mouse and by keys, 161 steps of Undo, and *Copy link* just after a drag.
- 700 random presses with the animations on, comparing the sheets with those of a fresh load after every 25.

## 2027-01-08, second review, at 13f2e8c
This looked where the first didn't. It found one bug, a freeze, and nothing that changes a number, a length or a cut. The code is as it was, so the first review's bugs and questions stand.

### Bug
**With *Curved*, holding an arrow key on Print's size slider freezes the page for minutes.**
- Input: open `?ball=prism-trim-trim-trim.150.10000&strips=curved`, and open Print. Focus *Ball size*, and hold the right arrow for 5 seconds. That was sent as 150 key repeats, 30 a second.
- Right answer: the 300 mm sheets, a second or two after the key is let go. README.md says that the sheets "take about a second to show", and that the slider lags. The same move as a 5-second drag with the mouse is done in 5.7 seconds.
- What it did: it took 149 seconds, and drew 6 frames in that time. The size was right in the end.
- It's milder elsewhere. A 3-second hold took 83 seconds on this ball, 12 on Globe's recipe and 7 on the opening one. It took 10 with *Straight* on prism-quarter-carve-split, and under 4 on Design.

### For the owner to decide
- **Should Weave scroll to the remembered crossing?** On `?ball=prism-trim-trim.200`, press "122 over A" in Weave, reload, and open Weave. The ball faces 122, but the list is at its top, and the button is 2,800 px down in an 800 px window. This ball is one strip, so "122 under A" is pressed too, five pieces earlier, and nothing says at which of them the weaver stopped.
- **Should the sheets' heading fit in wider type?** README.md assumes none wider than Helvetica. With DejaVu as the only font, the opening ball's PDF on A5 has its instructions about 5 mm into the margin, and the ruler's label touching the ruler. On Letter, *For colored paper*, they run into "Paper color". It takes a computer with no Helvetica, Arial or stand-in for them.
- **Is the ball large enough on a phone held sideways?** At 667 by 375 px its canvas is 96 px wide, and at 780 by 300 it's 57, too small to read Weave's numbers. Upright, at 360 by 640, it's 234.
- **Should a held arrow key be one step to undo, as a drag is?** Holding it on *Ball size* for 150 mm takes 150 presses of Undo to take back.

### What was tried
All of it was in Chromium, on the built page, except the first two, which called the code by `stet eval`.
- Which strip is on top, at nine points of each crossing, for every recipe at its widest but the plain tetrahedron. Every center was right. On tetrahedron-fan-trim-trim-trim and tetrahedron-trim-fan-fan-fan, the lower strip covers a pixel or two of the upper at a few crossings.
- *By length*, for every recipe: strips of equal length always share a color. README.md's counts of 29 smooth, 873 hard and ten too narrow recipes are right.
- Every recipe at a random size, width, paper and shape, for colored paper. The cut list and the guide's first six strips matched the sheets, the heading and the pieces' names fitted as the browser measured them, and *Solid* drew without an error.
- A cut list of 108 strips: scrolled, sorted, and changed while scrolled.
- Undo and Redo by keys after the focused button is removed or disabled, and the sliders as the cap moves. Touch drags, a pinch, other mouse buttons, and windows from 320 to 1,920 px wide.
- PDFs of up to 17 sheets on A4, Letter and A3, with backgrounds and headers on. Also PDFs after sorting or reordering, and with a minimum font size, forced dark mode or a German locale.
- Memory over 190 changes of tab and design, which grew by 1 MB.
