# Reviews

## 2027-01-08, at b149f2a
Two small bugs. Neither changes a number, a length or a cut.

### Bugs
**1. In a browser that won't store anything, pressing a paper's button adds a blank page to the print.**
- Input: block site data in Chromium, or fill the site's storage. Open `?ball=cube-trim.120.10000`, open Print, and press *A5*. The page says "Your changes couldn't be saved on this device." Print to PDF with that still showing.
- Right answer: two pages. The button says "Print 2 sheets", and the ticket has the sheets print one to a page.
- What it did: three pages, the last one blank. A4, Letter and A3 give two pages for "Print 1 sheet", and printing from Design has the extra page too. The notice was still there after 20 seconds. After *Dismiss*, the count is right.

**2. On a curved sheet, a mark's dots can run off their piece.**
- Input: open `?ball=tetrahedron-fan-trim-trim-trim.289.10000&paper=a4&strips=curved`, and open Print. Look at the joint between piece D2 and its tab, on sheet 9, about 46 mm from the left and 61 mm from the top.
- Right answer: nothing is printed outside the piece's outline. By README.md, only the corner that a cut takes off a mark is printed across the joint, and it's on the piece.
- What it did: a line of dots leaves the strip at the joint, and runs 2.8 mm across the waste paper to the tab's edge. It looks like more of the tab's dashes. G2 and I2 have a stray outline of the same length.
- It's rare: no other design that was tried had it, nor did this one at 120 or 300 mm. These strips are 2.4 mm wide, so the sheets already say "Too narrow to cut and read."

### For the owner to decide
- **Should a press on the ball replace the remembered place?** On Takraw, go to strip E in Weave, and press "13 under B". Then press the number 13 on the ball. Strip B is on top there, so the guide jumps to B's first crossing, and remembers that. Undo doesn't bring the place back, nor does it after *Start over*. The hint says "Press a crossing", and nothing says that the ball can be pressed.
- **Should a damaged link say so?** A link that ends `&strips=curved.`, with a sentence's period, gives 16 straight pieces for cube-trim on A5, where 12 curved ones were sent. `?ball=cube-trm.120.10000` gives a plain cube. There's no notice, and the address is rewritten, so someone could weave from a guide that doesn't match their sheets.
- **Should the plain tetrahedron print on A5 at 230 to 300 mm?** It's refused, with a reason and a button that shrinks it, as README.md says. The ticket for curved pieces had "Every design prints, on every paper", and the one for A5 makes no exception.
- **Is a hundred sheets too many?** `?ball=prism-quarter-carve-split.300.40000&paper=a5&ink=color&strips=curved` takes 114. README.md says "dozens". The Print button does give the count.
- **Is the overlap of curved marks acceptable?** README.md gives 2.6 mm for straight strips, and no figure for curved ones. On `?ball=tetrahedron-fan-fan.300.40000&paper=a5&strips=curved`, a mark reaches 3.3 mm into its neighbor, on a 26 mm strip. No mark covered a neighbor's center.

### What was tried
All of it was on the built page, in Chromium alone.
- Every recipe's sheets were read back three times: curved at 300 mm on A5, and in each shape at a random size and paper. Some 190 more curved designs had the tightest bends. The checks were the numbers, their alternation, the strips that they name, the margins, outlines that cross themselves, and marks off their pieces.
- Twelve designs' curved A5 pieces were glued and rolled back onto a sphere. Every strip closed, and equal numbers agreed, within 0.15 mm.
- PDFs on A5 from each tab, in dark mode and forced colors, at a phone's size, with a toast or a tooltip showing, and of 56 sheets.
- Odd and damaged links, spoiled places, full and blocked storage, two tabs, Back, reordering repeated steps by mouse and by keys, 161 steps of Undo, and *Copy link* just after a drag.
- 700 random presses with the animations on, comparing the sheets with those of a fresh load after every 25.
