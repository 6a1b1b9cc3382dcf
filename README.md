# The Woven Ball

This page is for people who like making paper ornaments. You shape a solid, watch it regrow as a ball of woven strips, and print the strips to weave a real one.

It's written in Stet, whose pages are experimental. It has only been tried in Chromium, and nobody has woven a ball from its sheets yet.

## Your first ball
With Stet and Node 22.15 or later, start the page from this folder, and open http://127.0.0.1:8080.

    stet run

1. On **Design**, press *Takraw*. The ball has 6 strips and 30 crossings, and is 130 mm across.
2. On **Print**, choose *A4*, *In color* and *Straight*, and press *Print 2 sheets*. Print in landscape at 100%, and check that the ruler measures 50 mm.
3. Cut out the 12 pieces, with their white tabs. Glue the end of A1 onto the tab of A2, and join the other letters' pieces likewise. Each crossing has a numbered *mark*, which is shaded where the strip goes under, and has a dotted outline where it goes over.
4. On **Weave**, the guide has you clip strip A into a loop. Press *Next strip*, and it shows strip B at "1 under A". Slide B's shaded 1 under A's dotted 1, and clip them together. That's your first crossing.
5. Follow the guide a strip at a time. Press a crossing in its list to find it on the ball.

For a ball of your own, pick a solid on Design, and stack steps that trim its corners or divide its faces. A solid and its steps are a *recipe*. Drag the steps to reorder them, and the ball to turn it. *Solid* shows the strips on the solid's own faces. A bookmark or *Copy link* saves your work.

Choose *Straight* for a ball that "Weaves smoothly", since those pieces can be cut along a ruler and take the least paper. Choose *Curved* for one that "Needs coaxing" or is "Hard in paper", since paper won't bend sideways. Curved pieces take scissors and usually more sheets, and each end has to be glued edge to edge on its tab, which sets the angle.

## The rules

### The weave
- Strips run across the midpoints of the solid's edges until they close, so each edge has one crossing. The faces are evened out after each step, and on the sphere the crossings slide until the openings are even, or some strips would run into each other. The farthest slides 3° on a typical ball, and 32° on tetrahedron-fan-fan-fan-fan.
- Every crossing number appears exactly twice, once over and once under, and these alternate along each strip.
- Strip width is capped at 85% of the tightest opening. The width that you asked for comes back when there's room.

### The pieces
- Marks are as far apart as the ball's crossings, and slant as the other strip does. An over mark's dots are round, and are black on light colors and white on deep ones.
- A strip that's too long for the paper is cut halfway between crossings, into the fewest pieces. Its first cut is just before its first crossing. Each piece starts with a 10 mm glue tab, which isn't part of the strip's length.
- No cut reaches a mark's type, or the mark itself on a straight strip's center line. A corner that a cut takes off a slanted mark is printed on the piece across the joint.
- Curved pieces can be cut out whole, and follow the ball once they're glued. Their center line is the track that the ball leaves as it rolls along the strip. From each crossing to the next, across joints too, it has the ball's length to 0.1 mm and its sideways turn to 1°. Cuts are square to it, and a tab has the curve of the end that covers it. A mark has straight sides, and lies within its piece except for the dots on the edge. No piece runs into itself or its tab, and the fewest pieces that allow this are as even as they can be.

### The sheets
- The papers are A5, A4, Letter and A3. Pieces stay inside 10 mm margins and below a 14 mm heading, and a sheet is filled before the next is begun. With *For colored paper*, each color's pieces are kept together on sheets of their own.
- An A5 sheet is 210 by 148 mm. Its heading says all that the others do, in the same type, with the ruler and the paper color on the warning's line.
- Strips under 3 mm still print. The page warns of them, every such heading says "Too narrow to cut and read.", and no piece moves for that.
- A ball only prints on paper that has room for a tab and any one mark, from halfway to the crossings on either side. Otherwise the paper stays chosen, but there are no sheets and no cut list. The page says why and offers the largest size that fits, and the guide still lists the crossings and keeps its place.
- The sheets are there within 3 seconds of letting go of a slider or a held key, such as Undo's. The first move is drawn at once, and then the sheets, their count and the cut list wait for a pause of a fifth of a second. Printing never waits, and always gives the size and width that the sliders show.
- A print has one page for each sheet, and no notice adds a page or appears on one.

### The ball and the guide
- The numbers on the ball are those of the sheets. Where they're crowded, or behind a ridge on *Solid*, some only show when their crossing is pressed.
- On *Solid*, nearer faces hide the faces, edges and strips behind them, and nothing else. A face that isn't flat is taken as creased where its strips run, and from there to its middle.
- The guide has exactly one pressed button, which is the weaver's *place*. Pressing a number on the ball presses that crossing, on the strip that's being woven. A press anywhere else on the ball changes nothing, and a drag only turns it. On 230 recipes a strip crosses itself and has a number twice, and its "over" and "under" are different places. That number then keeps the pressed button if it has the number, and otherwise takes the earlier one.
- Weave opens at the place, with that crossing facing the eye. Then, and when a number on the ball is pressed, a button that's out of view is scrolled to the middle of the list, with the ball still showing.

### What's remembered
- The address holds the design, the paper, the ink and the pieces' shape. So a link gives the same sheets, and the same pieces in the guide, whatever a browser remembers. The ideas, Undo, Redo and other tabs leave the paper, ink and shape alone.
- A part of a link that's missing or can't be read gets its default. An unknown step is skipped, and steps past 500 crossings are taken off, with no notice. The default ink is color, and pieces are only curved with `&strips=curved`. The default paper is the last one whose button was pressed, or else A4.
- The browser remembers one place for each recipe, whatever else is chosen. Tabs share it, and it isn't in the link. *Start over* goes back to strip A's first crossing, for that recipe alone.
- A place that can't be read, or that the ball doesn't have, counts as the start. One that was saved with only a number opens at the earlier button. Where the browser won't store anything, the guide still works, and keeps its places until a reload.

## What is proved
`stet prove` proves these things of the lists of pieces, sheets and labels, and of the guide's place.

- For a ball of n crossings, the pieces carry each number from 1 to n once over and once under, and no other. Over and under alternate, even where a strip closes. A strip's pieces make up that whole strip in order, and each knows the marks across its joints.
- Neighboring marks are as far apart as was measured on the ball, across cuts and the closing join too. Each cut is halfway between two crossings, to a micrometer, and a straight strip that fits isn't split.
- The cap is 85% of the tightest measured opening, rounded down by less than 0.1 mm. You get the width that you asked for, or the cap if that's less.
- The sheets hold exactly those pieces, and none mixes two colors of paper.
- Straight pieces and their tabs fit between the margins, in rows that don't overlap. A new sheet of them is only begun when no more rows fit, or the paper's color changes.
- Curved pieces' boxes are inside the margins, below the heading and at least 3 mm apart. On a sheet, one only begins a row if there's no room beside the one before.
- A ball is refused just when a tab and one of its marks, laid straight, won't go between the side margins. That never happens on A4, Letter or A3.
- Each label on the ball has the number of one of the strip's crossings, and no two overlap. A crossing that faces the eye, and isn't behind a ridge, only goes without one if another is in the way, and never if it's the pressed one.
- A saved place that the ball has is read back unchanged, and one with only a number is read as the earlier one. Whatever the browser holds, the place that's read is exactly one of its strip's overs and unders, and is either the one saved or the start. A number keeps the pressed button if that has it, and otherwise takes the earlier one.

The proofs rely on three things that are checked at run time, where a ball that failed would get an error and not wrong sheets. A strip that leaves one crossing on top must reach the next underneath, neighboring crossings must be at most 240 mm apart, and each curved piece's box must fit the paper. It isn't proved that no ball gets an error.

## What is only tested
Everything else is only tested. That includes the geometry, the papers' sizes and the choices that the page passes to the proved code, and all that's drawn, printed or stored from its answers. `stet test --scripts` runs the tests, and needs Chromium.

These tests try all 1,295 recipes that the page allows.
- Each strip matches a separate zigzag walk round the solid. The openings match a second way of measuring them, and two recipes' match figures worked out by hand. No strips touch across an opening.
- The marks have the drawn strips' distances to 0.05 mm, their slants to half a degree, and the right strips' names. On straight strips no cut reaches a mark's center line or type, at any size or width.
- Every ball can be cut at 50 and 300 mm. Which balls A5 refuses is tried at 300 mm, and for the tetrahedron at every size.
- The widest curved pieces, at 50 mm on A4 and 300 mm on Letter, are whole and have no folded edge. They and the track have the turns that areas on the sphere give. Balls with long marks are tried at every size, on every paper that has room.
- Curved marks stay on their pieces with every possible cut, and their type stays between the cuts, at the sizes where that's tightest.
- A pressed crossing comes to face the eye. From one random side, what shows of the solid matches rays that are cast from the eye.

The other tests use a few designs each.
- The fewest pieces are checked against plain searches, on generated straight strips of up to nine crossings, and on six curved designs on every paper. Other tests check that a curved piece lies level in its box, that curved sheets are filled, and that colors are kept together.
- Sheets of both shapes are read back, glued together and compared with the ball. The margins and the longest headings are measured on all four papers, and the dots have a contrast of at least 3 to 1 with every scheme's colors.
- Real PDFs are measured on all four papers. They're also printed with the notice that storage is full or blocked, and on A5 with a toast or a tooltip.
- The painted solid is compared with rays, for two dented solids through two full turns. The painted numbers are compared with the sheets and the guide, and are pressed at random on three balls.
- Links, Undo and the saved places go through random runs of choices, in several tabs and browser profiles. The guide's scrolling is tried on a desktop and a phone.
- The 3 seconds are timed on a real clock for two of the slowest balls. The rest of the wait is tried on a cube, with both sliders and both shapes.

## Limits
- A ball has at most 500 crossings. Choosing a larger solid takes off the last steps if they no longer fit, and says so.
- A ball is 50 to 300 mm across. Strips are 3 to 40 mm wide, unless the cap is lower. Ten recipes are under 3 mm at every size.
- On A5 the plain tetrahedron only prints up to 229 mm, since beyond that its crossings are over 180 mm apart. Every other ball prints at every size, on every paper.
- Balls whose straight strips would buckle are still offered, with the right lengths along the center line. The page's rating of them is a guess, with limits of 20° and 35° at a crossing. By it only 29 recipes weave smoothly, and 873 are hard.
- Four recipes, at 65 mm or less, have curved rings so small that a full tab would go right round into its own piece. Those rings are under 1 mm wide, and get tabs of 7 to 9 mm.
- Drawing a curved piece can move a cut by up to 0.01 mm.
- A mark is outlined as if both strips ran straight. So on some 30 recipes, near the cap, neighboring outlines overlap by up to 2.6 mm at the strip's edge, and on curved pieces they can overlap by 3.3 mm. In a tight bend a mark's tip is blunted 70% of the way to the next crossing, unless it would reach farther on a straight strip.
- A ball can take over a hundred sheets, and the largest balls' curved sheets take about a second to show.
- The sheets and their tests assume type no wider than Helvetica. On a computer that has none, the heading can run into the margin, the ruler or "Paper color".
- What's hidden isn't exact while the picture changes between *Solid* and *Ball*. On 32 recipes a strip passes just outside a corner that points inward, and is shown or hidden with that corner's face.
- The ball is small on a short phone that's held sideways, and its numbers may be too small to read or press.
- A drag of a slider is one step to undo, but each repeat of a held key is a step of its own.
- After a long drag of a slider the address can be half a second behind, so a reload just then loses the end of the drag. *Copy link* doesn't lag.

## The code
The program is in site/src, and `stet run --watch` reloads it as you edit.

- rules/ has the geometry and the claims. A recipe becomes a solid, a weave and a ball, whose strips are unrolled into marks. pattern.stet cuts those into pieces where splitting.stet says, and layout.stet puts them on sheets. Curved pieces also go through rolling, ribbon and cutout.
- picture/ flattens the ball and paints it on a canvas.
- state/ has the vars and what follows from them. studio.stet has the design, printing.stet the choices on Print, and address.stet keeps both in the address. lagging.stet has the size and width that wait for a pause, from which printout.stet makes the sheets.
- views/ has the markup. The sheets are SVG, so that they print to scale.
- support/ has what the tests share. Their own geometry is kept apart from the code that it checks, on purpose.

Each .tests file sits beside its subject. The scripts in test/ drive Chromium themselves, since a page test can't print a PDF, read a canvas's text, refuse a copy or use the real clock.

Of Stet's parts, it uses the look, icons, tabs, toasts, tooltips, shortcuts, sortable, data_table, gestures and undo. It leaves out zoomable, since the ball is turned and not panned, and the sheets have to flow onto printed pages.
