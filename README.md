# The Woven Ball

Shape a solid, watch it regrow as a ball of woven strips, and print the strips to weave a real one.

- **Design.** Pick a solid or one of the ideas, and stack steps that trim its corners or divide its faces. Drag the steps to reorder them, and the ball to turn it. *Solid* shows the strips running through the midpoints of the edges.
- **Print.** Choose A5, A4, Letter or A3, and *Straight* or *Curved*, and print at 100%. Each crossing has a number. It's shaded where the strip goes under, and has a dotted outline where it goes over.
- **Weave.** Follow the guide a strip at a time, and press a crossing to find it on the ball, or a number on the ball to press its crossing. The browser remembers where you stopped. Where crossings are crowded, some numbers only show when they're pressed.

**Straight or curved?** Choose *Straight* for a ball that "Weaves smoothly". Its pieces can be cut along a ruler, and take the least paper. Choose *Curved* for one that "Needs coaxing" or is "Hard in paper", since paper won't bend sideways. Those pieces are cut to the ball's own curves, so they needn't. They take scissors and usually more sheets, and each end has to be glued edge to edge on its tab, which sets the angle.

The design, the paper, the ink and the pieces' shape are kept in the page's address, so a bookmark or *Copy link* saves them.

    stet run --watch       # serves the page, and needs Node 22.15 or later
    stet test --scripts    # the page tests and the scripts also need Chromium
    stet prove

It's written in Stet, whose pages are experimental. It has only been tried in Chromium, and nobody has woven a ball from its sheets yet.

## The rules
The proofs are about the lists of pieces, sheets and labels, and the guide's place. They all leave three things to the tests:
- What goes in: the ball's geometry, the papers' sizes, the 10 mm margins and tabs, and that the page passes on the size, width, paper and colors that you chose.
- What comes out: all that's drawn or printed from those lists.
- That working out those lists never ends in an error. Where something is "checked at run time", a ball that failed the check would get an error, and not wrong sheets.

A *recipe* is a solid and its steps, and "every recipe" means all 1,295 that the page allows. A *mark* is what's printed on a strip for one crossing.

**Strips run across the midpoints of the edges until they close.**
- Only tested, for every recipe: each edge has one crossing at its midpoint, and each strip matches a separate zigzag walk round the solid.
- On the sphere the crossings slide until the openings are even, since otherwise some balls' strips would run into each other. On a typical ball the farthest slides 3°, and on tetrahedron-fan-fan-fan-fan 32°. A solid's faces are evened out after each step too.

**Every crossing number appears exactly twice, once over and once under.**
- Proved: for a ball of n crossings, the pieces carry each number from 1 to n once over and once under, and no other. In either shape, the sheets hold exactly those pieces, and no sheet mixes two colors of paper.

**Over and under alternate along each strip.**
- Proved, including where the strip closes. It's also proved that a strip's pieces, taken in order as A1, A2 and so on, make up that whole strip.
- This rule's proof, and the one above, take it as given that a strip which leaves one crossing on top reaches the next underneath. That's checked at run time for each ball, and tested for every recipe.

**The marks are as far apart as the ball's crossings.**
- Proved: neighboring marks are placed as far apart as was measured on the ball, and a cut keeps that whole distance, as does the join where a strip closes.
- Measuring those distances is only tested, for every recipe, to 0.05 mm of the center lines that are drawn. So are each mark's slant, to half a degree, and the strip that it names.

**Strip width is capped by the tightest opening.**
- Proved: the width is at most 85% of every measured opening. The cap is 85% of the tightest, rounded down by less than 0.1 mm. You get the width that you asked for, or the cap if that's less.
- Measuring the openings is only tested, against a second method for every recipe, and against figures worked out by hand for two. So is that strips don't touch across an opening, for every recipe.

**Strips too long for the paper are split between crossings.**
- Proved: a straight strip that fits isn't split, and every cut is halfway between the centers of two crossings, to a micrometer.
- Drawing a curved piece can move a cut by up to 0.01 mm. That bound isn't proved.
- That a straight strip is cut into the fewest pieces is only tested, on generated strips of up to nine crossings.
- The proofs know nothing of a mark's printed width or slant. That no cut reaches a mark on a straight strip's center line, or its number or words, is only tested, for every recipe at every size and width. That test assumes type no wider than Helvetica.
- A cut can pass through the corner of a slanted mark, and that corner is then printed on the piece across the joint. That each piece knows the marks across its joints is proved. Drawing their corners is only tested.
- Proved: each straight piece and its tab fit between the side margins, and a sheet's rows don't overlap and end above the bottom margin. A new sheet of straight pieces is only begun when no more rows fit, or the paper's color changes. That pieces of one color are kept together, to save sheets, is only tested.

**A ball only prints on paper that has room for its shortest possible pieces.**
- Such a piece has a tab and one crossing, and reaches halfway to the crossings on either side.
- The only ball that's refused is the plain tetrahedron at 230 mm or more, on A5. Its crossings are over 180 mm apart, so it would need cuts that aren't halfway between two of them, or pieces that run into the margins.
- A5 stays chosen, but there are no sheets and no cut list. The page says why, and offers the largest size that fits. The guide still lists the crossings, and keeps its place.
- Proved: a ball is refused just when one of those pieces, laid straight, is too long to go between the side margins. That a curved one then fits too is checked at run time.
- Proved: no ball is refused on A4, Letter or A3, given that neighboring crossings are at most 240 mm apart. That distance is checked at run time, and tested for every recipe at the largest size.
- Only tested: which balls are refused on A5, for every recipe at 300 mm and for the tetrahedron at every size, and what the page shows then.

**An A5 sheet is 210 by 148 mm, and its heading says all that the others do, in the same type and the same 14 mm.**
- The ruler and the paper color go below the instructions, on the warning's line, since there's no room beside them.
- Only tested, with the longest title: that all of it is inside the margins, and nothing in it overlaps. That assumes type no wider than Helvetica.

**Glued edge to edge, a strip's curved pieces follow the ball.**
- The center line is the track that the ball leaves as it rolls along the strip. From each crossing to the next, across joints too, it has the ball's length to 0.1 mm and its sideways turn to 1°.
- Cuts are square to the center line, and a tab has the curve of the end that covers it. A mark has straight sides, at its slant to the center line at its crossing.
- Only tested, against turns that are worked out from areas on the sphere: the track for every recipe, the pieces for every recipe at its widest at 50 and 300 mm, and the printed sheets for ten designs. That a mark's type stays on the strip and between its cuts is tested for every recipe, at the sizes where that's tightest.

**Every curved mark lies within its piece.**
- Only the dots that sit on the edge reach past it. A corner that a cut takes off is printed on the piece across the joint.
- Only tested, for every recipe with every possible cut, at the size where its strips are widest for the ball.

**Every curved piece can be cut out whole.**
- Each piece is given a rectangular box on its sheet. That the box is small enough for the paper is checked at run time.
- Proved: the boxes are inside the margins, below the heading and at least 3 mm apart. On a sheet, a piece only begins a row if there's no room for it beside the one before.
- Nothing is proved about how many sheets they take. That a sheet is filled before the next is begun is only tested, on a few designs.
- Only tested, on a few designs: that a piece lies inside its box, with the ends of its center line level.
- Only tested, for every recipe at its widest, at 50 mm on A4 and 300 mm on Letter: that it prints, that no piece runs into itself or its tab, and that no edge folds over. Balls with marks long enough to trouble a sheet are tested at every size, on every paper that has room for them.
- A strip is cut into the fewest pieces that allow this, and their lengths are then as even as they can be. The first cut is always just before its first crossing, as for straight strips. That's only tested, against a plain search, for six designs on every paper.

**The numbers on the ball are those of the sheets.**
- Proved: each label has the number of one of the strip's crossings, and no two labels overlap. A crossing that faces the eye only goes without a label if another is in the way, and never if it's the chosen one.
- On *Solid*, a crossing that's hidden behind a ridge has no label either, unless it's the chosen one. Finding those crossings is only tested.
- Working out where a label goes, whether it faces the eye, and whether two overlap is only tested. So is that a pressed crossing comes to face the eye, for every recipe.

**Pressing a number on the ball presses that crossing in the guide, on the strip that's being woven.**
- A press anywhere else on the ball changes nothing, and a drag only turns it.
- Proved: a number keeps the pressed button if that has the number, and otherwise takes the earlier one along the strip.
- Finding which number was pressed is only tested, with random presses on three balls, against the numbers that were painted.

**On *Solid*, nearer faces hide the faces, edges and strips behind them, and nothing else.**
- Only tested, against rays cast from the eye: what's found to show, for every recipe from one random side, and the painted canvas, for two dented solids through two full turns. It isn't exact while the picture changes between *Solid* and *Ball*.
- Most faces with more than three sides aren't flat. They're taken as creased where their strips run, and from there to their middles. On 32 recipes a strip passes just outside a corner that points inward, and it's shown or hidden with that corner's face.

**A link gives the same sheets, and the same pieces in the guide, whatever a browser remembers.**
- A link's paper wins over the remembered one, which only changes when a paper's button is pressed. Where a link's paper is missing or can't be read, it's the remembered one, or else A4. Where its ink is, it's color.
- The pieces are only curved if the link has `&strips=curved`. The browser doesn't remember that choice.
- The ideas, Undo and Redo leave the paper, ink and shape alone, and so does choosing others in another tab.
- Only tested, on random runs of choices, in two profiles of Chromium.

**Print's sheets are there within 3 seconds of letting go of a slider or a held key.**
- The first move is drawn at once. After that the sheets, their count and the cut list wait for a pause of a fifth of a second, so the sizes in between aren't drawn. A held Undo or Redo is treated alike.
- Printing doesn't wait: it always gives the size and width that the sliders show.
- Only tested: the 3 seconds for two of the slowest balls, on a real clock, and the rest for both sliders and both shapes, on a cube.

**The guide has exactly one pressed button, and the browser remembers that very one, for each recipe.**
- Weave opens there, with that crossing facing the eye. The size, width, colors, paper, ink and pieces' shape make no difference, and the place isn't in the link. *Start over* goes back to the first crossing of strip A, for that recipe alone.
- On 230 recipes a strip crosses itself, and has a number twice. Its "over" and its "under" are different places. A place that was saved with only the number opens at the earlier one along the strip.
- When Weave opens, or a number on the ball is pressed, that button is scrolled to the middle of the list, with the ball still showing. If it's in view already, nothing scrolls.
- The guide only opens at a strip of the ball that's shown, and at a crossing on that strip. A place that can't be read, or that the ball doesn't have, counts as the start. Where the browser won't store anything, the guide still works, and keeps its places until a reload. Tabs that show the same recipe share its place.
- Proved: a saved place that the ball has is read back unchanged, and one with only a number is read as the earlier one. Whatever the browser holds, even nonsense, the place that's read is exactly one of its strip's overs and unders, and is either the one saved or the start.
- Saving the place under the right recipe, showing it and scrolling to it are only tested.

**A print has one page for each sheet, and no notice adds a page or appears on one.**
- Only tested, in real PDFs: with the notice that storage is full or blocked on all four papers, and with a toast or a tooltip on A5.

**Strips under 3 mm still print, and every such sheet says "Too narrow to cut and read."**
- The words are in the heading, and no piece moves for them. That they're inside the margins and clear of everything else is only tested, on all four papers.

**An over mark's outline is round dots, which are black on light colors and white on deep ones.**
- Only tested: they have a contrast of at least 3 to 1 with every scheme's colors, in both shapes.

### How the drawing is tested
These use a few designs each, and not every recipe.
- site/src/views/printout.tests reads the sheets back in full, glues the pieces together, and compares their numbers, shading, distances and slants with the ball. Its designs include uneven crossings, two-letter strip names, strips too narrow for words, and the marks that come nearest to a cut or overhang one. It also measures the margins of all four papers, in both shapes.
- site/src/views/curves.tests reads a curved strip's pieces back, glues them edge to edge, and compares their tabs, width, numbers, distances, turns and slants with the ball.
- test/print.mjs prints real PDFs on all four papers, and measures their pages, ruler, cutting lines and shading. It measures one design's width and length, curved on A4 and in both shapes on A5.
- test/dots.mjs checks the over marks' dots against the colors beneath them.
- test/numbers.mjs follows the guide, and compares its lists and the text that's painted on the canvas with the sheets. Each number has to lie on the color of the strip that the sheets put on top.
- test/presses.mjs presses the ball where its numbers are painted, and checks the guide's button and its scrolling.
- test/keys.mjs holds an arrow key on the real clock, and test/notices.mjs prints with notices showing.

## Other limits
- A ball has at most 500 crossings. Choosing a larger solid takes off the last steps if they no longer fit, and says so.
- A ball is 50 to 300 mm across. Strips are 3 to 40 mm wide, unless the cap is below 3 mm, and then the page and the sheets warn of it. Ten recipes are under 3 mm at every size. The width that was asked for comes back when there's room.
- On A5 the plain tetrahedron only prints up to 229 mm. Every other ball prints at every size, on every paper.
- Straight paper can't curve sideways without buckling. Balls whose strips do are still offered, with the right lengths along the center line, and the page rates how hard they'll be with *Straight*. That rating is a guess, with limits of 20° and 35° at a crossing. By it only 29 recipes weave smoothly, and 873 are hard.
- Each piece starts with a 10 mm glue tab, which isn't part of the strip's length. But four recipes, at 65 mm or less, have curved rings so small that such a tab would go right round and into its own piece. Those rings, which are under 1 mm wide, get tabs of 7 to 9 mm.
- A mark is outlined as if both strips ran straight. So on some 30 recipes, near the cap, neighboring outlines overlap by up to 2.6 mm at the strip's edge.
- On a curved piece marks can overlap by 3.3 mm, since in a tight bend the inner edge curves away from a mark's side. There the mark's tip is blunted 70% of the way to the next crossing, unless it would reach farther on a straight strip.
- A ball can take over a hundred sheets, and the largest balls' curved sheets take about a second to show.
- The sheets' heading needs type no wider than Helvetica. On a computer that has none, it can run into the margin, the ruler or "Paper color".
- The ball is small on a short phone that's held sideways, and its numbers may be too small to read or press.
- A drag of a slider is one step to undo, but each repeat of a held key is a step of its own.
- A part of a link that can't be read gets its default. An unknown step is skipped, and steps past 500 crossings are taken off, with no notice.
- After a long drag of a slider the address can be half a second behind, so a reload just then loses the end of the drag. *Copy link* doesn't lag.

## The code
In site/src, rules/ has the geometry and the claims, picture/ paints the canvas, state/ has the vars, and views/ has the markup. A curved piece goes through rolling, ribbon, pieces, cutout and layout in rules/. The sheets are SVG, so that they print to scale. The scripts in test/ drive Chromium themselves, since a page test can't print a PDF, read a canvas's text or use the real clock.

Of Stet's parts, it uses the look, icons, tabs, toasts, tooltips, shortcuts, sortable, data_table, gestures and undo. It leaves out zoomable, since the ball is turned and not panned, and the sheets have to flow onto printed pages.
