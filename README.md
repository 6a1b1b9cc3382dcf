# The Woven Ball

Shape a solid, watch it regrow as a ball of woven strips, and print the strips to weave a real one.

- **Design.** Pick a solid or one of the ideas, and stack steps that trim its corners or divide its faces. Drag the steps to reorder them, and the ball to turn it. *Solid* shows the strips running through the midpoints of the edges.
- **Print.** Choose A4, Letter or A3, and print at 100%. Each crossing has a number, and is shaded where the strip goes under.
- **Weave.** Follow the guide a strip at a time, and press a crossing to find it on the ball.

The design is kept in the page's address, so a bookmark or *Copy link* saves it.

    stet run --watch    # serves the page, and needs Node 22.15 or later
    stet test           # the page tests also need Chromium
    stet prove

It's written in Stet, whose pages are experimental. It has only been tried in Chromium, and nobody has woven a ball from its sheets yet.

## Open questions
- **Do crossings stay on the midpoints?** On the solid they do. On the sphere they slide until the openings are even, since otherwise some balls' strips would run into each other. A solid's faces are evened out after each step too.
- **What about strips that curve sideways?** Straight paper can't do that without buckling. Such balls still print, with the right lengths along the center line, and the page says how hard they'll be. Its limits, of 20° and 35° at a crossing, are a guess.

## The rules
**Every crossing number appears exactly twice, once over and once under.**
- Proved: for a ball of n crossings, the pieces carry each number from 1 to n once over and once under, and no other. The sheets hold exactly those pieces.

**Over and under alternate along each strip.**
- Proved, including where the strip closes. So is that a strip's pieces, in order, are that whole strip.
- Both proofs start from crossings whose arms are joined in pairs, upper to lower. That's checked for each ball as it's built, and tested for all 1,295 recipes that the page allows. That the strips take the right route round the solid is only tested.

**Strip width is capped by the tightest opening.**
- Proved: the width is at most 85% of every measured opening. It's the width that was asked for if the cap allows that, and the cap is within 0.1 mm of 85% of the tightest.
- Measuring the openings is only tested, against a second method for every recipe, and against figures worked out by hand for two.

**Strips too long for the paper are split between crossings.**
- Proved: each piece and its tab fit between the side margins, and a sheet's rows end above the bottom margin. A strip that fits isn't split, and a cut falls only between two crossings' marks.
- The distances between marks, their slants, and the evenness of the pieces are only tested.

Everything that's drawn is only tested. Page tests read the numbers back from the sheets, measure them in millimeters, and compare the guide's list with the canvas's colors. The numbers painted on the ball were checked by eye.

## Other limits
- A ball has at most 500 crossings. Choosing a larger solid takes off the last steps if they no longer fit, and says so.
- A ball is 50 to 300 mm across. Strips are 3 to 40 mm wide, unless the cap is below 3 mm, and then the page warns of it. The width that was asked for comes back when there's room.
- Each piece starts with a 10 mm glue tab, which isn't part of the strip's length.
- A part of a link that can't be read gets its default.

## The code
In site/src, rules/ has the geometry and the claims, picture/ paints the canvas, state/ has the vars, and views/ has the markup. The sheets are SVG, so that they print to scale.

Of Stet's parts, it uses the look, icons, tabs, toasts, tooltips, shortcuts, sortable, data_table, gestures and undo. It leaves out zoomable, since the ball is turned and not panned, and the sheets have to flow onto printed pages.
