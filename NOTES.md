# Notes

## Rules that must always hold
1. My cards stay in the order that I gave them, no part of one is outside the box, and nothing covers the part that I have to read. That holds wherever my pointer is, and the same cards show in the same rows.
2. If my cards don't all fit, I'm told how many do. That many really fit, and one more doesn't.
3. With cards of one size, no fewer rows would fit, and no choice of as many rows would split fewer groups. That compares rows with the layout's stacking, in which groups have no say.
4. No face-up card is squeezed while a face-down card in its row has room to give, and no row with a face-up card is covered while a row of face-down ones could give way. The gaps between groups and beside the selected or hovered card don't count as room to give. In a row that's open at the pointer, each side of the opening counts separately.
5. Selecting a card never hides another, pushes one out, adds a row or moves a card to a different one.
6. Picking a point gives the card that I see there, and so do the exposed shapes.
7. Hovering never changes what's under my pointer: picking there gives what it gave at rest, even if that's no card.
8. Any card that I can drag gets an index at which I can put it back, whether or not it fits. It lands where I was shown: letting go at the pointer gives the same index in the opened layout as at rest.
9. If I let go of a card on any part of it that I can see, my cards stay in the same order. Apart from that, straightening never changes where a card lands, at any point.
10. Straightening a card moves no other card, and leaves its own center where it was. The cards' order goes by where they are before the turn.

## Other rules
### The count, the stacking and the rows
- The count of cards that fit is for straight rows in which both edges of the cards are in order, with one stacking for all the cards in rows and one for the rows. So a narrow card never lies wholly inside a wide neighbor, even if more cards would then fit. A curve never changes the count.
- When the stacking is left open, it's the one that shows the most cards, then takes the fewest rows, and then needs the least of each card to show. So it can change as cards are added. On a tie, later cards are on top.
- When the cards shown are all of one depth, the rows are chosen among all that fit the box both ways: the fewest, then those with the fewest breaks inside a group, and then about even. For that, each row in turn takes as near as it can to an equal part of the length that's left.
- Cards of mixed depths get the rows that the same rule would choose by the box's length alone. If those are too deep, the rows are whichever take the least depth. That can also happen to cards of one depth, where the best rows overrun the box by just the allowance for rounding, to its last digit.
- Groups are runs of neighbors. Cards are never sorted into them.

### Where the cards go
- A row's cards line up at the top, or at the bottom if earlier rows are on top. In a vertical row, that's the left or the right.
- The rows are centered across the box, and overlap only when they have to. An arc's bend, the opening around a selected card and the first row's lift get their room first, and the lift does even when nothing is selected.
- An arc bulges upward, or to the left in a vertical row. It's flattened until it leaves two thirds of the spare room that a line would have. A row of fewer than 11 cards gets only part of the greatest angle.
- On an arc, each row is centered, and `align` moves the whole fan. Every card keeps a little more showing for the bend, and strips are measured on the circle through the innermost point of any region.
- A selection uses only spare room, and changes neither its card's layer nor the curve. Given enough room, nothing covers any of the selected card. Selecting a card that didn't fit does nothing.
- A selection opens even where less of its card then shows. That can happen with several rows or on an arc, when there's too little room to clear it.

### Picking and letting go
- Cards are rectangles. A point on an edge is on the card, and so is a point in a corner that the caller draws rounded. The edge of a card that lies over another belongs to the upper one, unless rounding leaves the point just off it.
- A new card goes in the picked card's row, or else the nearest, after each card whose strip of that row the point is more than halfway along. So does a dragged card that's let go over another card or over none, even just off its own raised edge.

### The pointer
- Nothing moves if no card is hovered. Nor does anything if it's the selected card, but for straightening it.
- If the neighbor that covers a hovered card runs out of room, the card slides the other way to make up the difference.
- The two cards that part for a drag move equally, and stop together. If one runs out of room, the other goes further. On an arc, their space is a wedge, which is measured at its narrow end.
- Nothing moves if the dragged card would land at either end of a row or go back at its own index, or if the pointer is outside the box. The box's edge is inside it.
- Any card past the layout's last counts as new while it's dragged, as it does when it's let go.
- When hovering, a move that's stopped doesn't hold the others back, and if the card can't both lift and rise with its row, the lift comes first. Where moves free each other a little at a time, they get four rounds, so in a very narrow spot one can stop sooner than it has to.
- Any lift, slide, parting or turn that's cut short may stop a millionth of its length sooner than it has to.
- On an arc, the room for an opening ends where the resting arc does, even in a larger box.
- The row's other cards slide with their spacing unchanged until they reach the end of the room, and then close up in the usual order. A gap that's already wider than an opening needs isn't narrowed to it.
- A selected card stays lifted, by as much as the rows now have room for. Its opening closes before the pointer's.

### Straightening
- Upright is an angle of 0, in any direction and row. A card ends between its own angle and the one that's asked for.
- A card that has no region, or an empty one, counts as hidden unless one of its corners shows, for half a sliver each way. The hovered card only has to show at the pointer.
- Anything else may be covered. So a straightened card can lie over part of the selected card, or go partly under its own neighbor.

### Rounding and limits
- Cards that fit exactly aren't turned away for rounding. The exception is a single row of many thousands of cards of mixed lengths, which can lose its last card if it fits only to twelve digits.
- A layout looks the same in any unit and wherever its box is, since choices that differ only by rounding count as a tie.
- A box with no area is accepted, and shows no cards.
- To keep floats meaningful, coordinates are within 1e100 of 0, a card's sides are from 1e-100 to 1e100, and a sliver of its shorter side is at least 1.6e-11 times the box's largest coordinate. Anything else is refused.
- A selected index past the last card is refused. So is a `straighten` that isn't from 0 to 1, even without a pointer.
