# Notes

## Open questions
- Should a selection be held back if it would show less of the card? When there's too little room to clear it, its neighbor and the row that covers it move off as far as they can. With several rows, or on an arc, that can slide other cards over it. In about one random scene in a thousand less of it shows, by as much as half. For example, take photos of 150 × 100 (L) and 100 × 150 (P), with a caption of 60 × 20 at the bottom left. With L L P L P in a box of 240 × 170, selecting the last hides a third of what showed of it. For now it opens anyway, and its region stays uncovered.
- May a narrow card sit wholly inside a wide neighbor, if more cards then fit? For now it may not, which keeps both edges in order but can cost many cards. Take one card of 200 × 100 and then six of 70 × 100, each with a region of 20 × 40 at the top left, in a box of 200 × 100. The count is 2, though all seven regions would show if the narrow cards lay on the wide one.

## Rules that must always hold
1. My cards stay in the order that I gave them.
2. No part of a card is outside the box.
3. Nothing covers the part of a card that I have to read.
4. If my cards don't all fit, I'm told how many do. That many really fit, and one more doesn't.
5. Picking a point gives the card that I see there, and so do the exposed shapes.
6. No face-up card is squeezed while a face-down card in its row has room to give, and no row with a face-up card is covered while a row of face-down ones could give way. The gaps between groups and beside the selected card don't count as room to give.
7. Selecting a card never hides another, or moves one to a different row.
8. If I let go of a card on any part of it that I can see, my cards stay in the same order.
9. A dragged card always gets an index at which I can put it back.

## Other rules
- When not all of the cards fit, the layout has the longest run from the first that does.
- A face-down card has no required region, and keeps a sliver. On an arc, it keeps a little more for the bend, as every card does, and strips are measured on the circle through the innermost point of any region.
- A selection uses only spare room, and never adds a row or pushes a card out. Given enough room, nothing covers any of the selected card.
- Cards that fit exactly aren't turned away for rounding. The exception is a single row of many thousands of cards of mixed lengths, which can lose its last card if it fits only to twelve digits.
- The count of cards that fit is for straight rows in which both edges of the cards are in order, with one stacking for all the cards in rows and one for the rows. A curve never changes it. So a narrow card never sits wholly inside a wide neighbor, even if that would save room.
- Cards are rectangles. A point on an edge is on the card, and so is a point in a corner that the caller draws rounded. The edge of a card that lies over another belongs to the upper one, for picking and for letting go.
- A new card goes in the nearest row, after each card whose strip of that row the point is more than halfway along. So does a dragged card that's let go over another card or over none, even just off its own raised edge.
- A row's cards line up at the top, or at the bottom if earlier rows are on top. In a vertical row, that's the left or the right.
- When the stacking is left open, it's the one that shows the most cards, then takes the fewest rows, and then needs the least of each card to show. So it can change as cards are added. On a tie, later cards are on top.
- There are as few rows as the box's length allows. They break between groups where that takes no extra row, and are otherwise about even. If cards of mixed depths don't fit that way, the rows are whichever take the least depth.
- A layout looks the same in any unit and wherever its box is, since choices that differ only by rounding count as a tie.
- Groups are runs of neighbors. Cards are never sorted into them.
- The rows are centered across the box, and overlap only when they have to. An arc's bend, the opening around a selected card and the first row's lift get their room first, and the lift does even when nothing is selected.
- An arc bulges upward, or to the left in a vertical row. It's flattened until it leaves two thirds of the spare room that a line would have. A row of fewer than 11 cards gets only part of the greatest angle.
- On an arc, each row is centered, and `align` moves the whole fan.
- The selected card keeps its layer, and selecting it doesn't change the curve. Selecting a card that didn't fit does nothing, and an index past the last card is refused.
- A box with no area is accepted, and shows no cards.
- To keep floats meaningful, coordinates are within 1e100 of 0, a card's sides are from 1e-100 to 1e100, and a sliver of its shorter side is at least 1.6e-11 times the box's largest coordinate. Anything else is refused.
