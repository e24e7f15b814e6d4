# Notes

## Open questions
- **What should be drawn when not every region fits?** The spec only asks for a count. The package returns the longest run of cards, from the first, that does fit, and leaves the rest to the caller. It never squeezes them all in with regions covered.
- **Does a face-down card have a required region?** Taken as no, since there's nothing to read on it. It keeps a thin edge, so that it can be counted and picked.
- **May opening the selected card add a row, or push a card out?** Taken as no. It opens as far as the spare room allows, which in a full box is not at all.

## Rules that must always hold
1. My cards stay in the order that I gave them.
2. No part of a card is outside the box.
3. Nothing covers the part of a card that I have to read.
4. If my cards don't all fit, I'm told how many do. That many really fit, and one more doesn't.
5. Picking a point gives the card that I see there, and so do the exposed shapes.
6. No face-up card is squeezed while a face-down card in its row has room to give.
7. Selecting a card never hides another, or moves one to a different row.
