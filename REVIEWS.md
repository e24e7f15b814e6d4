# Reviews

## 2027-01-09, of 99902b7
Cards are 70 × 100 with a region of 16 × 30 at the top left, and a box's corner is at (0, 0), unless stated.

### Bug
**In a wide fan, `drop_index` and `move_index` can be off by half the hand once the hovered card is straightened.**
- Input: 13 cards in a box of 400 × 300, with `curve: :arc(pi)`, `straighten: 1.0` and a pointer hovering at (120, 240). Ask that layout for `drop_index` and `move_index(10, …)` at the same point.
- Right answer: 0 or 1. The point is on card 0, at the fan's left end, and every other card is at least 78 away. By NOTES.md, a card goes after each card whose strip the point is more than halfway along, and here that can only be card 0. With `straighten: 0.0`, cards 1 to 12 are in the same places, and both calls give 0.
- What it did: both gave 6, the middle of the hand, while `pick` gave 0.
- A roomy box has it too. With 11 cards in 1000 × 300 and the pointer at (402, 220), card 0 is fully upright, and `drop_index` gives 3 where 0 or 1 is right.
- In the first fan, straightening moves the index away from the hovered card at about 7% of the points that are on a card. I didn't see it with `:auto` or `:arc(2.0)` in the ten fans that I swept. `landing` isn't affected, since nothing turns during a drag.

### Known gaps, for the owner to decide
- **A hovered card often doesn't stand up, even with room to spare.** This is the open question in NOTES.md. With 13 cards in 1000 × 300 and `straighten: 1.0`, the turn stops short at 15% of the points on a card, and at 11% it's less than half done. Card 12 is upright with the pointer at (720, 185), and keeps all of its 24° at (690, 195). With 26 cards in 600 × 400 and card 6 selected, the turn stops short at 52% of them.
- **`move_index` panics for a card that didn't fit, though `arrange` lets that card be dragged.** Of 13 cards in 200 × 100, 9 fit. Dragging `:card(12)` to (50, 50) gives a `landing` of 3, but `move_index(12, …)` there panics. README.md promises no panic only for a card of the layout, while rule 9 says that a dragged card always gets an index.
- **One wide card can cost most of the count.** One card of 200 × 100 and then six of 70 × 100, with regions of 20 × 40, in a box of 200 × 100, give a count of 2. All seven regions would show if the narrow cards lay on the wide one. NOTES.md has this as a rule.
- **Selecting or hovering a card can show less of it.** Take photos of 150 × 100 (L) and 100 × 150 (P), with a region of 60 × 20 at the bottom left. With L L P L P in 240 × 170, selecting the last takes it from 20% showing to 13%. NOTES.md has this as a rule for a selection. A hover lost over 30% of what showed in 12 of 200,000 ordinary scenes with a pointer.

### Tried, with nothing found
- 1.4 million random scenes, at rest and with a hover or a drag. They had up to 120 cards, sides up to 20,000 times apart, empty and whole-card regions, and options at their limits. There was no panic, no hidden card and no arc wider than was asked. The exposed shapes agreed with `pick`, except exactly on an edge.
- On 800,000 scenes, dropping a card on each region. On 500,000 of them, changing the unit and moving the box, with a pointer.
- The same scenes in a box 300 times as large. All of the selected card showed, but for up to 0.1% of it in 17 extreme scenes, such as cards a thousand times as long as they're wide.
- Time. The slowest of 150,000 hands of 52 with a pointer took 0.83 ms. 10,000 cards took up to 0.6 s, 100,000 face-down ones 5 s, and a million of which 413 fit 0.3 s.
- README.md's example, from a separate project.
