# Reviews

## 2027-01-09, of 99902b7
Cards are 70 × 100 with a region of 16 × 30 at the top left, and a box's corner is at (0, 0), unless stated.

### Bug
**In a wide fan, `drop_index` and `move_index` can be off by half the hand once the hovered card is straightened.**
- Input: 13 cards in a box of 400 × 300, with `curve: :arc(pi)`, `straighten: 1.0` and a pointer hovering at (120, 240). Ask that layout for `drop_index` and `move_index(10, …)` at the same point.
- Right answer: 0 or 1. The point is on card 0, at the fan's left end, and every other card is at least 78 away. By NOTES.md, a card goes after each card whose strip the point is more than halfway along, and here that can only be card 0. With `straighten: 0.0`, cards 1 to 12 are in the same places, and both calls give 0.
- What it did: both gave 6, the middle of the hand, while `pick` gave 0.
- A roomy box has it too. With 11 cards in 1000 × 300 and the pointer at (402, 220), card 0 is fully upright, and `drop_index` gives 3 where 0 or 1 is right.
- In the first fan, straightening moves the index away from the hovered card at about 7% of the points that are on a card. I didn't see it with `:auto` or `:arc(2.0)` in the ten fans that I swept. `landing` isn't affected, since nothing turns during a drag.

### Known gaps, for the owner to decide
- **A hovered card often doesn't stand up, even with room to spare.** This is the open question in NOTES.md. With 13 cards in 1000 × 300 and `straighten: 1.0`, the turn stops short at 15% of the points on a card, and at 11% it's less than half done. Card 12 is upright with the pointer at (720, 185), and keeps all of its 24° at (690, 195). With 26 cards in 600 × 400 and card 6 selected, the turn stops short at 52% of them.
- **`move_index` panics for a card that didn't fit, though `arrange` lets that card be dragged.** Of 13 cards in 200 × 100, 9 fit. Dragging `:card(12)` to (50, 50) gives a `landing` of 3, but `move_index(12, …)` there panics. README.md promises no panic only for a card of the layout, while rule 9 says that a dragged card always gets an index.
- **One wide card can cost most of the count.** One card of 200 × 100 and then six of 70 × 100, with regions of 20 × 40, in a box of 200 × 100, give a count of 2. All seven regions would show if the narrow cards lay on the wide one. NOTES.md has this as a rule.
- **Selecting or hovering a card can show less of it.** Take photos of 150 × 100 (L) and 100 × 150 (P), with a region of 60 × 20 at the bottom left. With L L P L P in 240 × 170, selecting the last takes it from 20% showing to 13%. NOTES.md has this as a rule for a selection. A hover lost over 30% of what showed in 12 of 200,000 ordinary scenes with a pointer.

### Tried, with nothing found
- 1.4 million random scenes, at rest and with a hover or a drag. They had up to 120 cards, sides up to 20,000 times apart, empty and whole-card regions, and options at their limits. There was no panic, no hidden card and no arc wider than was asked. The exposed shapes agreed with `pick`, except exactly on an edge.
- On 800,000 scenes, dropping a card on each region. On 500,000 of them, changing the unit and moving the box, with a pointer.
- The same scenes in a box 300 times as large. All of the selected card showed, but for up to 0.1% of it in 17 extreme scenes, such as cards a thousand times as long as they're wide.
- Time. The slowest of 150,000 hands of 52 with a pointer took 0.83 ms. 10,000 cards took up to 0.6 s, 100,000 face-down ones 5 s, and a million of which 413 fit 0.3 s.
- README.md's example, from a separate project.

## 2027-01-09, of a023526
The cards and boxes are as above, and options have their defaults unless stated. The code hasn't changed since the review above, so its bug and gaps still stand.

### Bugs
**1. In a low box, a hand with face-down cards can break its rows inside a group, and far from evenly, though all its cards are one size.**
- Input: 13 face-down cards in group 0, and then 13 face-up ones in groups 1 to 4, of 4, 3, 3 and 3 cards, in a box of 280 × 120.
- Right answer: rows of 13 and 13. By NOTES.md, rows "break between groups where that takes no extra row, and are otherwise about even", and its only exception is for cards of mixed depths. Those rows fit, since `arrange` gives them when the face-up cards are all in group 1.
- What it did: rows of 5 and 21. Five face-down cards have the first row to themselves, 35 apart. The other eight are in the second row, where the face-up cards are squeezed to their regions and the gaps between their groups are down to 0.3. With no groups at all, it's 5 and 21 too.
- A smaller case: 4 face-down cards, 3 face-up and 5 face-up, as three groups in 190 × 110, give rows of 1 and 11, where 4 and 8 fit.
- It can also add a row that isn't needed. Groups of 12 face-down, 6 face-up, 16 down, 6 up and 8 down, in 150 × 180, take five rows, where four of 12, 6, 19 and 11 fit.
- Against a search of every choice of rows, 116 of 9,490 such hands in small boxes, with `on_top: :later`, split more groups than they had to. I saw the extra row once in 60,000 hands. No region was covered.

**2. In a wide fan, a card can keep all of its angle at `straighten: 1.0`, though it stands almost upright at 0.95.**
- Input: 13 cards in 1000 × 300, with `curve: :arc(pi)`, `straighten: 1.0` and a pointer hovering at (382, 225). That's on card 0, which leans at −1.2331, or 71°.
- Right answer: an angle from −0.0617 to 0. With `straighten: 0.95`, the same call gives −0.0617, so that angle breaks no rule. By NOTES.md, the card turns as far as the rules allow, and "only the angle that it ends at counts, and not those on the way".
- What it did: the card stayed at −1.2331. It's at −0.1233 with 0.9, and doesn't turn at all with 0.5 or 0.75. So asking for more can give much less, and a caller that animates the option sees the card snap upright and back.
- Of about 57,000 points on each curve, a smaller `straighten` turned the card further than 1 did at 215 with `:arc(pi)`, at 18 with `:arc(2.0)`, and at none with `:auto`.
- NOTES.md also says that the card "stops where going on would" break a rule. If that means the first obstacle, this is a gap and not a bug, and the sentence after it should change.

### Known gaps, for the owner to decide
- **A dragged card may get no space, though the box is nearly empty.** Take two cards in 1000 × 300, with `curve: :line` and `align: :start`. A new card at (30, 150) lands between them, but they still overlap by 10. At (19, 150) they part by only 3, and at (45, 150) they leave the full space of 35. NOTES.md has this as a rule, since going on would change the index.
- **On a row's edge, picking and letting go can name different rows.** With 7 cards in 100 × 230 and `curve: :line`, the second row starts at a y of 50.000000000000014. At (10, 50), `pick` gives card 0, in the first row, while `drop_index` goes by the second. NOTES.md gives an edge to the upper card for both. It's only rounding, but a pointer in whole pixels lands on it, and 788 of 49,266 layouts in round boxes had such an edge.

### Tried, with nothing found
The sweeps called a Wasm build from another program, and I ran each case above again in a native build.
- 40,000 exact fits, built from a known count, with decimal sizes, up to five rows, all four directions and boxes away from the origin. Each gave that count.
- 157,000 hovers and drags on playing cards, photos and passes, each compared with the same scene with x and y swapped. They agreed, and none panicked or hid a card.
- 20,000 hovers over several straight rows, some of them face down. Face-down rows gave way first, and the hovered row was never covered more than at rest.
- Cards that just touch, with `spread: 1.0`, in 1,281 layouts. No whole pixel fell through a seam.
- Time. The exposed shapes of all of 3,000 tightly packed cards took 0.5 s, and no card of a fan of 1,000 had more than 40 pieces. With a pointer, 3,000 rows took 0.06 s, and 5,000 photos of mixed sizes 0.12 s.
