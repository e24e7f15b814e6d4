# cardfan
cardfan is a Stet package that overlaps cards along a line or an arc, so that the corner which identifies each one stays visible. It suits a hand of playing cards, a wallet of passes or a pile of photos.

You give it the cards and a box. It chooses the overlap, the curve, the stacking order and the rows, and tells you where to draw each card and which card is at a point. It draws nothing itself.

## A first hand
Add the package to your project with `stet add PATH/TO/cardfan local/cardfan`. This program lays out three cards, and asks which of them is at a point.

```stet
import local/cardfan { Card, Point, Rect }

fn main() {
  corner = Rect { width: 20.0, height: 40.0 }  // Where the rank and the suit are.
  hand = List.filled(3, Card.face_up(100.0, 140.0, corner))
  box = Rect { width: 600.0, height: 220.0 }

  layout = match cardfan.arrange(hand, box) {
    :fits(all) => all
    :too_many(count, first_few) => {
      Console.print("only {count} cards can be shown")
      first_few
    }
  }

  for index in layout.draw_order {
    frame = layout.cards[index].frame
    (x, y) = (frame.center.x.round(), frame.center.y.round())
    Console.print("draw card {index} at ({x}, {y}), turned by {frame.angle.to_fixed(2)}")
  }

  if layout.pick(Point { x: 270.0, y: 100.0 }) is some(index) {
    Console.print("card {index} is at (270, 100)")
  }
}
```

It prints:

```
draw card 0 at (252, 101), turned by -0.06
draw card 1 at (300, 100), turned by 0.00
draw card 2 at (348, 101), turned by 0.06
card 1 is at (270, 100)
```

Lengths are in any one unit, y grows downward, and angles are in radians clockwise. For a longer example, `stet run demo/main.stet > cards.svg` draws thirteen layouts.

## Laying out
`Card.face_up(width, height, region)` makes a card whose region must stay readable. The region is measured from the card's top left corner. `Card.face_down(width, height)` makes a card that only keeps a sliver showing. Both take an optional `group`, and a gap is left wherever the group changes.

`arrange(cards, box, options, pointer)` lays the cards out, and its last two arguments are optional. It returns `:fits(layout)`, or else `:too_many(count, layout)` with the longest run of cards, from the first, that does fit. It fails with a `Problem` if the input is malformed, as when a region isn't on its card.

| Option | Default | What it does |
|-|-|-|
| `selected` | none | The card with this index lifts, and its neighbors part around it. |
| `direction` | `:right` | The row runs this way. It can also be `:left`, `:down` or `:up`. |
| `curve` | `:auto` | A horizontal row bends by up to 60°, and a vertical one is straight. Use `:line` for no bend, or `:arc(radians)` to set the most, up to π. |
| `on_top` | none | `:later` or `:earlier` fixes which cards are on top. With none, it's whichever suits the regions. |
| `align` | `:center` | This places a row that doesn't fill the box. It can also be `:start` or `:end`. |
| `spread` | 0.5 | This fraction of each card shows when there's room. |
| `sliver` | 0.03 | This fraction always shows, even face down. |
| `group_gap` | 0.25 | This extra fraction shows between groups. |
| `lift` | 0.15 | A selected or hovered card slides out by this fraction of its side across the row. |
| `straighten` | 0 | The hovered card loses this fraction of its angle. It's from 0 to 1. |

As a row gets tighter, face-down cards close first, then face-up cards, then the gaps between groups, and then the opening around the selected card. When even the regions don't fit, a row is added. Cards of one size get the fewest rows that fit, and those split as few groups as they can. Rows close up in the same way, so those that are all face down go first, and those around the selected card go last.

## Drawing and picking
Draw the cards in `layout.draw_order`, which lists their indexes from the bottom to the top. `layout.cards[i].frame` has a card's `center`, `width`, `height` and `corners()`, and the `angle` by which it's turned about its center. `layout.cards[i]` also has the card's `region` as a frame, its `row` and its `layer`.

- `layout.pick(point)` returns the index of the topmost card there, or none.
- `layout.exposed(i)` returns what shows of a card, as convex polygons that don't overlap. Each has `corners` and an `area()`.
- `layout.drop_index(point)` returns where to insert a new card that's let go at any finite point.
- `layout.move_index(i, point)` returns where to put card `i` back, once you've removed it. That's `i` wherever `pick` gives `i`, so a tap moves nothing. A card that didn't fit counts as new.

## Following the pointer
Whenever the pointer moves, call `arrange` again with it, and draw the layout that you get. This program hovers at a point, and then drags a new card there.

```stet
import local/cardfan { Card, Options, Point, Pointer, Rect }

fn main() {
  hand = List.filled(5, Card.face_up(100.0, 140.0, Rect { width: 20.0, height: 40.0 }))
  box = Rect { width: 600.0, height: 220.0 }
  options = Options { straighten: 1.0 }
  at = Point { x: 230.0, y: 100.0 }

  if cardfan.arrange(hand, box, options, Pointer { at }) is :fits(layout)
      and layout.hovered is some(index) {
    Console.print("card {index} is hovered, and turned by {layout.cards[index].frame.angle}")
  }

  if cardfan.arrange(hand, box, options, Pointer { at, dragged: :new_card }) is :fits(layout)
      and layout.landing is some(index) {
    Console.print("a new card would go in at {index}")
  }
}
```

It prints:

```
card 1 is hovered, and turned by 0
a new card would go in at 2
```

The hand opens from its *resting layout*, which is the one for the same input without a pointer, selection included. The count, rows, stacking and curve stay the same, and `pick` and `exposed` describe the cards as they now are. A move stops short only where the room ends, or where going on would change the answer at the pointer, so nothing flickers.

**Hovering.** `layout.hovered` is the card that `pick` gives at the pointer in the resting layout. It lifts, and its neighbors and the rows part from it as widely as for a selection. It keeps its place along its row, unless the neighbor that covers it runs out of room.

**Dragging.** Set `dragged` to `:new_card`, or to `:card(i)` for one of the hand, which stays in the layout for you to draw as a ghost. No card is then hovered, and `layout.landing` is what `drop_index` or `move_index` gives at the pointer. It's none without a drag. The two cards that the dragged one would land between part until the space is half as long as the shorter one.

**Straightening.** With `straighten`, once the hand has opened, the hovered card turns about its center toward an angle of 0, even if it's the selected one. No other card moves for it, so it stops short if it would leave the box, come off the pointer, hide a card, cover a region or have its own covered. That's common in a tight hand, where it may turn very little, and with the pointer near the card's edge. It then ends at the furthest angle that does none of those, whatever lies on the way, though it may overlook a run of such angles that's narrower than a hundredth of its lean. Letting go still goes by where the card was before it turned, except that any card keeps its index wherever it now shows.

A pointer that isn't finite fails with `:bad_option("pointer")`, and a dragged index past the last card fails with `:bad_option("dragged")`. NOTES.md has the finer rules, and the limits on sizes.

## Speed
Arranging 13 cards took 3 µs, 1,000 took 3 ms, and 10,000 took under a second. The time grows with the square of the number shown, so 50,000 took 11 s. A low box can make the rows harder to choose. There, 10,000 cards of one size with many different regions took up to 1.1 s and 100 MB, and one such hand of 30,000 took 7 s and 280 MB.

With a pointer, 52 cards took about 0.1 ms, and straightening added about 5% on an arc. It takes longer where the pointer cuts moves short, and the slowest of 100,000 random scenes took 0.9 ms, with or without straightening.

## What's proved, checked and tested
Two gaps matter most. When an arc is allowed, as it is by default, it's only tested that `arrange` never panics. And the proofs keep only regions in view, so it's only tested that a face-down card shows at all.

**These are proved for any input.**
- `arrange` fails for malformed input, and for nothing else. Which `Problem` it gives is only tested. Nothing in it can panic but the check that's described below.
- The layout has your cards, from the first, with their own sizes and regions. Its rows are numbered in order, and the draw order has each card once. The result has the number of cards in the layout, and is `:fits` exactly when that's all of them.
- A pointer changes no card's row or layer, and nor does it change the count.
- `pick` returns the topmost card that covers the point, or none if no card does. It never panics.
- Given a finite point, `drop_index` and `move_index` never panic, and return an index that you can insert at. A card keeps its index wherever `pick` gives it, and one that didn't fit counts as new. A new card goes in the picked card's row, perhaps at either end, as judged before any card is straightened. Beyond that, it's only tested that the index is right.
- `straighten` changes only the hovered card's angle, and its region with it. At 0, or with no card hovered, it changes nothing. It never changes the index for letting go, except that a card keeps its own wherever `pick` now gives it.

**These are proved for ordinary sizes.** That's when the box's largest coordinate is from 10⁻²⁰ to 10²⁰, and no card or point goes beyond 10²⁰.
- If the options rule out an arc, `arrange` never panics, the cards are in order and inside the box, and every region is uncovered, with any selection or pointer. That takes `:line`, `:arc(0.0)`, or `:auto` in a vertical row, and at most ten million cards.
- The count is 0 only if there are no cards, or the first is larger than the box.
- No stacking that you allow, and no choice of rows, holds more cards. That compares only straight rows that are packed the package's way, and it's only tested that they're as tight as NOTES.md allows. Other layouts can hold many more, as when narrow cards lie wholly on a wide one.
- To within a rounding, a card covers just the points where it's drawn, and "inside the box", "uncovered" and a region's frame are true of what's drawn. For a turned card, covering is right to 10⁻¹³ of the largest number involved, and all of this assumes that sin² + cos² is 1 to within a rounding, which is only tested.

**These are checked on every call.**
- `arrange` panics rather than return cards that are out of order, outside the box or over a region. It compares each card's place with the one before it, before any is straightened, and allows for rounding of 10⁻¹² times the box's largest coordinate. With an arc, or sizes that aren't ordinary, it's only tested that this check passes.
- The hand opens only if the answer at the pointer is still the resting layout's, which is the one in `hovered` or `landing`. A card turns only if every card stays inside the box and every region uncovered, with the same allowance. These checks don't panic, and it's only tested that anything moves at all.

**The rest is only tested,** by examples and on random scenes with lines and arcs, in all four directions.
- Tests check the order in which cards and rows give way, how much a selection uncovers, and that it leaves each card in its row. They check that a corner of every card shows, that the exposed shapes agree with `pick`, that nothing turns on a line, and that on an arc each card is in order with all the others.
- Tests check the choice of curve, stacking and rows, and that none depends on the unit or on where the box is. The count is compared with a search of every choice, for small hands that run right, and so are the rows, for cards of one depth.
- How far a straight row opens at the pointer is compared with a slow model, and so is how far a card turns without hiding another. The parting of rows, and a hover on an arc, are compared with a selection. The space for a dragged card on an arc has only examples.

## Finding your way in the code
`arrange`, in cardfan.stet, lists its promises, and internal/promises.stet spells them out. The lemmas are in internal/proofs/, and `stet doc internal/place.stet --code` prints a module without them. tests/ has a file for each subject, with the slow models in tests/models/ and the shared helpers in tests/support/.
