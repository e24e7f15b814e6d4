# cardfan
A Stet package that overlaps cards along a line or an arc, so that the corner which identifies each one stays visible. It suits a hand of playing cards, a wallet of passes or a pile of photos.

You give it the cards and a box. It chooses the overlap, the curve, the stacking order and the rows, squeezes face-down cards first, and opens around a selected card and around the pointer. It draws nothing itself.

## Use it
Add it to your project with `stet add PATH/TO/cardfan local/cardfan`, and then:

```stet
import local/cardfan { Card, Options, Point, Pointer, Rect }

fn main() {
  corner = Rect { width: 20.0, height: 40.0 }  // Where the rank and the suit are.
  hand = List.filled(5, Card.face_up(100.0, 140.0, corner))
  box = Rect { width: 600.0, height: 220.0 }

  layout = match cardfan.arrange(hand, box, Options { selected: 2 }) {
    :fits(all) => all
    :too_many(count, first_few) => {
      Console.print("only {count} cards can be shown")
      first_few
    }
  }

  // Draw each card in this order, turned about its center.
  for index in layout.draw_order {
    frame = layout.cards[index].frame
    Console.print("card {index}: x {frame.center.x.round()}, angle {frame.angle.to_fixed(2)}")
  }

  pointer = Point { x: 320.0, y: 100.0 }
  if layout.pick(pointer) is some(index) { Console.print("the pointer is on card {index}") }
  Console.print("a card dropped there would go in at {layout.drop_index(pointer)}")

  // Whenever the pointer moves, arrange again with it, and draw that layout.
  upright = Options { straighten: 1.0 }  // The hovered card loses all of its angle.
  if cardfan.arrange(hand, box, upright, Pointer { at: pointer }) is :fits(opened) {
    if opened.hovered is some(index) { Console.print("card {index} is hovered") }
  }

  dragging = Pointer { at: pointer, dragged: :card(0) }  // Or :new_card.
  if cardfan.arrange(hand, box, pointer: dragging) is :fits(opened) {
    if opened.landing is some(index) { Console.print("card 0 would go back in at {index}") }
  }
}
```

Lengths are in any one unit, y grows downward, and angles are in radians clockwise. A region is measured from its card's top left corner.

demo/main.stet is a longer example, which draws thirteen layouts, with a hover, a drag and a straightened card among them: `stet run demo/main.stet > cards.svg`.

## The calls
| Call | What it gives |
|-|-|
| `Card.face_up(width, height, region, group)` | A card whose region must stay readable. The group is optional, and a gap is left wherever it changes. |
| `Card.face_down(width, height, group)` | A card that only keeps a sliver showing. |
| `arrange(cards, box, options, pointer)` | `:fits(layout)`, or `:too_many(count, layout)` with just the first `count` cards. It fails with a `Problem` for malformed input, such as a region that isn't on its card. The last two are optional. |
| `layout.cards[i]` | The card's `frame` (`center`, `width`, `height`, `angle`, `corners()`), its `region` as a frame, its `row` and its `layer`. |
| `layout.draw_order` | The cards' indexes, from the bottom to the top. |
| `layout.hovered` | The index of the card at the pointer. It's none if there's no card there, no pointer, or a drag. |
| `layout.landing` | During a drag, the index for letting go at the pointer: `drop_index` for a new card, or `move_index` for one of the hand. Otherwise it's none. |
| `layout.pick(point)` | The index of the topmost card there, or none. |
| `layout.exposed(i)` | What shows of the card, as convex polygons (`corners`, `area()`) that don't overlap. |
| `layout.drop_index(point)` | Where to insert a new card that's dropped there. Any finite point will do. |
| `layout.move_index(i, point)` | Where to put card `i` back, after removing it, when it's dragged to a finite point. It's `i` wherever `pick` gives `i`, so a tap moves nothing. A card that didn't fit counts as new. |

| Option | Default | Meaning |
|-|-|-|
| `selected` | none | The card that lifts, and that its neighbors part around. |
| `direction` | `:right` | Or `:left`, `:down` or `:up`. |
| `curve` | `:auto` | Up to 60° for a horizontal row, and a line for a vertical one. Or `:line`, or `:arc(radians)` for at most that angle, up to π. |
| `on_top` | none | `:later` or `:earlier` fixes which cards are on top. With none, it's whichever suits the regions. |
| `align` | `:center` | Or `:start` or `:end`, along the row. |
| `spread` | 0.5 | The fraction of each card that shows when there's room. |
| `sliver` | 0.03 | The fraction that always shows, even face down. |
| `group_gap` | 0.25 | The extra fraction that shows between groups. |
| `lift` | 0.15 | How far the selected card slides out, as a fraction of its side across the row. |
| `straighten` | 0 | The fraction of its angle that the hovered card loses. At 1 it stands upright. |

As a row gets tighter, face-down cards close first, then face-up cards, then the gaps between groups, and then the opening around the selected card. When even the regions don't fit, a row is added. Cards of one size get the fewest rows that fit, and those split as few groups as they can. Rows close up in the same way: those that are all face down first, and those around the selected card last.

## The pointer
With a `Pointer`, the hand opens from its *resting layout*, which is the one without it. The count, rows, stacking and curve stay the same, and `pick` and `exposed` describe the cards where they now are.
- **Hovering:** `Pointer { at }`. The card there lifts, and its neighbors and the rows part from it as for a selection. It keeps its place along its row, unless the neighbor that covers it runs out of room.
- **Straightening:** with `Options { straighten }`, the hovered card then turns about its center toward an angle of 0, even if it's the selected one. No other card moves for it. So it stops short if it would leave the box, come off the pointer, hide a card, cover a region or have its own covered. That's common in a tight hand, and with the pointer near the card's edge. It then ends at the furthest angle that does none of those, whatever lies on the way, though it may overlook a run of such angles that's narrower than a hundredth of its lean. Letting go still goes by where the card was before it turned, except that any card keeps its index wherever it now shows.
- **Dragging:** `Pointer { at, dragged: :new_card }`, or `:card(i)` for one of the hand. The two cards that it would land between part until the space is half as long as the shorter one. A card of the hand stays in the layout, for you to draw as a ghost.

A move stops short where the room ends, or where going on would change the answer at the pointer, so nothing flickers. A selection's opening closes before the pointer's. A pointer that isn't finite fails with `:bad_option("pointer")`, and a dragged index past the last card with `:bad_option("dragged")`. NOTES.md has the details.

## Speed
Arranging a hand of 13 took 3 µs, 1,000 cards took 3 ms, and 10,000 took under a second. The time grows with the square of the number shown, so 50,000 took 11 s. A low box can make the rows harder to choose: 10,000 cards of one size with many different regions took up to 1.1 s and 60 MB, and 30,000 took 7 s and 280 MB. With a pointer, 52 cards took about 0.1 ms. It takes longer where the pointer cuts moves short, and the slowest of 100,000 random scenes took 0.9 ms. Straightening added about 5% on an arc, and the slowest scene with it also took under 0.9 ms.

## What's proved, checked and tested
Two gaps matter most. When an arc is allowed, as it is by default, it's only tested that `arrange` never panics. And the proofs keep only regions in view, so it's only tested that a face-down card shows at all.

**Proved for any input**
- `arrange` fails for malformed input, and for nothing else. NOTES.md has the limits on sizes. Which `Problem` it gives is only tested.
- The layout has your cards, starting with the first, at their own sizes and with their own regions. Rows are numbered in order from 0, and the draw order has each card once.
- The count in the result is the number of cards in its layout, and the result is `:fits` exactly when that's all of them.
- A pointer leaves the count as it was, and every card in its row and at its layer.
- `straighten` changes nothing but the hovered card's angle, and its region with it. At 0, or with no card hovered, it changes nothing at all.
- Nothing in `arrange` can panic but its check of the layout, which is described below.
- `pick` returns the topmost card that covers the point, and none only if no card covers it. It never panics.
- If you let go of a card where `pick` gives that card, it goes back at its own index.
- `drop_index` and `move_index` return an index that you can insert at. They never panic, given a finite point, and a card that didn't fit gets the index of a new one. Beyond what this list says, that it's the right index is only tested.
- Wherever `pick` gives a card, a new one that's let go there goes in that card's row, which may be at either end of it. With a straightened card, that's judged before the turn.
- `straighten` never changes the index for letting go, at any point, except that a card keeps its own wherever `pick` now gives it.

**Proved for ordinary sizes.** That's when the box's largest coordinate is from 10⁻²⁰ to 10²⁰, and no card or point goes beyond 10²⁰.
- If the options rule out an arc, `arrange` never panics, the cards are in order and inside the box, and every region is uncovered. That's with `curve: :line` or `:arc(0.0)`, or `:auto` in a vertical row. It holds for up to ten million cards, whichever is selected and wherever the pointer is.
- The count is 0 only if there are no cards, or the first is larger than the box.
- No other stacking that you allow, and no other place to break the rows, holds more cards than the count. That compares only straight rows that are packed the package's way, and it's only tested that they're packed as tightly as NOTES.md allows. Other layouts can hold many more, as when narrow cards lie wholly on a wide one.
- A card covers the points where it's drawn, and no others. For a turned card, that's to within 10⁻¹³ of the largest number involved.
- To within a rounding, a card that counts as inside the box has no part outside it, and a region that counts as uncovered has no card drawn over it. A region's frame is where that region is drawn.

For turned cards, the last two assume that sin² + cos² is 1, to within a rounding. That's only tested.

**Checked on every call, with a panic.** `arrange` panics rather than return a layout that breaks one of these. Where an arc is allowed, or sizes aren't ordinary, it's only tested that this never happens.
- Each card is further along its row than the one before, or starts the next row, further across the box. That's judged before a card is straightened.
- Every card is inside the box, and no card covers a region. Both allow for rounding of 10⁻¹² times the box's largest coordinate.

**Checked on every call, without a panic.** The hand opens, and a card turns, only if these still hold afterward. So they're proved for any input, but that anything moves at all is only tested.
- When hovering, `pick` at the pointer gives what it gives in the resting layout, even if that's no card, and `hovered` is that answer.
- When dragging, letting go at the pointer gives the index that it gives in the resting layout, and `landing` is that index.
- Straightening leaves every card inside the box and every region uncovered, with the same allowance for rounding.

**Only tested,** by examples and on random scenes with lines and arcs, in all four directions
- On an arc, every card is in order with all the others, and not just with the one before it.
- Face-down cards are squeezed first, with mixed sizes, groups and a selection. The gaps between groups close after them.
- A selected card's neighbor moves off it when its row has room to give, and in a large box all of it shows.
- Straight rows overlap only when they have to. Rows that are all face down are covered first, and the selected card's row last.
- A corner of every card shows, even face down, with a selection, a hover or a drag.
- A selection leaves every card in its row.
- How far a hand opens at the pointer. Along a straight row it's compared with a slow model, and across straight rows with a selection. On an arc, the cards stay on their curve and a hovered card is uncovered as far as a selected one. The space for a dragged card there has only examples.
- How far a hovered card turns, that it hides no card, and that nothing turns on a line. The first two are compared with a slow model.
- The exposed shapes agree with `pick`.
- The choice of curve, of stacking and of where the rows break, and that none of them depends on the unit or on where the box is.

The count is also compared with a search of every stacking and every choice of rows, for small hands that run right. NOTES.md says which layouts those are. For cards of one depth, the number of rows, the groups that they split and their evenness are compared with a search of every choice of rows too.

The proofs' lemmas are in internal/proofs/. To read a module without them, run `stet doc internal/place.stet --code`.
