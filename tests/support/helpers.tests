// The cards, boxes and calls that the examples are written in.

import cardfan { Card, Layout, Options, Point, Pointer, Rect, arrange }

pub const corner = Rect { width: 20.0, height: 40.0 }
pub const face = Card.face_up(100.0, 140.0, corner)
pub const back = Card.face_down(100.0, 140.0)
pub const small_face = Card.face_up(70.0, 100.0, Rect { width: 16.0, height: 30.0 })
pub const small_back = Card.face_down(70.0, 100.0)
pub const pass = Card.face_up(300.0, 190.0, Rect { width: 300.0, height: 40.0 })

pub fn faces(count: Size) -> List<Card> { List.filled(count, face) }
pub fn small_faces(count: Size) -> List<Card> { List.filled(count, small_face) }
pub fn box_of(width: F64, height: F64) -> Rect { Rect { width, height } }
pub fn at(x: F64, y: F64) -> Point { Point { x, y } }

pub const line = Options { curve: :line }

pub fn hover(x: F64, y: F64) -> Pointer { Pointer { at: at(x, y) } }
pub fn drag_new(x: F64, y: F64) -> Pointer { Pointer { at: at(x, y), dragged: :new_card } }

pub fn drag(index: Size, x: F64, y: F64) -> Pointer {
  Pointer { at: at(x, y), dragged: :card(index) }
}

// The layout of cards that are expected to fit.
pub fn fitted(cards: [Card], box: Rect, options: Options = Options {}) -> Layout {
  :fits(layout) = arrange(cards, box, options) else panic("the cards don't fit")
  layout
}

// The layout of however many fit.
pub fn shown(
  cards: [Card],
  box: Rect,
  options: Options = Options {},
  pointer: Pointer? = none,
) -> Layout {
  match arrange(cards, box, options, pointer) {
    :fits(layout) | :too_many(_, layout) => layout
  }
}

// Five cards on a line that has room to spare. They rest at 150, 200, 250, 300 and 350.
pub fn roomy(pointer: Pointer?, selected: Size? = none) -> Layout {
  shown(faces(5), box_of(600.0, 220.0), Options { ..line, selected }, pointer)
}

// Cards on a line that five of them fill. Those rest at 0, 50, 100, 150 and 200.
pub fn filled(cards: [Card], pointer: Pointer?) -> Layout {
  shown(cards, box_of(300.0, 220.0), line, pointer)
}

// What a game would be told if it clicked there, or let go.
pub fn answer_at(layout: Layout, pointer: Pointer) -> Size? {
  match pointer.dragged {
    none => layout.pick(pointer.at)
    some(:card(index)) => layout.move_index(index, pointer.at)
    some(:new_card) => layout.drop_index(pointer.at)
  }
}

pub fn lefts(layout: Layout) -> List<F64> {
  layout.cards.map(card => card.frame.corners()[0].x.round_to(6))
}

pub fn tops(layout: Layout) -> List<F64> {
  layout.cards.map(card => card.frame.corners()[0].y.round_to(6))
}

pub fn rows_of(layout: Layout) -> List<Int> { layout.cards.map(card => Int(card.row)) }

pub fn exposed_area(layout: Layout, index: Size) -> F64 {
  layout.exposed(index).sum(piece => piece.area())
}

pub fn sizes_of(layout: Layout) -> List<Int> {
  rows_of(layout).chunks_by(row => row).map(row => Int(row.size))
}

// Each group is so many of one card.
pub fn hand_of(groups: [(Size, Card)]) -> List<Card> {
  var cards = List<Card>()
  for group, (count, card) in groups { cards.grow_by(count, Card { ..card, group }) }
  cards
}

pub fn sweep(layout: Layout) -> F64 {
  layout.cards[layout.cards.size - 1].frame.angle - layout.cards[0].frame.angle
}
