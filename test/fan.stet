// Puts the pointer at every whole point of two boxes that hold a fan of 13. That's too many layouts
// for a test's time limit.

import cardfan { Card, Layout, Options, Point, Pointer, Rect }

fn fan(box: Rect, pointer: Pointer?, options: Options = Options {}) -> Layout {
  cards = List.filled(13, Card.face_up(70.0, 100.0, Rect { width: 16.0, height: 30.0 }))
  :fits(layout) = cardfan.arrange(cards, box, options, pointer) else panic("the cards don't fit")
  layout
}

fn check_point(at: Point, dragged: Size, resting: Layout, box: Rect) {
  hovering = fan(box, Pointer { at })
  picked = resting.pick(at)
  if hovering.hovered != picked or hovering.pick(at) != picked {
    panic("hovering at ({at.x}, {at.y}) changes the card there")
  }

  upright = fan(box, Pointer { at }, Options { straighten: 1.0 })
  if upright.hovered != picked or upright.pick(at) != picked {
    panic("straightening at ({at.x}, {at.y}) changes the card there")
  }

  dealing = fan(box, Pointer { at, dragged: :new_card })
  index = resting.drop_index(at)
  if dealing.landing != index or dealing.drop_index(at) != index {
    panic("dragging a new card to ({at.x}, {at.y}) changes its index")
  }

  moving = fan(box, Pointer { at, dragged: :card(dragged) })
  moved = resting.move_index(dragged, at)
  if moving.landing != moved or moving.move_index(dragged, at) != moved {
    panic("dragging card {dragged} to ({at.x}, {at.y}) changes its index")
  }
}

fn main() {
  for (width, height) in [(360, 160), (1000, 300)] {
    box = Rect { width: F64(width), height: F64(height) }
    resting = fan(box, none)
    for y in 0..=height {
      for x in 0..=width {
        check_point(Point { x: F64(x), y: F64(y) }, y % 13, resting, box)
      }
    }
  }
}
