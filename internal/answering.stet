// What a layout says about the pointer.

part of layout

import ./pointer { Pointer }

// Returns the card that a pointer is on, or if it's dragging one, the index for letting go.
internal fn Layout.answer_at(self, pointer: Pointer) -> Size? {
  proved require pointer.is_finite()
  claim never panics

  match pointer.dragged {
    none => @pick(pointer.at)
    some(:card(index)) => @move_index(index, pointer.at)
    some(:new_card) => @drop_index(pointer.at)
  }
}

// Returns the same cards, with the answer at the pointer filled in.
internal fn Layout.answering(take self, pointer: Pointer) -> Layout {
  proved require pointer.is_finite(), @hovered is none

  answer = @answer_at(pointer)
  if pointer.dragged is none {
    Layout { ..self, hovered: answer }
  } else {
    Layout { ..self, landing: answer }
  }
}
