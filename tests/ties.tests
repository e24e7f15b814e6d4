// Where two layouts are as good as each other, rounding mustn't be what chooses between them.

import cardfan { Card, Rect }
import ./helpers { box_of, faces, fitted, rows_of }

test "photos with centered captions keep their stacking as the box is resized" {
  photo = Card.face_up(63.5, 100.0, Rect { x: 26.65, y: 80.0, width: 10.2, height: 20.0 })
  for width in 200..520 {
    expect fitted([photo, photo, photo], box_of(F64(width), 200.0)).draw_order == [0, 1, 2]
  }
}

test "a hand keeps its rows as the box slides sideways" {
  for x in 0..300 {
    box = Rect { x: F64(x), width: 249.0, height: 252.0 }
    expect rows_of(fitted(faces(13), box)) == List.filled(7, 0) + List.filled(6, 1)
  }
}
