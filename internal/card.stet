// What the caller says about each card.

import ./geometry { Rect }

// A face-up card has a region that must stay readable, measured from its top left corner.
pub type Face = up(Rect) | down

// Neighbors whose groups differ are set further apart. Cards are never sorted into their groups.
pub data Card { width: F64, height: F64, face: Face, group: Int = 0 }

pub fn Card.face_up(width: F64, height: F64, region: Rect, group: Int = 0) -> Card {
  Card { width, height, face: :up(region), group }
}

pub fn Card.face_down(width: F64, height: F64, group: Int = 0) -> Card {
  Card { width, height, face: :down, group }
}

pub fn Card.region(self) -> Rect? {
  match @face {
    :up(region) => region
    :down => none
  }
}
