import cardfan { Card, Direction, Options, Rect }
import ./support/helpers { box_of, faces, fitted, lefts, pass, tops }
import ./support/scenes { Scene, random_scene }

test "a wallet runs down, and keeps the top of each pass showing" {
  layout = fitted([pass, pass, pass], box_of(300.0, 270.0), Options { direction: :down })
  expect tops(layout) == [0.0, 40.0, 80.0] and lefts(layout) == [0.0, 0.0, 0.0]
}

test "a vertical row's next row is to its right" {
  layout = fitted(faces(4), box_of(120.0, 180.0), Options { direction: :down })
  expect tops(layout) == [0.0, 40.0, 0.0, 40.0] and lefts(layout) == [0.0, 0.0, 20.0, 20.0]
}

test "a row can run from right to left, or upward" {
  card = Card.face_up(100.0, 140.0, Rect { x: 80.0, y: 110.0, width: 20.0, height: 30.0 })
  cards = [card, card, card]
  expect lefts(fitted(cards, box_of(140.0, 140.0), Options { direction: :left }))
    == [40.0, 20.0, 0.0]
  expect tops(fitted(cards, box_of(100.0, 200.0), Options { direction: :up })) == [60.0, 30.0, 0.0]
}

// Redraws a card of a row that runs right, so that it looks the same to a row in `direction`.
fn reflected(card: Card, direction: Direction) -> Card {
  var region = copy card.region() else Rect { width: 0.0, height: 0.0 }
  if direction is :left | :up { region.x = max(card.width - region.x - region.width, 0.0) }
  if direction is :down | :up {
    region = Rect { x: region.y, y: region.x, width: region.height, height: region.width }
  }

  (width, height) = if direction is :down | :up {
    (card.height, card.width)
  } else {
    (card.width, card.height)
  }

  Card { ..card, width, height, face: if card.face is :down { :down } else { :up(region) } }
}

// The search in capacity.tests only runs right, so this carries its answer to the other directions.
test "as many cards fit in each direction, once the cards and the box are reflected" (seed: u64) {
  drawn = random_scene(seed)
  scene = Scene { ..drawn, options: Options { ..drawn.options, direction: :right } }
  direction = each(Direction.left, :down, :up)
  other = Scene {
    cards: scene.cards.map(card => reflected(card, direction)),
    box: if direction is :left { scene.box } else { box_of(scene.box.height, scene.box.width) },
    options: Options { ..scene.options, direction },
  }

  expect other.layout().cards.size == scene.layout().cards.size
}
