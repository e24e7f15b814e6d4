// Which input is refused, and in what words.

import cardfan { Card, Options, Pointer, Rect, arrange }
import ./support/helpers {
  box_of, drag, drag_new, face, faces, hover, line, small_face, small_faces,
}
import ./support/scenes { Scene, outline, random_scene }

fn refusal(cards: [Card], box: Rect, options: Options = Options {}) -> Text? {
  _ = arrange(cards, box, options) catch problem { return "{problem}" }
  none
}

test "each problem has its words" {
  box = box_of(200.0, 200.0)
  overhanging = Card.face_up(70.0, 100.0, Rect { x: 60.0, width: 16.0, height: 30.0 })
  expect refusal([small_face], Rect { ..box, width: -1.0 })
    == "the box has a negative size, or a coordinate that isn't within 1e100 of 0"
  expect refusal([small_face], box, Options { lift: 2.0 }) == "the option lift is out of range"
  expect refusal([small_face, overhanging], box) == "card 1 has a region that isn't inside it"
  expect refusal([small_face, small_face, Card { ..small_face, width: 0.0 }], box)
    == "card 2 has a side that isn't between 1e-100 and 1e100"
  expect refusal([small_face], Rect { ..box, x: 1e15 })
    == "card 0's sliver would be lost to rounding in a box like this"
}

test "malformed input fails" {
  expect arrange([face, Card.face_down(0.0, 1.0)], box_of(9.0, 9.0)) fails :bad_size(1)
}

test "a dragged index past the last card is refused" {
  expect arrange(faces(5), box_of(160.0, 140.0), line, drag(5, 25.0, 70.0)) fails :bad_option(
    "dragged"
  )
}

test "a pointer that isn't finite is refused" {
  bad = each(F64.infinity(), -F64.infinity(), F64.nan())
  pointer = each(hover(bad, 70.0), hover(25.0, bad), drag_new(bad, 70.0), drag(0, 25.0, bad))
  expect arrange(faces(5), box_of(160.0, 140.0), line, pointer) fails :bad_option("pointer")
}

test "a straighten that's out of range is refused by name, with or without a pointer" {
  pointer: Pointer? = each(none, hover(355.0, 124.0), drag_new(355.0, 124.0))
  box = box_of(1000.0, 300.0)
  options = Options { straighten: each(-0.1, 1.1, F64.nan(), F64.infinity()) }
  expect arrange(small_faces(13), box, options, pointer) fails :bad_option("straighten")
}

test "any input is either refused or laid out" (
  cards: List<Card>,
  any_box: Rect,
  any_options: Options,
) {
  box = each(any_box, box_of(500.0, 500.0))
  options = each(any_options, Options {})
  arrangement = arrange(cards, box, options) catch _ { return }
  expect arrangement is :fits(_) or not cards.is_empty()
}

// Generated floats almost never make a whole input valid, so this spoils one number of a scene.
test "a scene with any one number in it is either refused or laid out" (seed: u64, number: F64) {
  var scene = random_scene(seed)
  match each(0..12) {
    0 => scene.box.x = number
    1 => scene.box.width = number.abs()
    2 => scene.box.height = number.abs()
    3 => scene.cards[0].width = number.abs()
    4 => scene.cards[0].height = number.abs()
    5 => scene.cards[0] = Card.face_down(number.abs(), number.abs())
    6 => scene.cards[0].face = :up(Rect { width: number.abs(), height: number.abs() })
    7 => scene.options.curve = :arc(number.abs())
    8 => scene.options.spread = number.abs()
    9 => scene.options.sliver = number.abs()
    10 => scene.options.group_gap = number.abs()
    else => scene.options.lift = number.abs()
  }

  _ = arrange(scene.cards, scene.box, scene.options) catch _ { return }
  for card in scene.layout().cards {
    expect outline(card).all(corner => corner.x.is_finite() and corner.y.is_finite())
  }
}

test "any pointer is either refused or answered" (seed: u64, pointer: Pointer) {
  scene = random_scene(seed)
  _ = arrange(scene.cards, scene.box, scene.options, pointer) catch _ { return }
  layout = Scene { ..scene, pointer }.layout()
  expect (layout.landing is none) == (pointer.dragged is none)
}
