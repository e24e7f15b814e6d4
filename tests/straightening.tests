// How a hovered card is stood upright.

import cardfan { Card, Direction, Face, Frame, Layout, Options, Placement, Point, Pointer, Rect }
import math { pi }
import random
import ./models/straightening { margin_at }
import ./support/helpers {
  at, box_of, drag, drag_new, exposed_area, hover, line, small_back, small_face, small_faces,
}
import ./support/scenes {
  Gesture, Scene, Shape, between, depth_in, drawn_at, outline, scene_of, shows_at_a_corner,
}

fn hand(count: Size, box: Rect, pointer: Pointer?, options: Options = Options {}) -> Scene {
  Scene { cards: small_faces(count), box, options, pointer }
}

fn fan(pointer: Pointer?, options: Options = Options {}) -> Scene {
  hand(13, box_of(1000.0, 300.0), pointer, options)
}

// Returns the straightened layout, having checked that only the card at `index` has turned.
fn turning(scene: Scene, index: Size, fraction: F64 = 1.0) -> Layout {
  (before, after) = (scene.layout(), scene.straightening(fraction).layout())
  expect before.hovered == index and after.hovered == index
  expect after.pick((scene.pointer else panic("there's no pointer")).at) == index
  expect after.draw_order == before.draw_order
  expect after.cards[..index] == before.cards[..index]
  expect after.cards[index + 1..] == before.cards[index + 1..]

  (was, now) = (before.cards[index], after.cards[index])
  expect now.frame.center == was.frame.center and now.row == was.row and now.layer == was.layer
  expect now.frame.width == was.frame.width and now.frame.height == was.frame.height
  after
}

fn rounded(point: Point) -> (F64, F64) { (point.x.round_to(2), point.y.round_to(2)) }
fn angle_of(layout: Layout, index: Size) -> F64 { layout.cards[index].frame.angle.round_to(4) }

fn stands_up(scene: Scene, index: Size, center: (F64, F64), from: F64) {
  frame = turning(scene, index).cards[index].frame
  expect angle_of(scene.layout(), index) == from
  expect rounded(frame.center) == center and "{frame.angle}" == "0"
}

test "the hovered card loses the fraction straighten of its angle" {
  scene = fan(hover(355.0, 124.0))
  stands_up(scene, 2, (363.10, 116.29), from: -0.2740)
  expect [0.0, 0.5, 1.0].map(fraction => angle_of(turning(scene, 2, fraction), 2))
    == [-0.2740, -0.1370, 0.0]
}

test "a straightened card's region, its exposed shape and picking turn with it" {
  scene = fan(hover(355.0, 124.0))
  (leaning, upright) = (scene.layout(), turning(scene, 2))
  region = try upright.cards[2].region
  expect rounded(upright.cards[2].frame.corners()[0]) == (328.10, 66.29)
  expect rounded(region.corners()[0]) == (328.10, 66.29) and region.angle == 0.0
  expect upright.exposed(2).map(piece => piece.corners.map(rounded))
    == [[(328.10, 66.29), (398.10, 66.29), (398.10, 166.29), (328.10, 166.29)]]
  expect upright.pick(at(390.0, 70.0)) == 2 and upright.pick(at(320.0, 80.0)) is none
  expect leaning.pick(at(390.0, 70.0)) is none and leaning.pick(at(320.0, 80.0)) == 2
}

test "the last card stands up, and so does one in a fan that runs left" {
  stands_up(fan(hover(696.0, 153.0)), 12, (702.14, 139.55), from: 0.4110)
  leftward = fan(hover(626.0, 118.0), Options { direction: :left })
  stands_up(leftward, 2, (636.90, 116.29), from: 0.2740)
}

test "the selected card turns only while it's the hovered one" {
  options = Options { selected: 3 }
  beside = turning(fan(hover(640.0, 122.0), options), 9)
  expect angle_of(beside, 9) == 0.0 and angle_of(beside, 3) == -0.2508

  scene = fan(hover(385.0, 100.0), options)
  stands_up(scene, 3, (396.76, 108.06), from: -0.2055)
  expect scene.layout().cards == scene.at_rest().layout().cards
}

test "upright is an angle of 0 in a row that runs down" {
  options = Options { direction: :down, curve: :arc(1.0) }
  scene = hand(11, box_of(400.0, 1000.0), hover(174.0, 336.0), options)
  stands_up(scene, 2, (159.09, 353.27), from: 0.2308)
}

test "a card of the second row stands up" {
  scene = hand(30, box_of(460.0, 400.0), hover(131.0, 252.0))
  expect scene.layout().cards[19].row == 1 and scene.layout().cards[29].row == 1
  stands_up(scene, 19, (152.27, 242.23), from: -0.2132)
}

test "a card stands up in a wide fan, though its lift has taken it to the right of the next one" {
  options = Options { curve: :arc(3.0), selected: 11, lift: 1.0 }
  resting = hand(13, box_of(1500.0, 900.0), none, options)
  pointer = Pointer { at: resting.layout().cards[11].frame.center }
  layout = turning(Scene { ..resting, pointer }, 11)
  expect layout.cards[11].frame.center.x > layout.cards[12].frame.center.x
  expect angle_of(layout, 11) == 0.0
}

test "a straightened card doesn't turn off the pointer" {
  scene = fan(hover(256.0, 120.0))
  layout = turning(scene, 0)
  expect angle_of(scene.layout(), 0) == -0.4110 and angle_of(layout, 0) == -0.2743
  expect 0.0 <= depth_in(outline(layout.cards[0]), at(256.0, 120.0)) < 0.001
  expect angle_of(turning(scene, 0, 0.25), 0) == -0.3083
}

test "a straightened card stops at the edge of the box" {
  scene = hand(12, box_of(400.0, 220.0), hover(330.0, 190.0), Options { curve: :arc(3.0) })
  layout = turning(scene, 11)
  expect angle_of(scene.layout(), 11) == 1.5 and angle_of(layout, 11) == 1.2455
  expect 219.999 < (try outline(layout.cards[11]).map(corner => corner.y).max()) <= 220.0
}

fn just_clears(upper: Size, lower: Size, layout: Layout) -> Bool {
  region = layout.cards[lower].region else panic("it's face down")
  frame = layout.cards[upper].frame
  region.is_clear_of(frame, 1e-9) and not region.is_clear_of(frame, -0.001)
}

test "in a tight hand, a straightened card stops at the region of the card under it" {
  scene = hand(13, box_of(360.0, 160.0), hover(36.0, 56.0))
  layout = turning(scene, 1)
  expect angle_of(scene.layout(), 1) == -0.4215 and angle_of(layout, 1) == -0.1590
  expect just_clears(1, 0, layout)
}

test "a straightened card stops before its own region goes under the next card" {
  options = Options { curve: :arc(2.0), lift: 0.0 }
  scene = hand(25, box_of(460.0, 180.0), hover(30.0, 130.0), options)
  layout = turning(scene, 0)
  expect angle_of(scene.layout(), 0) == -0.6669 and angle_of(layout, 0) == -0.5251
  expect just_clears(1, 0, layout)
}

test "a turn stops before it hides a small card that's face down, or whose region is empty" {
  face = each(Face.down, :up(box_of(0.0, 0.0)))
  var cards = List.filled(8, Card { ..small_face, face })
  cards[2] = Card { width: 20.0, height: 20.0, face }
  scene = Scene {
    cards,
    box: box_of(160.0, 200.0),
    options: Options {},
    pointer: hover(60.0, 140.0),
  }

  layout = turning(scene, 3)
  expect angle_of(scene.layout(), 3) == 0.0405 and angle_of(layout, 3) == 0.0228
  expect shows_at_a_corner(layout, 2)
}

test "a card stands up over the slivers of face-down ones, if each still shows at a corner" {
  cards = List.filled(52, small_back)
  resting = Scene { cards, box: box_of(280.0, 200.0), options: Options {} }
  pointer = Pointer { at: resting.layout().cards[51].frame.center }
  layout = turning(Scene { ..resting, pointer }, 51)
  expect angle_of(resting.layout(), 51) == 0.4676 and angle_of(layout, 51) == 0.0
  expect every i in 0..52 { shows_at_a_corner(layout, i) }
}

test "a face-down card that's hovered needs no corner of its own to show" {
  wide = Card.face_up(70.0, 20.0, box_of(14.0, 4.0))
  cards = [Card.face_down(10.0, 100.0)] + List.filled(11, wide)
  options = Options { selected: 0, curve: :arc(1.0), on_top: :later, lift: 0.0 }
  scene = Scene { cards, box: box_of(100.0, 120.0), options, pointer: hover(5.0, 79.0) }
  layout = turning(scene, 0)
  expect angle_of(layout, 0) == 0.0 and not shows_at_a_corner(layout, 0)
  expect exposed_area(layout, 0) > 600.0
}

const half_circle = Options { curve: :arc(pi) }

test "a card that's let go on a straightened one lands beside it" {
  layout = turning(hand(13, box_of(400.0, 300.0), hover(120.0, 240.0), half_circle), 0)
  expect layout.drop_index(at(120.0, 240.0)) == 0 and layout.move_index(10, at(120.0, 240.0)) == 0
}

test "a card that's let go on a fully upright one in a roomy box lands beside it" {
  (count, height, point) = each((11, 300.0, at(402.0, 220.0)), (13, 700.0, at(346.0, 416.0)))
  layout = turning(hand(count, box_of(1000.0, height), Pointer { at: point }, half_circle), 0)
  expect angle_of(layout, 0) == 0.0 and layout.drop_index(point) == 0
}

test "a card turns past angles that would take it off the pointer, to the furthest that doesn't" {
  scene = fan(hover(382.0, 225.0), half_circle)
  expect [0.0, 0.5, 0.75, 0.9, 0.95, 1.0].map(fraction => angle_of(turning(scene, 0, fraction), 0))
    == [-1.2331, -1.2331, -1.2331, -0.1233, -0.0617, -0.0572]
  expect turning(scene, 0, 0.5) == scene.layout()
}

test "nothing turns without a pointer, when no card is hovered, or during a drag" {
  pointer: Pointer? = each(none, hover(500.0, 20.0), drag_new(355.0, 124.0), drag(2, 355.0, 124.0))
  scene = fan(pointer, Options { selected: each(none, 3) })
  expect scene.straightening(1.0).layout() == scene.layout() and scene.layout().hovered is none
  expect fan(drag_new(355.0, 124.0)).straightening(1.0).layout().landing == 3
}

test "nothing turns on a line" {
  for x in 0..=1000 by 10 {
    for y in 0..=300 by 20 {
      scene = fan(hover(F64(x), F64(y)), line)
      expect scene.straightening(1.0).layout() == scene.layout()
    }
  }
}

test "a straightened card keeps its index both where it shows and where it showed" {
  scene = hand(13, box_of(300.0, 200.0), hover(10.0, 70.0))
  (leaning, upright) = (scene.layout(), turning(scene, 0))
  expect angle_of(leaning, 0) == -0.1406 and angle_of(upright, 0) == 0.0

  (showed, shows) = (at(60.0, 35.0), at(75.0, 45.0))
  expect upright.pick(showed) is none and upright.pick(shows) == 0
  expect upright.drop_index(showed) == 2 and upright.drop_index(shows) == 3
  expect upright.move_index(0, showed) == 0 and upright.move_index(0, shows) == 0
  expect leaning.pick(showed) == 0 and leaning.pick(shows) is none
  expect leaning.move_index(0, shows) == 2
}

// Random scenes hardly ever have a card that a turn could hide, so this has a small one in a pile.
fn pile(seed: u64) -> Scene {
  var rng = random.new(seed)
  var cards = List.filled(6 + rng.below(6), small_back)
  small = 1 + rng.below(cards.size - 2)
  cards[small] = Card.face_down(20.0, 20.0)
  box = box_of(between(edit rng, 140.0, 220.0), 240.0)
  scene = Scene { cards, box, options: Options { lift: 0.0 } }
  at = drawn_at(scene.layout().cards[small + 1], 1.0, between(edit rng, 0.0, 100.0))
  Scene { ..scene, pointer: Pointer { at } }
}

// An end card of a half circle has far to turn. On the way, it can come off a pointer that's near
// its corner, or cross a region or the box's edge, and then be clear again.
fn wide_fan(seed: u64) -> Scene {
  var rng = random.new(seed)
  cards = small_faces(7 + rng.below(7))
  box = box_of(between(edit rng, 300.0, 1000.0), between(edit rng, 220.0, 400.0))
  scene = Scene { cards, box, options: Options { curve: :arc(pi), lift: 0.15 * F64(rng.below(2)) } }
  end = scene.layout().cards[(cards.size - 1) * rng.below(2)]
  x = between(edit rng, 0.0, 15.0) + 55.0 * F64(rng.below(2))
  y = between(edit rng, 0.0, 25.0) + 75.0 * F64(rng.below(2))
  Scene { ..scene, pointer: Pointer { at: drawn_at(end, x, y) } }
}

fn turns_as_far_as_it_may(scene: Scene, fraction: F64) {
  layout = scene.layout()
  index = layout.hovered else return
  from = layout.cards[index].frame.angle
  angle = scene.straightening(fraction).layout().cards[index].frame.angle
  wanted = from * (1.0 - fraction)
  expect margin_at(angle, layout, scene) > -1e-8
  if (angle - wanted).abs() < 1e-15 { return }

  expect min(from, wanted) <= angle <= max(from, wanted)
  expect margin_at(wanted, layout, scene) < 1e-11
  expect margin_at(angle + (wanted - from) * 1e-6, layout, scene) < 1e-11

  // No run of allowed angles that's further on spans a hundredth of the lean.
  var further = angle - from / 200.0
  while (further - from / 100.0 - wanted) / from >= 0.0 {
    expect [0.0, 0.005, 0.01].any(more => margin_at(further - from * more, layout, scene) < 1e-11)
    further -= from / 200.0
  }
}

test "a hovered card breaks no rule, and ends at the furthest angle that breaks none" (seed: u64) {
  scene = scene_of(each(:one_arc, :arcs), each(Direction.all), seed).with_pointer(:hover, seed)
  turns_as_far_as_it_may(scene, [1.0, 1.0, 0.5, 0.1][Int(seed % 4)])
}

test "beside a small card in a pile, a turn ends at the furthest angle that breaks no rule" (
  seed: u64,
) {
  turns_as_far_as_it_may(pile(seed), 1.0)
}

test "at the end of a wide fan, a turn ends at the furthest allowed angle, past any others" (
  seed: u64,
) {
  turns_as_far_as_it_may(wide_fan(seed), [1.0, 1.0, 0.9, 0.7][Int(seed % 4)])
}

test "straightening changes nothing but the hovered card's angle" (seed: u64) {
  any_scene = scene_of(each(Shape.all), Direction.all[Int(seed % 4)], seed)
  scene = any_scene.with_pointer(each(Gesture.all), seed)
  (before, after) = (scene.layout(), scene.straightening(1.0).layout())
  expect after.hovered == before.hovered and after.landing == before.landing
  expect after.draw_order == before.draw_order
  for i, card in after.cards {
    was = before.cards[i]
    if after.hovered != i or was.frame.angle == 0.0 {
      expect card == was
    } else {
      frame = Frame(was.frame.center, was.frame.width, was.frame.height, card.frame.angle)
      region = scene.cards[i].region().map(part => frame.part(part))
      expect card == Placement { ..was, frame, region }
    }
  }
}

test "straightening changes where a card lands only if it's let go on itself" (seed: u64) {
  scene = scene_of(each(:one_arc, :arcs), each(Direction.all), seed).with_pointer(:hover, seed)
  (before, after) = (scene.layout(), scene.straightening(1.0).layout())
  index = after.hovered else return
  var rng = random.new(seed)
  for card in [before.cards[index], after.cards[index], after.cards[rng.below(after.cards.size)]] {
    for _ in 0..10 {
      (x, y) = (between(edit rng, -0.3, 1.3), between(edit rng, -0.3, 1.3))
      point = drawn_at(card, x * card.frame.width, y * card.frame.height)
      expect after.drop_index(point) == before.drop_index(point)
      for dragged in 0..scene.cards.size {
        expect after.move_index(dragged, point)
          == if after.pick(point) == dragged { dragged } else { before.move_index(dragged, point) }
      }
    }
  }
}
