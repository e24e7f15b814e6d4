// How far apart the rows are, and which of them give way first as the box gets lower.

import cardfan { Card, Direction, Options, Rect }
import random
import ./support/helpers { back, box_of, face, faces, fitted, tops }
import ./support/scenes { Scene, scene_of }
import ./support/tiers { Tier, tiers_of }

test "rows overlap down to their regions, and part when there's room" {
  expect tops(fitted(faces(2), box_of(100.0, 180.0))) == [0.0, 40.0]
  expect tops(fitted(faces(2), box_of(100.0, 240.0))) == [21.0, 100.0]
  expect tops(fitted(faces(2), box_of(100.0, 408.0))) == [50.0, 218.0]
}

// The box is one card wide, so each card has a row to itself.
fn tops_in(cards: [Card], depth: F64, options: Options) -> List<F64> {
  tops(fitted(cards, box_of(100.0, depth), options))
}

fn photo(height: F64, caption_top: F64) -> Card {
  Card.face_up(100.0, height, Rect { y: caption_top, width: 100.0, height: 20.0 })
}

test "short rows part to uncover the selected card, though a tall one fills the box" {
  cards = [photo(300.0, 0.0), photo(60.0, 0.0), photo(60.0, 0.0)]
  expect fitted(cards, box_of(100.0, 300.0), Options { selected: 1 }).exposed(1)[0].area() == 6000.0
}

test "short rows use the room beside a tall one, whichever are on top" {
  options = Options { lift: 0.0 }
  expect tops_in([photo(300.0, 0.0), photo(60.0, 0.0)], 300.0, options) == [0.0, 240.0]

  // Here the first row is on top, and the second has to come out from under it.
  cards = [photo(60.0, 40.0), photo(60.0, 40.0), photo(300.0, 280.0)]
  expect tops_in(cards, 300.0, options)[1] > 20.0
}

test "no rows overlap in a box that's as deep as all of them" {
  whole = Card.face_up(100.0, 140.0, Rect { width: 100.0, height: 140.0 })
  expect tops_in([face, whole, face], 420.0, Options { lift: 0.0 }) == [0.0, 140.0, 280.0]
}

test "rows of face-down cards are squeezed all the way before a face-up row is" {
  cards = [back, back, face, face]
  options = Options { lift: 0.0 }
  expect tops_in(cards, 400.0, options) == [0.0, 60.0, 120.0, 260.0]
  expect tops_in(cards, 250.0, options) == [0.0, 4.2, 8.4, 110.0]
}

// Says whether a row has to be as covered as it is: some row above it has reached the side of the
// box, and no row beneath that one could give way.
fn has_to_be_covered(at: Size, tiers: [Tier], scene: Scene, could_give: fn(Size) -> Bool) -> Bool {
  side = if scene.options.direction is :right | :left { scene.box.height } else { scene.box.width }
  lift = scene.options.lift * max(tiers[0].depth, tiers[tiers.size - 1].depth)
  any above in at + 1..tiers.size {
    tiers[above].edge - tiers[0].edge + tiers[above].depth + lift >= side - 1e-6
      and every i in 0..above { not could_give(i) }
  }
}

fn scene_of_lines(direction: Direction, lift: F64, seed: u64) -> Scene {
  scene = scene_of(:lines, direction, seed)
  Scene { ..scene, options: Options { ..scene.options, lift, curve: :line } }
}

test "straight rows overlap only when they have to" (seed: u64) {
  scene = scene_of_lines(each(Direction.all), each(0.0, 0.15), seed).unselected()
  tiers = tiers_of(scene)
  for at, tier in tiers {
    if tier.is_covered() {
      expect has_to_be_covered(at, tiers, scene, i => tiers[i].has_air())
    }
  }
}

test "the selected card's row is covered only when no other row could give way" (seed: u64) {
  scene = scene_of_lines(each(Direction.all), 0.0, seed)
  tiers = tiers_of(scene)
  at = tiers.find_where(tier => tier.has_selected and tier.is_covered()) else return
  expect has_to_be_covered(at, tiers, scene, i => i != at and tiers[i].has_room_to_give())
}

// A whole row is seldom face down by chance, so this turns a run of the cards over.
fn with_a_run_face_down(scene: Scene, seed: u64) -> Scene {
  var rng = random.new(seed), turned = copy scene
  start = rng.below(scene.cards.size)
  for i in start..=rng.between(start, scene.cards.size - 1) { turned.cards[i].face = :down }
  turned
}

test "a face-up row is covered only when no face-down row could give way" (seed: u64) {
  scene = with_a_run_face_down(scene_of_lines(each(Direction.all), 0.0, seed), seed)
  tiers = tiers_of(scene)
  for at, tier in tiers {
    if tier.is_face_down or not tier.is_covered() { continue }

    expect has_to_be_covered(at, tiers, scene, i => {
      is_beside_selected = tiers[i].has_selected or tiers[i + 1].has_selected
      tiers[i].is_face_down and tiers[i].has_room_to_give() and not is_beside_selected
    })
  }
}

test "face-down rows give way first around a hovered card" (seed: u64) {
  resting = with_a_run_face_down(scene_of_lines(each(Direction.all), 0.0, seed), seed)
  scene = resting.with_pointer(:hover, seed)
  tiers = tiers_of(scene)
  is_beside = List.filled_by(tiers.size, i => tiers[i..].first_items(2).any(tier => tier.is_opened))
  for at, tier in tiers {
    if tier.is_face_down or not tier.is_covered() { continue }

    expect has_to_be_covered(at, tiers, scene, i => {
      tiers[i].is_face_down and tiers[i].has_room_to_give() and not is_beside[i]
    })
  }
}
