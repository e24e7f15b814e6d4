// The shape of a fan, and when a row is straight instead.

import cardfan { Align, Options }
import math { pi }
import ./support/helpers { box_of, faces, fitted, rows_of, small_faces, sweep }
import ./support/scenes { random_scene }

test "with room, a hand is an even fan that's highest in the middle" {
  cards = fitted(faces(13), box_of(1200.0, 400.0)).cards.map(card => card.frame)
  expect 30.0 < (cards[12].angle - cards[0].angle).to_degrees() <= 60.0
  for i, card in cards {
    expect card.angle.is_near(cards[7].angle * F64(i - 6), 1e-9)
    expect (card.center.x + cards[12 - i].center.x).is_near(1200.0, 1e-9)
    expect card.center.y >= cards[6].center.y
  }
}

test "a fan flattens as its box gets lower, and ends as a line" {
  sweeps =
    [300.0, 200.0, 160.0, 140.0].map(height => sweep(fitted(faces(13), box_of(700.0, height))))
  expect sweeps[0] > sweeps[1] > sweeps[2] > sweeps[3] == 0.0
}

test "a curve never costs a row" {
  expect rows_of(fitted(faces(13), box_of(340.0, 900.0))) == [0; 13]
}

test "the caller can ask for a line or a wider fan" {
  box = box_of(1200.0, 600.0)
  expect sweep(fitted(faces(13), box, Options { curve: each(:line, :arc(0.0), :arc(1e-300)) }))
    == 0.0
  expect pi / 2.0 < sweep(fitted(faces(13), box, Options { curve: :arc(pi) })) <= pi
}

test "a single card and a vertical row stay straight" {
  expect fitted(faces(1), box_of(900.0, 900.0)).cards[0].frame.angle == 0.0
  expect sweep(fitted(faces(9), box_of(900.0, 900.0), Options { direction: :down })) == 0.0
}

test "several rows curve together" {
  layout = fitted(faces(40), box_of(600.0, 500.0))
  expect rows_of(layout).last() == 1 and sweep(layout) > 0.3
}

test "no row turns further than the caller allows" (seed: u64) {
  scene = random_scene(seed)
  :arc(most) = scene.options.curve else return
  for row in scene.layout().cards.chunks_by(card => card.row) {
    expect (row[row.size - 1].frame.angle - row[0].frame.angle).abs() <= most + 1e-9
  }
}

test "on an arc, aligning moves the whole fan" {
  (align, x) = each((Align.start, 308.29), (Align.center, 500.0), (Align.end, 691.71))
  layout = fitted(small_faces(13), box_of(1000.0, 300.0), Options { align })
  frames = layout.cards.map(card => card.frame)
  expect frames[6].center.x.round_to(2) == x and frames[6].center.y.round_to(2) == 112.41
  expect frames[0].angle.round_to(4) == -0.4110 and frames[12].angle.round_to(4) == 0.4110
}
