// The cards stay in order, judged by where they're drawn, in every direction and on every curve.

import cardfan { Direction, Options }
import ./support/scenes { Gesture, Scene, Shape, outline, random_scene, scene_of }
import ./support/strips { across, ahead, edge_middle }

test "every card is further across than the cards of all the rows before it" (seed: u64) {
  direction = each(Direction.all)
  scene = scene_of(each(:lines, :arcs), direction, seed).with_pointer(each(Gesture.all), seed)
  cards = scene.layout().cards
  for earlier in cards {
    for later in cards.filter(card => card.row > earlier.row) {
      // Rows line up on the edge that shows.
      is_near_edge = later.layer > earlier.layer
      offset =
        edge_middle(later, direction, is_near_edge) - edge_middle(earlier, direction, is_near_edge)
      expect offset.dot(across(direction, earlier.frame.angle)) > 0.0
    }
  }
}

test "every card is further along than all the cards before it in its row" (seed: u64) {
  direction = each(Direction.all)
  scene = scene_of(each(Shape.all), direction, seed).with_pointer(each(Gesture.all), seed)
  for row in scene.layout().cards.chunks_by(card => card.row) {
    for i, earlier in row {
      for later in row[i + 1..] {
        offset = later.frame.center - earlier.frame.center
        expect offset.dot(ahead(direction, (earlier.frame.angle + later.frame.angle) / 2.0)) > 0.0
      }
    }
  }
}

test "the rows are numbered from 0, with none left out" (seed: u64) {
  for number, row in random_scene(seed).layout().cards.chunks_by(card => card.row) {
    expect row[0].row == number
  }
}

test "in straight rows, both edges of the cards are in order, and so are the rows" (seed: u64) {
  any_scene = random_scene(seed)
  options = Options { ..any_scene.options, selected: none, curve: :line, direction: :right }
  layout = Scene { ..any_scene, options }.layout()
  for i in 1..layout.cards.size {
    (before, after) = (outline(layout.cards[i - 1]), outline(layout.cards[i]))
    if layout.cards[i].row == layout.cards[i - 1].row {
      expect after[0].x >= before[0].x - 1e-8 and after[2].x >= before[2].x - 1e-8
    } else {
      expect after[0].y > before[0].y or after[2].y > before[2].y
    }
  }
}
