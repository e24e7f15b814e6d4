test "the picture has every scene, and only one has too many cards" {
  svg = picture().text()
  expect scenes().all(scene => svg.contains(scene.title.cut('\'').0))
  expect svg.count("can be shown") == 1 and svg.contains("Too many: 26 of 52 can be shown")
}

test "the picture shows a hover and a drag" {
  svg = picture().text()
  expect svg.contains("Hovering: the pointer is on card 6")
  expect svg.contains("Dragging the ghost: it would land at 7")
  expect svg.count("<circle") == 4 and svg.count(ghost_paper) == 1
}

test "the picture shows a card that's upright, and the same one leaning half as far" {
  (upright, halfway) = (draw_scene(scenes()[11]).text(), draw_scene(scenes()[12]).text())
  expect upright.contains("Stood upright: the pointer is on card 12")
  expect halfway.contains("Straightened halfway: the pointer is on card 12")
  expect last_angle(upright) == 0.0
  expect last_angle(halfway).is_near(last_angle(draw_scene(scenes()[0]).text()) / 2.0, 1e-9)
}

// In degrees, of the card that's drawn on top.
fn last_angle(svg: Str) -> F64 {
  turn = svg.split_text("rotate(").last() else panic("no card is drawn")
  turn.cut(')').0.to_float() else panic("the angle isn't a number")
}
