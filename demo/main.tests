test "the picture has every scene, and only one has too many cards" {
  svg = picture().text()
  expect scenes().all(scene => svg.contains(scene.title.cut('\'').0))
  expect svg.count("can be shown") == 1 and svg.contains("Too many: 26 of 52 can be shown")
}

test "the picture shows a hover and a drag" {
  svg = picture().text()
  expect svg.contains("Hovering: the pointer is on card 6")
  expect svg.contains("Dragging the ghost: it would land at 7")
  expect svg.count("<circle") == 2 and svg.count(ghost_paper) == 1
}
