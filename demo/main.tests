test "the picture has every scene, and only the last has too many cards" {
  svg = picture().text()
  expect scenes().all(scene => svg.contains(scene.title.cut('\'').0))
  expect svg.count("can be shown") == 1 and svg.contains("Too many: 26 of 52 can be shown")
}
