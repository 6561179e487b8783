test "the chart has every shape and arrow, and keeps its forced breaks" {
  svg = chart().text()
  expect (svg.count("<ellipse"), svg.count("<polygon"), svg.count("<line")) == (2, 5, 7)
  expect svg.contains(">Yes:</text>") and svg.contains(">No:</text>")
}

test "a long word is split, and its soft hyphens aren't drawn" {
  svg = chart().text()
  expect svg.contains(">Inter-</text>") and svg.contains(">national</text>")
  expect not svg.contains("\u{ad}")
}
