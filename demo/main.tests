test "the chart has every shape and arrow, and keeps its forced breaks" {
  svg = chart().text()
  expect (svg.count("<ellipse"), svg.count("<polygon"), svg.count("<line")) == (3, 5, 8)
  expect svg.contains(">Yes:</text>") and svg.contains(">No:</text>")
}

test "a long word is split, and its soft hyphens aren't drawn" {
  svg = chart().text()
  expect svg.contains(">Inter-</text>") and svg.contains(">national</text>")
  expect not svg.contains("\u{ad}")
}

test "a short label's shape has the chart's least width" {
  svg = chart().text()
  expect svg.contains(">Done</text>") and svg.contains("rx='55' ry='37'")
}
