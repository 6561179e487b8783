test "the chart has every shape and arrow, and keeps its forced breaks" {
  svg = chart().text()
  expect (svg.count("<ellipse"), svg.count("<polygon"), svg.count("<line")) == (2, 4, 6)
  expect svg.contains(">Yes:</text>") and svg.contains(">No:</text>")
}
