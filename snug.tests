import ./tests/helpers { dented, label_of, numbered_words, size, ten_high, texts, whole_words }

test "a diamond's middle line holds more words than those at its tips" {
  layout = fit(ten_high([20.0, 18.0, 18.0, 20.0]), :diamond, :proportions(1, 1))
  expect size(layout) == (50, 50)
  expect layout.lines == [
    Line { text: "w0", start: 0, end: 1, x: 15.0, y: 10.0, width: 20.0, height: 10.0 },
    Line { text: "w1 w2", start: 1, end: 3, x: 5.0, y: 20.0, width: 40.0, height: 10.0 },
    Line { text: "w3", start: 3, end: 4, x: 15.0, y: 30.0, width: 20.0, height: 10.0 },
  ]
}

test "a circle's diameter is a word's diagonal and the padding at both ends" {
  layout = fit(ten_high([24.0]), :ellipse, :proportions(1, 1), padding: 3.0)
  expect (layout.width, layout.height, layout.lines[0].x, layout.lines[0].y) == (32, 32, 4.0, 11.0)
}

test "a fixed dimension is kept, and the other grows" {
  label = ten_high([20.0, 20.0, 20.0])
  tall = fit(label, :rectangle, :width(30), padding: 2.0)
  expect (tall.width, tall.height, tall.lines.size) == (30, 34, 3)
  wide = fit(label, :rectangle, :height(30), padding: 2.0)
  expect (wide.width, wide.height, wide.lines[0].y) == (48, 30, 5.0)
  expect texts(wide) == ["w0 w1", "w2"]
}

test "the shorter side of fixed proportions is rounded up" {
  expect fit(ten_high([50.0]), :rectangle, :proportions(16, 9))
    is Layout { width: 50, height: 29, .. }
  expect fit(ten_high([1.0]), :rectangle, :proportions(1, 3)) is Layout { width: 4, height: 10, .. }
}

test "a forced break ends its line, and one after the last word adds nothing" {
  var label = ten_high([5.0, 5.0, 5.0])
  label.words[0].ends_line = true
  label.words[2].ends_line = true
  layout = fit(label, :rectangle, :width(100))
  expect texts(layout) == ["w0", "w1 w2"] and layout.height == 20
}

test "a large padding can put the only row with room far from the widest point" {
  label = label_of(numbered_words([28.0]), line_height: 8.0)
  layout = fit(label, :polygon([(-9, 5), (-3, -9), (5, 7)]), :proportions(1, 2), padding: 100.0)
  expect size(layout) == (300, 599)
}

test "a long label takes as many lines as a fixed dimension needs" {
  count = each(500, 3000)
  label = ten_high(List.filled(count, 40.0))
  tall = fit(label, :rectangle, :width(50))
  expect (tall.width, tall.height, tall.lines.size) == (50, 10 * count, count)
  wide = fit(label, :rectangle, :height(5 * count))
  expect (wide.width, wide.height, wide.lines.size) == (84, 5 * count, count / 2)
}

test "a label with no words has no lines, and room for a blank one" {
  layout = fit(ten_high([]), :rectangle, :width(20), padding: 2.0)
  expect layout.lines == [] and layout.height == 14
  expect fit(ten_high([]), :rectangle, :height(14), padding: 2.0).width == 4
}

test "a fixed dimension that's too small is refused" {
  expect fit(ten_high([30.0]), :rectangle, :width(30)).height == 10
  expect fit(ten_high([30.0001]), :rectangle, :width(30)) fails :does_not_fit
  expect fit(ten_high([30.0]), :diamond, :width(30)) fails :does_not_fit
  expect fit(ten_high([30.0]), :rectangle, :height(13), padding: 2.0) fails :does_not_fit
}

test "a fixed height needs room for each line's height to be rounded up" {
  label = label_of(whole_words("a\nb\nc\nd\ne"), line_height: 14.4)
  expect fit(label, :rectangle, :height(72)) fails :does_not_fit
  layout = fit(label, :rectangle, :height(73))
  expect size(layout) == (8, 73)
  expect layout.lines.map(line => line.height) == List.filled(5, 14.400390625)
}

test "a shape can grow to a million units and no further" {
  expect fit(ten_high([1e6]), :rectangle, :height(10)).width == 1_000_000
  expect fit(ten_high([1e6]), :rectangle, :height(20), padding: 0.5) fails :does_not_fit
}

test "a bad measurement is refused by name" {
  bad = each(-0.0001, 1_000_000.5, F64.infinity(), 0.0 / 0.0)
  good = ten_high([5.0])
  expect fit(ten_high([5.0, bad]), :ellipse, :width(50)) fails :bad_word_width(1)
  expect fit(Label { ..good, space_width: bad }, :ellipse, :width(50)) fails :bad_space_width
  expect fit(Label { ..good, line_height: bad }, :ellipse, :width(50)) fails :bad_line_height
  expect fit(Label { ..good, line_height: 0.9999 }, :ellipse, :width(50)) fails :bad_line_height
  expect fit(good, :ellipse, :width(50), padding: bad) fails :bad_padding
}

test "a bad polygon is refused" {
  label = ten_high([5.0])
  expect fit(label, :polygon(dented), :width(50)) fails :not_convex
  expect fit(
    label,
    :polygon([(0, 0), (2_000_000, 0), (0, 1)]),
    :width(50),
  ) fails :corners_too_far_apart
}

test "a bad space is named first, then the line height, then the polygon and then the padding" {
  var label = Label { words: whole_words("OK"), space_width: -1.0, line_height: 0.5 }
  expect fit(label, :polygon(dented), :width(50), padding: -1.0) fails :bad_space_width
  label.space_width = 4.0
  expect fit(label, :polygon(dented), :width(50), padding: -1.0) fails :bad_line_height
  label.line_height = 16.0
  expect fit(label, :polygon(dented), :width(50), padding: -1.0) fails :not_convex
  expect fit(label, :diamond, :width(50), padding: -1.0) fails :bad_padding
}

test "a problem's message gives the limit that was broken" {
  expect "{Problem.bad_word_width(3)}"
    == "the width of the word at index 3 must be from 0 to 1,000,000"
  expect "{Problem.bad_space_width}" == "the width of a space must be from 0 to 1,000,000"
  expect "{Problem.bad_line_height}" == "the line height must be from 1 to 1,000,000"
  expect "{Problem.bad_padding}" == "the padding must be from 0 to 1,000,000"
  expect "{Problem.corners_too_far_apart}" == "corners must be at most 1,000,000 apart"
  expect "{Problem.not_convex}"
    == "the corners must go once round a convex polygon that has an area"
  expect "{Problem.does_not_fit}"
    == "the label doesn't fit, even when the shape has grown to 1,000,000 units"
}
