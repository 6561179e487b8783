// Which layout wins, when several fit the same shape.
import snug { Label, Outline }

import ./helpers {
  fit_in_chart, label_of, numbered_words, size, ten_high, top_lefts, triangle, whole_words,
}

test "text goes as near the middle as it fits, however far that is from the widest point" {
  house = Outline.polygon([(1, 0), (2, 1), (2, 3), (0, 3), (0, 1)])
  expect snug.fit(ten_high([30.0]), house, :height(300)).lines[0].y == 145.0

  // The triangle is 31 wide, so it has room for the word from 30/31 of the way down.
  expect snug.fit(ten_high([30.0]), :polygon(triangle), :height(3100)).lines[0].y == 3000.0
}

test "text goes as near the middle as it fits between slanted parallel sides, in a tight fit" {
  // From y = 720 down, each row has room for exactly 40. Only a third of them start on the grid.
  blade = Outline.polygon([(0, 3), (3, 0), (3, 2), (2, 3)])
  layout = snug.fit(label_of(numbered_words([40.0, 24.0]), line_height: 12.0), blade, :width(61))
  expect (layout.height, layout.lines[0].y) == (1098, 720.0)
}

test "of two layouts that are as near the middle, the one with fewer lines wins" {
  words = numbered_words([0.25, 60.5, 34.25, 8.0, 9.0, 15.25])
  label = Label { words, space_width: 0.0, line_height: 16.0 }
  expect snug.fit(label, :diamond, :width(156), padding: 5.0).lines.size == 2
}

test "of two layouts that are as near the middle and as long, the higher one wins" {
  label = Label { words: numbered_words([44.5, 35.5, 43.25]), space_width: 0.0, line_height: 17.5 }
  expect snug.fit(label, :ellipse, :proportions(4, 2), padding: 30.0).lines[0].y == 31.859375
}

test "a label that fits one centered line gets it, though its offset is rounded" {
  words = whole_words("Is the order paid?")
  layout = fit_in_chart(words, :diamond, :proportions(3, 2), line_height: 19.2, least_width: 200)
  expect size(layout) == (200, 134) and top_lefts(layout) == [(34.0, 57.3994140625)]
  smaller = fit_in_chart(words, :diamond, :proportions(3, 2), each(15.6, 21.6), least_width: 186)
  expect size(smaller) == (186, 124) and smaller.lines.map(line => line.x) == [27.0]
}
