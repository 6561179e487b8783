// Shapes that are given a least width or a least height.
import snug { Connectors, Outline, Part, Percent, Side, Sizing, Word }

import ./helpers {
  at, dented, fit_in_chart, label_of, numbered_words, size, split_words, texts, top_lefts, triangle,
  whole_words,
}

const ok: List<Word> = [Word { text: "OK", width: 16.0 }]

test "a short label's shape grows to the least width, with its border and connectors" {
  expect size(fit_in_chart(ok, :diamond, :proportions(3, 2))) == (58, 39)
  layout = fit_in_chart(ok, :diamond, :proportions(3, 2), least_width: 120)
  expect size(layout) == (120, 80) and top_lefts(layout) == [(52.0, 32.0)]
  (top, right, bottom, left) = (at(60.0, 0.0), at(120.0, 40.0), at(60.0, 80.0), at(0.0, 40.0))
  expect layout.connectors == Connectors { top, right, bottom, left }
  expect layout.border == :polygon(at(60.0, 40.0), [top, right, bottom, left])
}

test "a shape grows until it meets both least sizes, and its shorter side is rounded up" {
  high = fit_in_chart(ok, :diamond, :proportions(3, 2), least_width: 100, least_height: 80)
  expect size(high) == (119, 80) and top_lefts(high) == [(51.5, 32.0)]
  wide = fit_in_chart(ok, :diamond, :proportions(3, 2), least_width: 121, least_height: 80)
  expect size(wide) == (121, 81) and top_lefts(wide) == [(52.5, 32.5)]
}

test "a least size that's met changes nothing, and a larger one may take fewer lines" {
  words = whole_words("Is the order paid for in full?")
  met = fit_in_chart(words, :diamond, :proportions(3, 2), least_width: 145, least_height: 97)
  expect size(met) == (145, 97) and texts(met) == ["Is", "the order", "paid for in", "full?"]
  expect met == fit_in_chart(words, :diamond, :proportions(3, 2))
  larger = fit_in_chart(words, :diamond, :proportions(3, 2), least_width: 200)
  expect size(larger) == (200, 134) and texts(larger) == ["Is the order paid", "for in full?"]
  expect top_lefts(larger) == [(38.0, 51.0), (56.0, 67.0)]
}

test "a least size just over a hairline fit can lose that fit to rounding" {
  label = label_of(numbered_words(List.filled(5, 10.0)))
  leaning = Outline.polygon([(2, 0), (3, 0), (1, 1), (0, 1)])
  layout = snug.fit(label, leaning, :width(31))
  expect size(layout) == (31, 993)
  expect snug.fit(label, leaning, :width(31), least_height: 993) == layout
  expect size(snug.fit(label, leaning, :width(31), least_height: 994)) == (31, 995)
}

test "a least width is ignored if the width is fixed" {
  layout = fit_in_chart(ok, :diamond, :width(120), least_width: 200, least_height: 60)
  expect size(layout) == (120, 60) and top_lefts(layout) == [(52.0, 22.0)]
}

test "a least height is ignored if the height is fixed" {
  words = whole_words("Review and sign the contract")
  tight = fit_in_chart(words, :rectangle, :height(60))
  expect size(tight) == (86, 60) and tight.lines.size == 3
  layout = fit_in_chart(words, :rectangle, :height(60), least_width: 140, least_height: 100)
  expect size(layout) == (140, 60) and texts(layout) == ["Review and sign", "the contract"]
  expect top_lefts(layout) == [(14.0, 14.0), (24.0, 30.0)]
}

test "text leaves a triangle's base for its middle, once there's room there" {
  words = whole_words("Yes:\nship it")
  layout = fit_in_chart(words, :polygon(triangle), :proportions(1, 1), least_width: 200)
  expect size(layout) == (200, 200) and texts(layout) == ["Yes:", "ship it"]
  expect top_lefts(layout) == [(84.0, 84.0), (74.0, 100.0)]
}

test "a label with no words gets the least size too" {
  layout = fit_in_chart(whole_words(""), :ellipse, :proportions(1, 1), least_height: 40)
  expect size(layout) == (40, 40) and layout.lines == []
}

test "a label doesn't fit if a side would pass a million, but a bad measurement is named first" {
  tall = Sizing.proportions(1, 2)
  layout = fit_in_chart(ok, :rectangle, tall, least_width: 500_000)
  expect size(layout) == (500_000, 999_999) and top_lefts(layout) == [(249_992.0, 499_991.5)]
  expect fit_in_chart(ok, :rectangle, tall, least_width: 500_001) fails :does_not_fit

  bad = Word { text: "OK", width: -1.0 }
  expect fit_in_chart([bad], :rectangle, tall, least_width: 500_001) fails :bad_word_width(0)
}

test "a bad polygon is named before a least size is found to be too large" {
  tall = Sizing.proportions(1, 2)
  expect fit_in_chart(ok, :polygon(dented), tall, least_width: 500_001) fails :not_convex
}

test "a least size doesn't help a fixed side that's too small" {
  slim = Sizing.width(25)
  expect fit_in_chart(ok, :rectangle, slim, least_width: 200, least_height: 200) fails :does_not_fit
}

// With no least size, this needs a width of 90 with its hyphen, and 100 without.
fn fit_split_word(least_width: Side, hyphen_saving: Percent) -> (Int, List<Text>) {
  parts: List<Part> = [
    Part { text: "a", width: 70.0, hyphen_width: 10.0 },
    Part { text: "b", width: 20.0 },
  ]
  words = [Word.of_parts(parts)]
  layout = fit_in_chart(words, :rectangle, :height(42), 16.0, hyphen_saving, least_width)
  (layout.width, texts(layout))
}

test "a hyphen has to pay among the sizes that aren't under the least" {
  expect fit_split_word(90, hyphen_saving: 10) == (90, ["a-", "b"])
  expect fit_split_word(91, hyphen_saving: 10) == (100, ["ab"])
  expect fit_split_word(95, hyphen_saving: 5) == (95, ["a-", "b"])
  expect fit_split_word(100, hyphen_saving: 0) == (100, ["ab"])
  expect fit_split_word(120, hyphen_saving: 0) == (120, ["ab"])
}

test "a label that only fits with hyphens keeps them in a larger shape" {
  layout = fit_in_chart(split_words("Inter~national"), :rectangle, :width(80), least_height: 100)
  expect size(layout) == (80, 100) and texts(layout) == ["Inter-", "national"]
  expect top_lefts(layout) == [(16.0, 34.0), (8.0, 50.0)]
}
