// Shapes that are given a least width or a least height.
import snug { Connectors, Label, Layout, Outline, Part, Percent, Point, Side, Sizing, Word }

// A character is 8 wide, spaces are 4 wide and lines are 16 high.
fn label_of(text: Str) -> Label {
  words = snug.measure(text, word => 8.0 * F64(word.char_count()))
  Label { words, space_width: 4.0, line_height: 16.0 }
}

fn fit_text(
  text: Str,
  outline: Outline,
  sizing: Sizing,
  width: Side = 1,
  height: Side = 1,
) -> Layout {
  snug.fit(label_of(text), outline, sizing, padding: 5.0, least_width: width, least_height: height)
}

fn Layout.size(self) -> (Int, Int) { (@width, @height) }

fn Layout.texts(self) -> List<Text> { @lines.map(line => line.text) }

fn Layout.places(self) -> List<(F64, F64)> { @lines.map(line => (line.x, line.y)) }

fn at(x: F64, y: F64) -> Point { Point { x, y } }

test "a short label's shape grows to the least width, with its border and connectors" {
  expect fit_text("OK", :diamond, :proportions(3, 2)).size() == (58, 39)
  layout = fit_text("OK", :diamond, :proportions(3, 2), width: 120)
  expect layout.size() == (120, 80) and layout.places() == [(52.0, 32.0)]
  (top, right, bottom, left) = (at(60.0, 0.0), at(120.0, 40.0), at(60.0, 80.0), at(0.0, 40.0))
  expect layout.connectors == Connectors { top, right, bottom, left }
  expect layout.border == :polygon(at(60.0, 40.0), [top, right, bottom, left])
}

test "with both least sizes it grows until it meets both, and the shorter side is rounded up" {
  high = fit_text("OK", :diamond, :proportions(3, 2), width: 100, height: 80)
  expect high.size() == (119, 80) and high.places() == [(51.5, 32.0)]
  wide = fit_text("OK", :diamond, :proportions(3, 2), width: 121, height: 80)
  expect wide.size() == (121, 81) and wide.places() == [(52.5, 32.5)]
}

test "a least size that's met changes nothing, and a larger one may take fewer lines" {
  text = "Is the order paid for in full?"
  met = fit_text(text, :diamond, :proportions(3, 2), width: 145, height: 97)
  expect met.size() == (145, 97) and met.texts() == ["Is", "the order", "paid for in", "full?"]
  expect met == fit_text(text, :diamond, :proportions(3, 2))
  larger = fit_text(text, :diamond, :proportions(3, 2), width: 200)
  expect larger.size() == (200, 134) and larger.texts() == ["Is the order paid", "for in full?"]
  expect larger.places() == [(38.0, 51.0), (56.0, 67.0)]
}

fn fit_question(line_height: F64, least_width: Side) -> Layout {
  label = Label { ..label_of("Is the order paid?"), line_height }
  snug.fit(label, :diamond, :proportions(3, 2), padding: 5.0, least_width: least_width)
}

test "a label that fits one centered line gets it, though its offset is rounded" {
  layout = fit_question(19.2, 200)
  expect layout.size() == (200, 134) and layout.places() == [(34.0, 57.3994140625)]
  smaller = fit_question(each(15.6, 21.6), 186)
  expect smaller.size() == (186, 124) and smaller.lines.map(line => line.x) == [27.0]
}

test "a least width is ignored if the width is fixed" {
  layout = fit_text("OK", :diamond, :width(120), width: 200, height: 60)
  expect layout.size() == (120, 60) and layout.places() == [(52.0, 22.0)]
}

test "a least height is ignored if the height is fixed" {
  text = "Review and sign the contract"
  tight = fit_text(text, :rectangle, :height(60))
  expect tight.size() == (86, 60) and tight.lines.size == 3
  layout = fit_text(text, :rectangle, :height(60), width: 140, height: 100)
  expect layout.size() == (140, 60) and layout.texts() == ["Review and sign", "the contract"]
  expect layout.places() == [(14.0, 14.0), (24.0, 30.0)]
}

const triangle = Outline.polygon([(1, 0), (2, 1), (0, 1)])

test "text leaves a triangle's base for its middle, once there's room there" {
  layout = fit_text("Yes:\nship it", triangle, :proportions(1, 1), width: 200)
  expect layout.size() == (200, 200) and layout.texts() == ["Yes:", "ship it"]
  expect layout.places() == [(84.0, 84.0), (74.0, 100.0)]
}

test "a label with no words gets the least size too" {
  layout = fit_text("", :ellipse, :proportions(1, 1), height: 40)
  expect layout.size() == (40, 40) and layout.lines == []
}

test "a label doesn't fit if a side would pass a million, but a bad measurement is named first" {
  layout = fit_text("OK", :rectangle, :proportions(1, 2), width: 500_000)
  expect layout.size() == (500_000, 999_999) and layout.places() == [(249_992.0, 499_991.5)]
  expect fit_text("OK", :rectangle, :proportions(1, 2), width: 500_001) fails :does_not_fit

  var label = label_of("OK")
  label.words[0].width = -1.0
  expect snug.fit(
    label,
    :rectangle,
    :proportions(1, 2),
    padding: 5.0,
    least_width: 500_001,
  ) fails :bad_word_width(0)
}

test "so is a bad polygon" {
  dented = Outline.polygon([(0, 0), (2, 1), (4, 0), (2, 4)])
  expect fit_text("OK", dented, :proportions(1, 2), width: 500_001) fails :not_convex
}

test "a least size doesn't help a fixed side that's too small" {
  expect fit_text("OK", :rectangle, :width(25), width: 200, height: 200) fails :does_not_fit
}

// With no least size, this needs a width of 90 with its hyphen, and 100 without.
fn fit_split_word(least_width: Side, saving: Percent) -> (Int, List<Text>) {
  parts: List<Part> = [
    Part { text: "a", width: 70.0, hyphen_width: 10.0 },
    Part { text: "b", width: 20.0 },
  ]
  label = Label { words: [Word.of_parts(parts)], space_width: 4.0, line_height: 16.0 }
  layout = snug.fit(label, :rectangle, :height(42), 5.0, saving, least_width)
  (layout.width, layout.texts())
}

test "a hyphen has to pay among the sizes that aren't under the least" {
  expect fit_split_word(90, saving: 10) == (90, ["a-", "b"])
  expect fit_split_word(91, saving: 10) == (100, ["ab"])
  expect fit_split_word(95, saving: 5) == (95, ["a-", "b"])
  expect fit_split_word(100, saving: 0) == (100, ["ab"])
  expect fit_split_word(120, saving: 0) == (120, ["ab"])
}

test "a label that only fits with hyphens keeps them in a larger shape" {
  words = snug.measure_with_places("Inter\u{ad}national", word => 8.0 * F64(word.char_count()))
  layout = snug.fit(Label { ..label_of(""), words }, :rectangle, :width(80), 5.0, least_height: 100)
  expect layout.size() == (80, 100) and layout.texts() == ["Inter-", "national"]
  expect layout.places() == [(16.0, 34.0), (8.0, 50.0)]
}
