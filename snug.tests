import ./tests/helpers {
  barely_blunt, blunt, card, dented, fit_in_chart, label_of, numbered_words, off_page, size, texts,
  top_lefts, triangle,
}

// A label whose lines are 10 high, which keeps the arithmetic easy to follow.
fn ten_high(widths: [F64]) -> Label { label_of(numbered_words(widths), line_height: 10.0) }

test "a diamond's middle line holds more words than those at its tips" {
  layout = fit(ten_high([20.0, 18.0, 18.0, 20.0]), :diamond, :proportions(1, 1))
  expect size(layout) == (50, 50)
  expect layout.lines == [
    Line { text: "w0", start: 0, end: 1, x: 15.0, y: 10.0, width: 20.0, height: 10.0 },
    Line { text: "w1 w2", start: 1, end: 3, x: 5.0, y: 20.0, width: 40.0, height: 10.0 },
    Line { text: "w3", start: 3, end: 4, x: 15.0, y: 30.0, width: 20.0, height: 10.0 },
  ]
}

test "a circle's diameter is a word's diagonal and the padding at both ends" {
  layout = fit(ten_high([24.0]), :ellipse, :proportions(1, 1), padding: 3.0)
  expect (layout.width, layout.height, layout.lines[0].x, layout.lines[0].y) == (32, 32, 4.0, 11.0)
}

test "a fixed dimension is kept, and the other grows" {
  label = ten_high([20.0, 20.0, 20.0])
  tall = fit(label, :rectangle, :width(30), padding: 2.0)
  expect (tall.width, tall.height, tall.lines.size) == (30, 34, 3)
  wide = fit(label, :rectangle, :height(30), padding: 2.0)
  expect (wide.width, wide.height, wide.lines[0].y) == (48, 30, 5.0)
  expect texts(wide) == ["w0 w1", "w2"]
}

test "the shorter side of fixed proportions is rounded up" {
  expect fit(ten_high([50.0]), :rectangle, :proportions(16, 9))
    is Layout { width: 50, height: 29, .. }
  expect fit(ten_high([1.0]), :rectangle, :proportions(1, 3)) is Layout { width: 4, height: 10, .. }
}

test "a forced break ends its line, and one after the last word adds nothing" {
  var label = ten_high([5.0, 5.0, 5.0])
  label.words[0].ends_line = true
  label.words[2].ends_line = true
  layout = fit(label, :rectangle, :width(100))
  expect texts(layout) == ["w0", "w1 w2"] and layout.height == 20
}

test "text sits on a triangle's base" {
  sizing = each(Sizing.width(90), Sizing.height(47), Sizing.proportions(1, 1))
  layout = fit(ten_high([30.0]), :polygon([(1, 0), (2, 2), (0, 2)]), sizing, padding: 3.0)
  expect layout.lines[0].y + 10.0 + 3.0 == F64(layout.height)
}

test "a card is no higher than a rectangle, whichever way up it is" {
  outline = each(Outline.polygon(card), Outline.polygon([(1, 4), (6, 4), (6, 0), (0, 0), (0, 3)]))
  layout = fit_in_chart(numbered_words([40.0]), outline, :width(100))
  expect (layout.width, layout.height, layout.lines[0].y) == (100, 26, 5.0)
}

test "so it is with several lines" {
  layout = fit_in_chart(numbered_words([60.0, 60.0, 60.0]), :polygon(card), :width(100))
  expect size(layout) == (100, 58)
  expect layout.lines.map(line => line.y) == [5.0, 21.0, 37.0]
}

test "a card lines up with a rectangle whenever its text is clear of the cut" {
  words = numbered_words(List.filled(each(1, 2, 5), 40.0))
  var label = label_of(words, line_height: each(9.0, 14.4, 17.25, 70.0))
  for edit word in label.words { word.ends_line = true }
  (width, padding) = (each(Side(100), Side(157)), each(0.0, 2.3, 5.0))
  expect fit(label, :polygon(card), :width(width), padding).height
    == fit(label, :rectangle, :width(width), padding).height
}

test "text rests on a card's bottom with fixed proportions too" {
  layout =
    fit_in_chart(numbered_words([60.0, 15.0, 82.5, 52.5]), :polygon(card), :proportions(2, 1))
  expect size(layout) == (115, 58)
  expect texts(layout) == ["w0 w1", "w2", "w3"]
  expect layout.lines.map(line => line.y) == [5.0, 21.0, 37.0]
}

test "text hangs from an off-page connector's top" {
  layout = fit_in_chart(numbered_words([80.0, 40.0]), :polygon(off_page), :width(100))
  expect size(layout) == (100, 49)
  expect top_lefts(layout) == [(10.0, 5.0), (30.0, 21.0)]
}

test "it rests against the flat end with a fixed height too, whichever way up that is" {
  upside_down = Outline.polygon([(0, 3), (2, 3), (2, 1), (1, 0), (0, 1)])
  (outline, height, width, top_left) = each(
    (Outline.polygon(off_page), Side(28), 302, (135.0, 5.0)),
    (upside_down, Side(28), 302, (135.0, 6.0)),
    (Outline.polygon(off_page), Side(29), 158, (63.0, 5.0)),
  )

  layout = fit_in_chart(numbered_words([32.0]), outline, :height(height), line_height: 17.0)
  expect size(layout) == (width, height) and top_lefts(layout) == [top_left]
}

test "a card of a fixed height also counts its offsets from the middle" {
  layout = fit_in_chart(numbered_words([40.0]), :polygon(card), :height(40), line_height: 14.5)
  expect size(layout) == (50, 40) and top_lefts(layout) == [(5.0, 12.75)]
}

test "so does a rectangle, which is widest at both ends" {
  layout = fit_in_chart(numbered_words([40.0]), :rectangle, :width(100), line_height: 14.5)
  expect size(layout) == (100, 25) and top_lefts(layout) == [(30.0, 5.25)]
}

test "a flat end that isn't the widest has no offset of its own, which can cost several units" {
  layout = fit_in_chart(numbered_words([112.0]), :polygon(blunt), :width(130))
  expect size(layout) == (130, 260)
  expect fit_in_chart(numbered_words([112.0]), :polygon(barely_blunt), :width(128)).height == 387
}

test "with a fixed height it can double the width, or get the label refused" {
  (word, outline) = (numbered_words([112.0]), Outline.polygon(blunt))
  expect fit_in_chart(word, outline, :height(28), line_height: 17.0).width == 6118
  long_word = numbered_words([20_000.0])
  expect fit_in_chart(long_word, outline, :height(28), line_height: 17.0) fails :does_not_fit
}

test "a fixed height that's just enough is used, wherever the outline is widest" {
  coffin = Outline.polygon([(1, 0), (5, 0), (6, 2), (5, 7), (1, 7), (0, 2)])
  expect fit(ten_high([30.0]), coffin, :height(16), padding: 3.0).lines[0].y == 3.0
}

test "a fixed height's offsets start from the middle, even if the padding ends at the waist" {
  kite = Outline.polygon([(1, 0), (2, 1), (1, 4), (0, 1)])
  layout =
    fit(label_of(numbered_words([19.0]), line_height: 17.0), kite, :height(40), padding: 10.0)
  expect (layout.width, layout.lines[0].y) == (310, 20.0 - 17.0 * 17.0 / 32.0)
}

test "a large padding can put the only row with room far from the widest point" {
  label = label_of(numbered_words([28.0]), line_height: 8.0)
  layout = fit(label, :polygon([(-9, 5), (-3, -9), (5, 7)]), :proportions(1, 2), padding: 100.0)
  expect size(layout) == (300, 599)
}

test "a long label takes as many lines as a fixed dimension needs" {
  count = each(500, 3000)
  label = ten_high(List.filled(count, 40.0))
  tall = fit(label, :rectangle, :width(50))
  expect (tall.width, tall.height, tall.lines.size) == (50, 10 * count, count)
  wide = fit(label, :rectangle, :height(5 * count))
  expect (wide.width, wide.height, wide.lines.size) == (84, 5 * count, count / 2)
}

test "of two layouts that are as near the middle, the one with fewer lines wins" {
  words = numbered_words([0.25, 60.5, 34.25, 8.0, 9.0, 15.25])
  label = Label { words, space_width: 0.0, line_height: 16.0 }
  expect fit(label, :diamond, :width(156), padding: 5.0).lines.size == 2
}

test "of two layouts that are as near the middle and as long, the higher one wins" {
  label = Label { words: numbered_words([44.5, 35.5, 43.25]), space_width: 0.0, line_height: 17.5 }
  expect fit(label, :ellipse, :proportions(4, 2), padding: 30.0).lines[0].y == 31.859375
}

test "text goes as near the middle as it fits, however far that is from the widest point" {
  house = Outline.polygon([(1, 0), (2, 1), (2, 3), (0, 3), (0, 1)])
  expect fit(ten_high([30.0]), house, :height(300)).lines[0].y == 145.0

  // The triangle is 31 wide, so it has room for the word from 30/31 of the way down.
  expect fit(ten_high([30.0]), :polygon(triangle), :height(3100)).lines[0].y == 3000.0
}

test "so it does between slanted parallel sides, where it only just fits" {
  // From y = 720 down, each row has room for exactly 40. Only a third of them start on the grid.
  blade = Outline.polygon([(0, 3), (3, 0), (3, 2), (2, 3)])
  layout = fit(label_of(numbered_words([40.0, 24.0]), line_height: 12.0), blade, :width(61))
  expect (layout.height, layout.lines[0].y) == (1098, 720.0)
}

test "a label with no words has no lines, and room for a blank one" {
  layout = fit(ten_high([]), :rectangle, :width(20), padding: 2.0)
  expect layout.lines == [] and layout.height == 14
  expect fit(ten_high([]), :rectangle, :height(14), padding: 2.0).width == 4
}

test "a fixed dimension that's too small is refused" {
  expect fit(ten_high([30.0]), :rectangle, :width(30)).height == 10
  expect fit(ten_high([30.0001]), :rectangle, :width(30)) fails :does_not_fit
  expect fit(ten_high([30.0]), :diamond, :width(30)) fails :does_not_fit
  expect fit(ten_high([30.0]), :rectangle, :height(13), padding: 2.0) fails :does_not_fit
}

test "a shape can grow to a million units and no further" {
  expect fit(ten_high([1e6]), :rectangle, :height(10)).width == 1_000_000
  expect fit(ten_high([1e6]), :rectangle, :height(20), padding: 0.5) fails :does_not_fit
}

test "a bad measurement is refused by name" {
  bad = each(-0.0001, 1_000_000.5, F64.infinity(), 0.0 / 0.0)
  good = ten_high([5.0])
  expect fit(ten_high([5.0, bad]), :ellipse, :width(50)) fails :bad_word_width(1)
  expect fit(Label { ..good, space_width: bad }, :ellipse, :width(50)) fails :bad_space_width
  expect fit(Label { ..good, line_height: bad }, :ellipse, :width(50)) fails :bad_line_height
  expect fit(Label { ..good, line_height: 0.9999 }, :ellipse, :width(50)) fails :bad_line_height
  expect fit(good, :ellipse, :width(50), padding: bad) fails :bad_padding
}

test "a bad polygon is refused" {
  label = ten_high([5.0])
  expect fit(label, :polygon(dented), :width(50)) fails :not_convex
  expect fit(
    label,
    :polygon([(0, 0), (2_000_000, 0), (0, 1)]),
    :width(50),
  ) fails :corners_too_far_apart
}

test "a problem's message gives the limit that was broken" {
  expect "{Problem.bad_word_width(3)}"
    == "the width of the word at index 3 must be from 0 to 1,000,000"
  expect "{Problem.bad_space_width}" == "the width of a space must be from 0 to 1,000,000"
  expect "{Problem.bad_line_height}" == "the line height must be from 1 to 1,000,000"
  expect "{Problem.bad_padding}" == "the padding must be from 0 to 1,000,000"
  expect "{Problem.corners_too_far_apart}" == "corners must be at most 1,000,000 apart"
}

fn by_length(word: Str) -> F64 { F64(word.char_count()) }

test "measure splits at spaces and tabs, and a newline forces a break" {
  expect measure(" Is  it\t\r\n5\u{a0}kg?\n", by_length) == [
    Word { text: "Is", width: 2.0 },
    Word { text: "it", width: 2.0, ends_line: true },
    Word { text: "5\u{a0}kg?", width: 5.0, ends_line: true },
  ]
}

expect measure("", by_length) == []

test "a blank line keeps its place in the layout" {
  label = Label { words: measure("\na b\n \nc", by_length), space_width: 1.0, line_height: 2.0 }
  expect texts(fit(label, :rectangle, :width(9))) == ["", "a b", "", "c"]
}

test "a title that's measured in a font of its own keeps its newline" {
  words = measure("Title\n", word => 2.0 * by_length(word)) + measure("the body", by_length)
  label = Label { words, space_width: 1.0, line_height: 2.0 }
  expect texts(fit(label, :rectangle, :width(50))) == ["Title", "the body"]
}

table Piece | characters: Str {
  letter    | "a"
  space     | " "
  tab       | "\t"
  lf        | "\n"
  cr_lf     | "\r\n"
  lone_cr   | "\r"
}

test "measure gives back every word and every newline, in order" (pieces: List<Piece>) {
  text = pieces.map(piece => piece.characters).join("")
  var found = List<Text>()
  for word in measure(text, by_length) {
    if not word.text.is_empty() { found.push(word.text) }
    if word.ends_line { found.push("NEWLINE") }
  }

  expect found.join(" ") == text.replace("\n", " NEWLINE ").words().list().join(" ")
}
