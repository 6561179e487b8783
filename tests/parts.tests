// Words that are given in parts, and the hyphens that are added between them.
import snug { Label, Layout, Line, Part, Percent, Word }

import ./helpers { fit_in_chart, label_of, size, texts, top_lefts }

// A word whose parts are "a", "b" and so on, with the same hyphen, or none, at each place.
fn word_of(widths: [F64], hyphen_width: F64?) -> Word {
  Word.of_parts(List.filled_by(widths.size, i => {
    Part { text: "abcdefgh"[i..i + 1], width: widths[i], hyphen_width }
  }))
}

fn Layout.widths(self) -> List<F64> { @lines.map(line => line.width) }

// Each line's range of words, and the parts that it starts and ends with.
fn Layout.ranges(self) -> List<(Int, Int, Int, Int)> {
  @lines.map(line => (Int(line.start), Int(line.end), Int(line.first_part), Int(line.last_part)))
}

test "a word that's made of parts has their text and width" {
  word = word_of([30.0, 12.5], 8.0)
  expect (word.text, word.width, word.ends_line) == ("ab", 42.5, false)
  expect Word.of_parts([], ends_line: true) == Word { text: "", width: 0.0, ends_line: true }
}

test "a word's parts are read, and not its own text and width" {
  parts: List<Part> = [
    Part { text: "avail", width: 40.0, hyphen_width: 8.0 },
    Part { text: "able?", width: 40.0 },
  ]

  layout = fit_in_chart([Word { text: "other", width: -1.0, parts }], :rectangle, :width(60))
  expect size(layout) == (60, 42) and texts(layout) == ["avail-", "able?"]
  expect top_lefts(layout) == [(6.0, 5.0), (10.0, 21.0)]
}

test "a place that adds nothing is used as freely as a space" {
  words = [
    Word { text: "To", width: 16.0 },
    word_of([20.0, 20.0, 20.0], none),
    word_of([6.0], none),
  ]
  layout = fit_in_chart(words, :rectangle, :width(60))
  expect texts(layout) == ["To a", "bc a"] and layout.widths() == [40.0, 50.0]
  expect layout.ranges() == [(0, 2, 0, 0), (1, 3, 1, 0)]
  expect not layout.lines.any(line => line.has_added_hyphen)
}

test "a forced break follows the whole word" {
  first = Word { ..word_of([20.0, 20.0, 5.0], none), ends_line: true }
  layout = fit_in_chart([first, word_of([1.0], none)], :rectangle, :width(45))
  expect texts(layout) == ["a", "bc", "a"]
}

test "each part's width is rounded up by itself" {
  layout = fit_in_chart([word_of([0.0001, 0.0001], none)], :rectangle, :width(50))
  expect layout.widths() == [2.0 / 1024.0]
}

test "the limit on a width is for each part, and not for their sum" {
  layout = fit_in_chart([word_of([900_000.0, 900_000.0], none)], :rectangle, :height(42))
  expect layout.width == 900_010
}

test "a bad width of a part or a hyphen is a bad width of its word" {
  bad = each(-1.0, 1_000_000.5, F64.infinity(), 0.0 / 0.0)
  word = each(word_of([5.0, bad], none), word_of([70.0, 20.0], bad), word_of([5.0], bad))
  expect fit_in_chart([word], :rectangle, :height(42)) fails :bad_word_width(0)
  good = word_of([1.0, 2.0], 1.0)
  expect fit_in_chart([good, word], :ellipse, :width(9)) fails :bad_word_width(1)
}

test "a bad word is named before a bad space" {
  label = Label { words: [word_of([5.0, -1.0], none)], space_width: -1.0, line_height: 16.0 }
  expect snug.fit(label, :ellipse, :width(50)) fails :bad_word_width(0)
}

test "a hyphen that saves exactly a tenth is added, unless more is asked for" {
  label = label_of([word_of([70.0, 20.0], 10.0)])
  layout = snug.fit(label, :rectangle, :height(42), padding: 5.0)
  expect size(layout) == (90, 42)
  first = Line { text: "a", start: 0, end: 1, x: 5.0, y: 5.0, width: 80.0, height: 16.0 }
  expect layout.lines == [
    Line { ..first, text: "a-", has_added_hyphen: true },
    Line { ..first, text: "b", x: 35.0, y: 21.0, width: 20.0, first_part: 1, last_part: 1 },
  ]

  expect snug.fit(label, :rectangle, :height(42), padding: 5.0, hyphen_saving: 11).width == 100
}

test "a hyphen that saves less than a tenth isn't added" {
  label = label_of([word_of([70.0, 20.0], 11.0)])
  layout = snug.fit(label, :rectangle, :height(42), padding: 5.0)
  expect size(layout) == (100, 42)
  expect layout.lines == [
    Line { text: "ab", start: 0, end: 1, x: 5.0, y: 13.0, width: 90.0, height: 16.0, last_part: 1 },
  ]
}

test "even at a percentage of 0, a hyphen has to save something" {
  (saves_one, saves_none) = (word_of([70.0, 20.0], 19.0), word_of([70.0, 20.0], 20.0))
  expect texts(fit_in_chart([saves_one], :rectangle, :height(42), hyphen_saving: 0)) == ["a-", "b"]
  expect texts(fit_in_chart([saves_none], :rectangle, :height(42), hyphen_saving: 0)) == ["ab"]
}

test "with proportions, the saving is measured on the longer side" {
  // That side goes from 100 to 90, and the shorter one only from 51 to 46.
  words = [word_of([70.0, 20.0], 10.0)]
  expect fit_in_chart(words, :rectangle, :proportions(1000, 501))
    is Layout { width: 90, height: 46, .. }
}

test "a label that only fits with hyphens gets them, at any percentage" {
  words = [word_of([30.0, 30.0], 8.0), word_of([36.0, 4.0], 8.0)]
  layout = fit_in_chart(words, :rectangle, :width(50), hyphen_saving: Percent(each(0, 10, 100)))
  expect size(layout) == (50, 58)
  expect layout.widths() == [38.0, 30.0, 40.0] and texts(layout) == ["a-", "b", "ab"]
}

expect fit_in_chart([word_of([36.0, 30.0], 8.0)], :rectangle, :width(50)) fails :does_not_fit
expect [-1, 0, 100, 101].map(n => Percent.of(n) is not none) == [false, true, true, false]
