// Where offsets are counted from, by the rule in NOTES.md, and what it costs to try only those.
import random
import snug { Label, Outline, Side, Sizing, Word }

import ./cases { Case, draw_flat_ended, stretched_corners }
import ./helpers {
  barely_blunt, blunt, card, fit_in_chart, label_of, numbered_words, off_page, size, split_words,
  ten_high, texts, top_lefts,
}
import ./rooms { Shape }

test "text sits on a triangle's base" {
  sizing = each(Sizing.width(90), Sizing.height(47), Sizing.proportions(1, 1))
  layout = snug.fit(ten_high([30.0]), :polygon([(1, 0), (2, 2), (0, 2)]), sizing, padding: 3.0)
  expect layout.lines[0].y + 10.0 + 3.0 == F64(layout.height)
}

test "a card is no higher than a rectangle, whichever way up it is" {
  outline = each(Outline.polygon(card), Outline.polygon([(1, 4), (6, 4), (6, 0), (0, 0), (0, 3)]))
  layout = fit_in_chart(numbered_words([40.0]), outline, :width(100))
  expect (layout.width, layout.height, layout.lines[0].y) == (100, 26, 5.0)
}

test "several lines make a card no higher than a rectangle" {
  layout = fit_in_chart(numbered_words([60.0, 60.0, 60.0]), :polygon(card), :width(100))
  expect size(layout) == (100, 58)
  expect layout.lines.map(line => line.y) == [5.0, 21.0, 37.0]
}

test "a card lines up with a rectangle whenever its text is clear of the cut" {
  words = numbered_words(List.filled(each(1, 2, 5), 40.0))
  var label = label_of(words, line_height: each(9.0, 14.4, 17.25, 70.0))
  for edit word in label.words { word.ends_line = true }
  (width, padding) = (each(Side(100), Side(157)), each(0.0, 2.3, 5.0))
  expect snug.fit(label, :polygon(card), :width(width), padding).height
    == snug.fit(label, :rectangle, :width(width), padding).height
}

test "text rests on a card's bottom with fixed proportions" {
  layout =
    fit_in_chart(numbered_words([60.0, 15.0, 82.5, 52.5]), :polygon(card), :proportions(2, 1))
  expect size(layout) == (115, 58)
  expect texts(layout) == ["w0 w1", "w2", "w3"]
  expect layout.lines.map(line => line.y) == [5.0, 21.0, 37.0]
}

test "text hangs from an off-page connector's top" {
  layout = fit_in_chart(numbered_words([80.0, 40.0]), :polygon(off_page), :width(100))
  expect size(layout) == (100, 49)
  expect top_lefts(layout) == [(10.0, 5.0), (30.0, 21.0)]
}

test "text rests against a connector's flat end with a fixed height, whichever way up that is" {
  upside_down = Outline.polygon([(0, 3), (2, 3), (2, 1), (1, 0), (0, 1)])
  (outline, height, width, top_left) = each(
    (Outline.polygon(off_page), Side(28), 302, (135.0, 5.0)),
    (upside_down, Side(28), 302, (135.0, 6.0)),
    (Outline.polygon(off_page), Side(29), 158, (63.0, 5.0)),
  )

  layout = fit_in_chart(numbered_words([32.0]), outline, :height(height), line_height: 17.0)
  expect size(layout) == (width, height) and top_lefts(layout) == [top_left]
}

test "hyphens are weighed between shapes whose text rests against a connector's flat end" {
  (words, outline) = (split_words("Con~tin~ued over~leaf"), Outline.polygon(off_page))
  split = fit_in_chart(words, outline, :height(48), line_height: 17.0)
  expect size(split) == (133, 48) and texts(split) == ["Continued over-", "leaf"]
  expect top_lefts(split) == [(8.5, 5.0), (50.5, 22.0)]
  plain = fit_in_chart(words, outline, :height(48), line_height: 17.0, hyphen_saving: 12)
  expect size(plain) == (150, 48) and texts(plain) == ["Continued overleaf"]
}

test "a card of a fixed height also counts its offsets from the middle" {
  layout = fit_in_chart(numbered_words([40.0]), :polygon(card), :height(40), line_height: 14.5)
  expect size(layout) == (50, 40) and top_lefts(layout) == [(5.0, 12.75)]
}

test "a rectangle, which is widest at both ends, counts its offsets from the middle" {
  layout = fit_in_chart(numbered_words([40.0]), :rectangle, :width(100), line_height: 14.5)
  expect size(layout) == (100, 25) and top_lefts(layout) == [(30.0, 5.25)]
}

test "a fixed height that's just enough is used, wherever the outline is widest" {
  coffin = Outline.polygon([(1, 0), (5, 0), (6, 2), (5, 7), (1, 7), (0, 2)])
  expect snug.fit(ten_high([30.0]), coffin, :height(16), padding: 3.0).lines[0].y == 3.0
}

test "a fixed height's offsets start from the middle, even if the padding ends at the waist" {
  kite = Outline.polygon([(1, 0), (2, 1), (1, 4), (0, 1)])
  layout =
    snug.fit(label_of(numbered_words([19.0]), line_height: 17.0), kite, :height(40), padding: 10.0)
  expect (layout.width, layout.lines[0].y) == (310, 20.0 - 17.0 * 17.0 / 32.0)
}

test "a flat end that isn't the widest has no offset of its own, which can cost several units" {
  layout = fit_in_chart(numbered_words([112.0]), :polygon(blunt), :width(130))
  expect size(layout) == (130, 260)
  expect fit_in_chart(numbered_words([112.0]), :polygon(barely_blunt), :width(128)).height == 387
}

test "with a fixed height, a flat end that isn't the widest can double the width or fail" {
  (word, outline) = (numbered_words([112.0]), Outline.polygon(blunt))
  expect fit_in_chart(word, outline, :height(28), line_height: 17.0).width == 6118
  long_word = numbered_words([20_000.0])
  expect fit_in_chart(long_word, outline, :height(28), line_height: 17.0) fails :does_not_fit
}

test "the shapes that the README says would have room do have it" {
  (corners, width, height, line_height, word) = each(
    (blunt, 130, 255, 16.0, 112.0),
    (blunt, 3061, 28, 17.0, 112.0),
    (blunt, 550_000, 28, 17.0, 20_000.0),
    (barely_blunt, 128, 380, 16.0, 112.0),
  )

  shape = Shape {
    corners: stretched_corners(corners, width, height),
    width: F64(width),
    height: F64(height),
    padding: 5.0,
  }

  expect shape.room(5.0, 5.0 + line_height, 0.0).width() >= word
}

test "an outline with one wide end is no wider for being given the height that it came to" (
  seed: u32,
) {
  set_time_limit(120s)
  var rng = random.new(seed)
  words =
    List.filled_by(1 + rng.below(4), i => Word { text: "w{i}", width: F64(rng.between(8, 60)) })
  label = Label { words, space_width: 4.0, line_height: F64(rng.between(100, 240)) / 10.0 }
  sizing = Sizing.width(rng.between(100, 400))
  case = Case { label, kind: draw_flat_ended(edit rng), sizing, margin: F64(rng.below(8)) }
  free = case.layout() else return
  expect Case { ..case, sizing: :height(free.height) }.layout() is some(fixed)
    and fixed.width <= free.width
}
